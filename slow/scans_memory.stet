// Checks that scans which have ended don't keep a full pack from being changed. It's the built
// server's allocator that they could leave short, so no simulation can show this.
import /test/built { Client, upload_request, upload_until_full, with_server }

fn small_upload() -> Text { upload_request("small", ["ADD x"]) }

fn check_scans_on_one_connection() {
  var client = Client()
  for i in 0..16 { client.socket.add("s{i} SCAN\nw DROP m{i}\n") }
  for _ in 0..32 { client.expect_answer("w") }

  // Every scan has been answered, so once the DROP works, the upload has to work at once.
  var later = Client()
  later.expect_ok("d DROP m50", 30s)
  later.expect_ok(small_upload())
}

fn check_scans_that_are_abandoned() {
  var client = Client(), others = List<Client>()
  for i in 16..28 {
    var other = Client()
    other.socket.add("s SCAN\n")
    other.expect_ok("o ORDER")
    others.push(other)
    client.socket.add("w DROP m{i}\n")
    client.expect_answer("w")
  }

  others.clear()

  // The scans run on after their clients have gone, and may hold up either write.
  var later = Client()
  deadline = Clock.monotonic() + 30s
  later.expect_ok("d DROP m51", 30s)
  later.expect_ok(small_upload(), deadline - Clock.monotonic())
}

fn main() {
  with_server(400, () => {
    // Each mod has a row beside every other's, so dropping one copies much of the pack.
    _ = upload_until_full(
      mod => upload_request("m{mod}", List.filled_by(20_000, i => "SET r{i} m{mod} 1"))
    )

    // They share a server, so that the gaps which each leaves in its memory add up.
    check_scans_on_one_connection()
    check_scans_that_are_abandoned()
  })
}
