// Checks that scans which have ended don't keep a full pack from being changed. It's the built
// server's allocator that they could leave short, so no simulation can show this.
import /test/built { Client, upload_request, upload_until_full, with_server }

fn check_can_change(mod: Str) {
  var client = Client()
  client.expect_ok("d DROP {mod}", 30s)
  client.expect_ok(upload_request("small", ["ADD x"]))
}

fn check_scans_on_one_connection() {
  var client = Client()
  for i in 0..16 { client.socket.add("s{i} SCAN\nw DROP m{i}\n") }
  for _ in 0..32 { client.expect_answer("w") }
  check_can_change("m50")
}

fn check_scans_that_are_abandoned() {
  var client = Client(), others = List<Client>()
  for i in 16..28 {
    var other = Client()
    other.socket.add("s SCAN\n")
    other.expect_ok("o ORDER")
    others.push(other)
    client.socket.add("w DROP m{i}\n")
    client.expect_answer("w")
  }

  others.clear()
  check_can_change("m51")
}

fn main() {
  with_server(400, () => {
    // Each mod has a row beside every other's, so dropping one copies much of the pack.
    _ = upload_until_full(
      mod => upload_request("m{mod}", List.filled_by(20_000, i => "SET r{i} m{mod} 1"))
    )
    check_scans_on_one_connection()
    check_scans_that_are_abandoned()
  })
}
