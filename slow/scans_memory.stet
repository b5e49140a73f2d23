// Checks that scans which have ended don't keep a full pack from being changed. It's the built
// server's allocator that they could leave short, so no simulation can show this.
import /test/built { Client, expect_ok, no_room, upload_request, with_server }

// Each mod has a row beside every other's, so dropping one copies much of the pack.
fn fill_with_rivals(records: Size) {
  var client = Client(), mod = 0
  loop {
    lines = List.filled_by(records, i => "SET r{i} m{mod} 1")
    (_, last) = client.try_call(upload_request("m{mod}", lines))
    if last == no_room { return }
    if not last.starts_with("u OK ") { panic("m{mod} got {last}") }
    mod += 1
  }
}

// A write may be refused while scans run, but every call is answered.
fn expect_answer(edit client: Client) {
  (_, last) = client.read_reply()
  if not last.contains(" OK ") and not last.starts_with("w ERR unsaved ") {
    panic("a call got {last}")
  }
}

fn check_can_change(mod: Str) {
  var client = Client()
  expect_ok(edit client, "d DROP {mod}", 30s)
  expect_ok(edit client, upload_request("small", ["ADD x"]))
}

fn check_scans_on_one_connection() {
  var client = Client()
  for i in 0..16 { client.socket.add("s{i} SCAN\nw DROP m{i}\n") }
  for _ in 0..32 { expect_answer(edit client) }
  check_can_change("m50")
}

fn check_scans_that_are_abandoned() {
  var client = Client(), others = List<Client>()
  for i in 16..28 {
    var other = Client()
    other.socket.add("s SCAN\n")
    expect_ok(edit other, "o ORDER")
    others.push(other)
    client.socket.add("w DROP m{i}\n")
    expect_answer(edit client)
  }

  others.clear()
  check_can_change("m51")
}

fn main() {
  with_server(400, () => {
    fill_with_rivals(20_000)
    check_scans_on_one_connection()
    check_scans_that_are_abandoned()
  })
}
