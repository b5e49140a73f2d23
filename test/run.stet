// Checks the built server for what a simulation can't show: real sockets, a real kill, the largest
// sizes and many clients. It runs in an empty folder, with the program in PROGRAM and a free port
// in PORT.
import exec
import tasks
import ./built { Client, long_name, no_room_for_mod, start_server }

const max_lines = 100_000
const max_mods = 4_000

// This ends at revision 5, with no mods.
fn check_largest_mods() {
  var client = Client()
  additions = List.filled_by(2 * max_lines, i => "ADD {long_name(i)}")
  client.upload(long_name(1), additions[..max_lines], "u OK revision=1")
  client.upload(long_name(2), additions[..max_lines], "u OK revision=2")
  client.upload(long_name(2), additions[max_lines..], "u OK revision=3")
  client.call("c COMPARE * -", 6 * max_lines, "c OK revision=3 records={2 * max_lines}")

  too_large = "u ERR limit a mod may have 100000 lines and 16 MiB"
  client.upload("many", additions[..max_lines + 1], too_large)
  client.upload("long", List.filled_by(17, i => "SET r{i} text {"x".repeat(1_000_000)}"), too_large)
  client.call("d DROP {long_name(1)}", 0, "d OK revision=4")
  client.call("d DROP {long_name(2)}", 0, "d OK revision=5")
}

// This ends at revision 8, with three mods.
fn check_many_calls() {
  var client = Client()
  client.upload("a", List.filled_by(max_lines, i => "SET r{i} next @gone"), "u OK revision=6")
  client.upload("b", List.filled_by(max_lines, i => "SET r{i} next @r{i % 2}"), "u OK revision=7")
  client.upload("c", ["DELETE r0"], "u OK revision=8")

  // Each record has a lost change. The even ones dangle, apart from r0, which has lost both.
  _ = tasks.map_index(12, i => {
    var other = Client()
    if i % 2 == 0 {
      other.call("s SCAN", 2 * max_lines + max_lines / 2, "s OK revision=8 records={max_lines}")
    } else {
      other.call(
        "c COMPARE * b,a,c",
        3 * (max_lines - 1),
        "c OK revision=8 records={max_lines - 1}",
      )
    }
  })

  // A client that has closed its sending side still gets its answer.
  client.socket.add("c COMPARE * c,a,b\n")
  _ = Net.shutdown(client.socket)
  client.expect_reply(0, "c OK revision=8 records=0")
}

fn check_short_of_memory() {
  var client = Client()
  additions = List.filled_by(max_lines, i => "ADD {long_name(i)}")
  client.upload(long_name(1), additions, "u {no_room_for_mod}")
}

fn check_fullest_pack() {
  var client = Client()
  mods = List.filled_by(max_mods - 3, long_name)
  for i, mod in mods {
    client.upload(mod, ["SET hot x {i}", "ADD gone"], "u OK revision={9 + i}")
  }

  ok = "OK revision={8 + mods.size}"
  client.upload("extra", [], "u ERR limit the pack has 4000 mods")
  client.call("m MODS", max_mods, "m {ok} mods={max_mods}")
  client.call("e EXPLAIN hot", 3 + mods.size, "e {ok}")
  client.call("c COMPARE {mods.join(",")} {mods.reversed().join(",")}", 3, "c {ok} records=1")

  // Each of a's lines refers to the record that all of those mods add. This takes about a second,
  // and over a minute if each reference reads every ADD.
  began = Clock.monotonic()
  client.call("s SCAN a", 2 * max_lines, "s {ok} records={max_lines}")
  if Clock.monotonic() - began > 30s { panic("the scan was slow") }

  // The largest record, of nearly 1 MiB.
  client.upload(
    "c",
    List.filled_by(60_000, i => "SET wide {i.hex(4)} @c"),
    "u OK revision={9 + mods.size}",
  )
  client.call("e EXPLAIN wide", 2 + 2 * 60_000, "e OK revision={9 + mods.size}")
  client.call("x SCAN {"a".repeat(2 << 20)}", 0, "* BYE the line is too long")
}

fn main() {
  killed = start_server(4 << 30)
  check_largest_mods()
  check_many_calls()
  _ = exec.stop(killed, :kill, 10s)

  // Its replies' revisions show that nothing was lost in the kill.
  server = start_server(400 << 20)
  check_short_of_memory()
  check_fullest_pack()
  if exec.stop(server, :term, 30s) is not :exited(0) { panic("the server didn't stop cleanly") }
}
