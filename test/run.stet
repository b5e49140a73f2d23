// Checks the built server for what a simulation can't show: real sockets, a real kill, the largest
// sizes and many clients.
import exec
import tasks
import ./built {
  after_restart, Client, long_name, no_room_for_mod, server_command, server_port, with_server,
  with_server_then_kill,
}

const max_lines = 100_000
const max_mods = 4_000

fn check_largest_mods() {
  additions = List.filled_by(2 * max_lines, i => "ADD {long_name(i)}")
  with_server_then_kill(4 << 10, () => {
    var client = Client()
    client.upload(long_name(1), additions[..max_lines], "u OK revision=1")
    client.upload(long_name(2), additions[..max_lines], "u OK revision=2")
    client.upload(long_name(2), additions[max_lines..], "u OK revision=3")
    client.call("c COMPARE * -", 6 * max_lines, "c OK revision=3 records={2 * max_lines}")

    too_large = "u ERR limit a mod may have 100000 lines and 16 MiB"
    client.upload("many", additions[..max_lines + 1], too_large)
    client.upload(
      "long",
      List.filled_by(17, i => "SET r{i} text {"x".repeat(1_000_000)}"),
      too_large,
    )
    client.call("d DROP {long_name(1)}", 0, "d OK revision=4")
    client.call("d DROP {long_name(2)}", 0, "d OK revision=5")
  })

  // Nothing was lost in the kill. With this little memory, the largest mod no longer fits.
  after_restart(400, () => {
    var client = Client()
    client.call("m MODS", 0, "m OK revision=5 mods=0")
    client.upload(long_name(1), additions[..max_lines], "u {no_room_for_mod}")
  })
}

// Uploads a, b and c to an empty pack.
fn upload_references() {
  var client = Client()
  client.upload("a", List.filled_by(max_lines, i => "SET r{i} next @gone"), "u OK revision=1")
  client.upload("b", List.filled_by(max_lines, i => "SET r{i} next @r{i % 2}"), "u OK revision=2")
  client.upload("c", ["DELETE r0"], "u OK revision=3")
}

fn check_many_calls() {
  upload_references()

  // Each record has a lost change. The even ones dangle, apart from r0, which has lost both.
  _ = tasks.map_index(12, i => {
    var other = Client()
    if i % 2 == 0 {
      other.call("s SCAN", 2 * max_lines + max_lines / 2, "s OK revision=3 records={max_lines}")
    } else {
      other.call(
        "c COMPARE * b,a,c",
        3 * (max_lines - 1),
        "c OK revision=3 records={max_lines - 1}",
      )
    }
  })

  // A client that has closed its sending side still gets its answer.
  var client = Client()
  client.socket.add("c COMPARE * c,a,b\n")
  _ = Net.shutdown(client.socket)
  client.expect_reply(0, "c OK revision=3 records=0")
}

fn check_fullest_pack() {
  with_server_then_kill(4 << 10, upload_references)

  // Each upload adds a mod, so the revisions show that none of those three was lost in the kill.
  after_restart(400, () => {
    var client = Client()
    mods = List.filled_by(max_mods - 3, long_name)
    for i, mod in mods {
      client.upload(mod, ["SET hot x {i}", "ADD gone"], "u OK revision={3 + i + 1}")
    }

    ok = "OK revision={max_mods}"
    client.upload("extra", [], "u ERR limit the pack has 4000 mods")
    client.call("m MODS", max_mods, "m {ok} mods={max_mods}")
    client.call("e EXPLAIN hot", 3 + mods.size, "e {ok}")
    client.call("c COMPARE {mods.join(",")} {mods.reversed().join(",")}", 3, "c {ok} records=1")

    // Each of a's lines refers to the record that all of those mods add. This takes about a second,
    // and over a minute if each reference reads every ADD.
    began = Clock.monotonic()
    client.call("s SCAN a", 2 * max_lines, "s {ok} records={max_lines}")
    if Clock.monotonic() - began > 30s { panic("the scan was slow") }

    // The largest record, of nearly 1 MiB.
    client.upload(
      "c",
      List.filled_by(60_000, i => "SET wide {i.hex(4)} @c"),
      "u OK revision={max_mods + 1}",
    )
    client.call("e EXPLAIN wide", 2 + 2 * 60_000, "e OK revision={max_mods + 1}")
    client.call("x SCAN {"a".repeat(2 << 20)}", 0, "* BYE the line is too long")
  })
}

fn check_exit_codes() {
  second = exec.run(server_command(["--listen", "127.0.0.1:{server_port() + 1}"]), timeout: 30s)
  if second.status is not :exited(3) { panic("a second server on the folder didn't exit with 3") }

  var client = Client()
  client.upload("a", ["ADD axe"], "u OK revision=1")

  unplaced = exec.run(server_command([]), timeout: 30s)
  if unplaced.status is not :exited(2) { panic("a server with no --listen didn't exit with 2") }
}

fn main() {
  check_largest_mods()
  with_server(4 << 10, check_many_calls)
  check_fullest_pack()
  with_server(400, check_exit_codes)
}
