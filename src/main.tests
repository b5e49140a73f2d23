// The scenes about what main itself sets up. Those about calls are in scenes/, by subject.
import server/scenarios { run_command, wait }
import ./scenes/server { send, upload, with_program, with_server }

with scenarios

test "a second server on the same data folder exits with 3, and the first goes on" {
  with_server(() => {
    expect run_command("--listen 127.0.0.1:8091").exit_code == 3
    expect upload("ann", "sharp", ["ADD axe"]) == "u OK revision=1"
  })
}

test "a server that isn't told where to listen exits with 2" {
  scenarios.run(main, autostart: false, () => expect run_command("").exit_code == 2)
}

// With no allowance, nearly every write leads to a rewrite.
fn main_with_little_disk() -> u8 {
  run(disk_allowance: 0) catch _ { return 1 }
  0
}

test "whatever fails while the data folder is rewritten, each confirmed upload is kept" {
  with_program(main_with_little_disk, () => {
    for mod in ["a", "b"] { _ = upload("ann", mod, ["SET axe damage 0"]) }
    wait(1s)
    replies = simulate(() => ["a", "b"].map(mod => {
      reply = upload(mod, mod, ["SET axe damage 1"])
      wait(1s)
      reply
    }))

    found = send("bob", "e EXPLAIN axe")
    for i, mod in ["a", "b"] {
      is_new = found.contains(" {mod} SET damage 1")
      expect is_new != found.contains(" {mod} SET damage 0")
      if replies[i].starts_with("u OK") { expect is_new }
      if replies[i].starts_with("u ERR unsaved") { expect not is_new }
    }
  })
}
