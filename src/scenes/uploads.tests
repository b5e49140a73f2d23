// Uploading mods.
import random
import server/scenarios { close, power_loss, set_disk_fault, start, wait, write_bytes }
import ../model { pick }
import ./server { send, upload, with_server }

with scenarios

test "an upload replaces the whole mod of that name, and survives a power failure" {
  with_server(() => {
    expect upload("ann", "sharp", ["ADD axe", "SET bow range 5"]) == "u OK revision=1"
    expect upload("ann", "sharp", [
      "# a comment",
      "SET sword damage 9",
      "",
      "APPEND sword tags keen",
    ]) == "u OK revision=2"

    power_loss()
    start([])
    expect send("bob", "m MODS") == "m MOD sharp records=1 changes=2\nm OK revision=2 mods=1"
  })
}

test "a refused upload changes nothing, and its lines aren't run as calls" {
  with_server(() => {
    expect upload("ann", "sharp", ["ADD axe"]) == "u OK revision=1"
    expect upload("ann", "sharp", ["ADD bow", "DELETE bow", "m MODS"])
      == "u ERR bad line 2: it contradicts an earlier line about bow"
    expect upload("ann", "two words", ["m MODS"])
      == "u ERR bad usage: UPLOAD mod, then its lines, then END"
    expect write_bytes("ann", concat(["u UPLOAD sharp\nSET a b ", [0xff], "\nEND\n"]), 1s).bytes()
      == "u ERR bad line 1: it isn't UTF-8\n"
    expect send("ann", "m MODS") == "m MOD sharp records=1 changes=1\nm OK revision=1 mods=1"
  })
}

test "lines that end in a bare CR are refused, even after a comment, and CRLF still works" {
  with_server(() => {
    _ = upload("ann", "a", ["SET x f 9"])
    for line in ["# my mod\rSET x f 9\rSET y f 2", "SET x f 9\rSET y f 2"] {
      expect upload("ann", "a", [line]).starts_with("u ERR bad line 1: ")
    }

    expect send("ann", "m MODS") == "m MOD a records=1 changes=1\nm OK revision=1 mods=1"
    expect upload("ann", "a", ["# my mod\r", "SET x f \"9\\r1\"\r"]) == "u OK revision=2"
    expect send("ann", "e EXPLAIN x").contains(`FIELD f "9\r1" FROM a`)
  })
}

test "however its lines end, an upload keeps each change as written or is refused" (seed: u64) {
  var rng = random.new(seed), file = "", records = List<Text>()
  for i in 0..1 + rng.below(5) {
    line = pick(edit rng, ["SET r{i} f 1", "SET r{i} f \"1\"", "# note", "", " "])
    if line.starts_with("SET") { records.push("r{i}") }
    file += line + pick(edit rng, ["\n", "\n", "\r\n", "\r", "\r\r\n", "\n\r", " \r "])
  }

  // This is the first of the server's lines that an editor would show as several.
  joined =
    file.lines().find_where(line => line.split('\r').filter(part => not part.is_blank()).size > 1)
  with_server(() => {
    _ = upload("ann", "a", ["SET before f 1"])
    reply = upload("ann", "a", [file])
    if joined is some(at) {
      expect reply.starts_with("u ERR bad line {at + 1}: ")
    } else {
      expect reply == "u OK revision=2"
    }

    kept: List<Text> = if joined is none { records } else { ["before"] }
    expect send("ann", "c COMPARE * -")
        .lines()
        .filter(line => not line.starts_with("c OK"))
        .join("\n")
      == kept.map(record => "c RECORD {record}\nc FIRST FIELD f 1 FROM a").join("\n")
  })
}

test "a mod may be empty and be named END, and case doesn't matter in UPLOAD or END" {
  with_server(() => {
    expect send("ann", "t upload END\n# nothing yet\n  end") == "t OK revision=1"
    expect send("ann", "t MODS") == "t MOD END records=0 changes=0\nt OK revision=1 mods=1"
    expect send("ann", "t CANCEL t") == "t ERR unknown no call t is running"
  })
}

test "repeated lines and comments count toward the limit on a mod's lines" {
  with_server(() => {
    expect upload("ann", "a", List.filled(100_000, "ADD x")) == "u OK revision=1"
    expect upload("ann", "a", List.filled(100_000, "ADD y") + ["# one too many"])
      == "u ERR limit a mod may have 100000 lines and 16 MiB"
    expect send("ann", "m MODS") == "m MOD a records=1 changes=1\nm OK revision=1 mods=1"
  })
}

test "an upload that's cut off is discarded" {
  with_server(() => {
    expect send("ann", "u UPLOAD sharp\nADD axe") == ""
    close("ann")
    expect send("bob", "m MODS") == "m OK revision=0 mods=0"
  })
}

test "an upload that can't be saved says so, and works once there's room" {
  with_server(() => {
    set_disk_fault(:full)
    expect upload("ann", "sharp", ["ADD axe"]).starts_with("u ERR unsaved ")
    expect send("ann", "m MODS") == "m OK revision=0 mods=0"

    set_disk_fault(:ok)
    expect upload("ann", "sharp", ["ADD axe"]) == "u OK revision=1"
  })
}

test "large uploads that stall don't hold up a small one" {
  with_server(() => {
    large = "u UPLOAD large\nSET book text {"x".repeat(70_000)}"
    for i in 0..3 {
      expect write_bytes("stalled-{i}", "{large}\n", 1s).bytes() == ""
    }

    expect upload("ann", "sharp", ["ADD axe"]) == "u OK revision=1"
    expect write_bytes("bob", "{large}\nEND\n", 3m).bytes()
      == "u ERR busy too many large uploads are in progress\n"

    expect send("stalled-0", "END") == "u OK revision=2"
    expect send("bob", "{large}\nEND") == "u OK revision=3"
  })
}

test "an upload that never ends is timed out, however steadily its lines arrive" {
  with_server(() => {
    var replies = send("ann", "u UPLOAD endless")
    for _ in 0..6 {
      wait(50s, jumps: 1)
      if replies == "" { replies = send("ann", "ADD axe") }
    }

    expect replies == "* BYE timed out"
  })
}
