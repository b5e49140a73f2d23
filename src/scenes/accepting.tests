// Accepting an order's open pairs.
import tasks
import server/scenarios { power_loss, set_disk_fault, start, wait, write_bytes }
import ./packs { upload_conflicts, upload_four_mods }
import ./server { receive, send, upload, with_server, with_slow_server }

with scenarios

// ## The rules that it adds

test "an ACCEPT's order and revision are checked as a REORDER's are" {
  with_server(() => {
    upload_four_mods()
    for (arguments, code) in [
      ("* 3", "stale"),
      ("sharp,ghost", "unknown"),
      ("* soon", "bad"),
      ("sharp,sharp", "bad"),
      ("ghost 5", "stale"),
      ("ghost soon", "bad"),
      ("sharp,sharp 3", "bad"),
    ] {
      refusal = send("ann", "a ACCEPT {arguments}")
      expect refusal.starts_with("a ERR {code} ")
      expect refusal == send("ann", "a REORDER {arguments}")
    }

    expect send("ann", "a ACCEPT * 4 now") == "a ERR bad usage: ACCEPT [order [revision]]"
    expect send("ann", "r RULES") == "r OK revision=4 rules=0"
  })
}

test "ACCEPT saves an ordinary rule for each open pair, and leaves the saved order alone" {
  with_server(() => {
    upload_four_mods()
    expect send("ann", "a ACCEPT sharp,heavy 4")
      == "a RULE heavy OVER sharp\na OK revision=5 added=1"
    expect send("ann", "o ORDER") == "o OK revision=5 order=sharp,heavy,patch,Music"

    expect send("ann", "a ACCEPT") == """
      a RULE patch OVER heavy
      a RULE patch OVER sharp
      a OK revision=6 added=2
      """
    expect send("ann", "t TRIAGE") == "t OK revision=6 records=0 accepted=3"

    // A chain still accepts this pair, and both of the second order's pairs are AGAINST.
    expect send("ann", "p UNPREFER patch sharp") == "p OK revision=7"
    expect send("ann", "a ACCEPT") == "a OK revision=8 added=0"
    expect send("ann", "a ACCEPT patch,heavy,sharp") == "a OK revision=9 added=0"
    expect send("ann", "a ACCEPT -") == "a OK revision=10 added=0"

    _ = upload("ann", "trim", ["DELETE bow"])
    expect send("ann", "a ACCEPT * 11") == """
      a RULE trim OVER Music
      a RULE trim OVER sharp
      a OK revision=12 added=2
      """
    expect send("ann", "t TRIAGE") == """
      t RECORD inn
      t DANGLING FIELD prize @bow FROM Music DELETED BY trim
      t OK revision=12 records=1 accepted=5
      """

    power_loss()
    start([])
    expect send("bob", "r RULES") == """
      r RULE heavy OVER sharp
      r RULE patch OVER heavy
      r RULE trim OVER Music
      r RULE trim OVER sharp
      r OK revision=12 rules=4
      """
  })
}

test "an open pair gets its own rule, even if the other new rules imply it" {
  with_server(() => {
    _ = upload("ann", "a", ["SET axe damage 1", "SET bow range 1"])
    _ = upload("ann", "b", ["SET axe damage 2", "SET bow range 2"])
    _ = upload("ann", "c", ["SET axe damage 3"])
    expect send("ann", "a ACCEPT") == """
      a RULE b OVER a
      a RULE c OVER a
      a RULE c OVER b
      a OK revision=4 added=3
      """
  })
}

test "a chain of its rules accepts a later conflict between two mods that had none" {
  with_server(() => {
    _ = upload("ann", "a", ["SET x f 1"])
    _ = upload("ann", "b", ["SET x f 2", "SET y f 2"])
    _ = upload("ann", "c", ["SET y f 3"])
    expect send("ann", "a ACCEPT") == "a RULE b OVER a\na RULE c OVER b\na OK revision=4 added=2"

    _ = upload("ann", "a", ["SET x f 1", "ADD z"])
    _ = upload("ann", "c", ["SET y f 3", "DELETE z"])
    expect send("ann", "s SCAN").contains("s LOST a ADD DELETED BY c\n")
    expect send("ann", "t TRIAGE") == "t OK revision=6 records=0 accepted=3"
  })
}

test "a mod that deletes a record is put over a later one, so SORT then moves it" {
  with_server(() => {
    _ = upload("ann", "trim", ["DELETE bow"])
    _ = upload("ann", "weapons", ["SET bow range 20"])
    expect send("ann", "a ACCEPT") == "a RULE trim OVER weapons\na OK revision=3 added=1"
    expect send("ann", "s SORT") == "s MOVED trim AFTER weapons\ns OK revision=3 order=weapons,trim"
  })
}

fn upload_trim() {
  _ = upload("setup", "trim", ["DELETE bow", "SET sword damage 9"])
}

fn upload_weapons() {
  _ = upload("setup", "weapons", ["SET bow range 20", "SET sword damage 12"])
}

test "when two mods are each open over the other, ACCEPT prefers the one that loads later" {
  with_server(() => {
    upload_trim()
    upload_weapons()
    expect send("ann", "a ACCEPT") == """
      a RULE weapons OVER trim
      a SKIPPED trim OVER weapons
      a OK revision=3 added=1
      """
    expect send("ann", "t TRIAGE") == """
      t RECORD bow
      t LOST weapons SET range 20 DELETED BY trim
      t OK revision=3 records=1 accepted=1
      """
    expect send("ann", "a ACCEPT") == "a OK revision=4 added=0"
  })
}

test "a skipped pair has no rule, and is open again once the rule in its way is removed" {
  with_server(() => {
    upload_trim()
    upload_weapons()
    expect send("ann", "a ACCEPT").contains("a SKIPPED trim OVER weapons\n")
    expect send("ann", "p UNPREFER trim weapons")
      == "p ERR unknown there's no rule trim OVER weapons"

    expect send("ann", "p UNPREFER weapons trim") == "p OK revision=4"
    expect send("ann", "p PAIRS") == """
      p PAIR trim OVER weapons changes=1 records=1 OPEN
      p PAIR weapons OVER trim changes=1 records=1 OPEN
      p OK revision=4 pairs=2
      """
  })
}

test "which mod loads later goes by the ACCEPT's own order" {
  with_server(() => {
    upload_weapons()
    _ = upload("setup", "music", ["SET bow sound twang"])
    upload_trim()
    expect send("ann", "a ACCEPT trim,weapons,music") == """
      a RULE trim OVER music
      a RULE weapons OVER trim
      a SKIPPED trim OVER weapons
      a OK revision=4 added=2
      """
    expect send("ann", "o ORDER") == "o OK revision=4 order=weapons,music,trim"
  })
}

test "of the pairs that close a loop with saved rules, the last in byte order is skipped" {
  with_server(() => {
    for (mod, line) in [("a", "x f 1"), ("b", "x f 2"), ("c", "y f 1"), ("d", "y f 2")] {
      _ = upload("ann", mod, ["SET {line}"])
    }

    _ = send("ann", "p PREFER a d\np PREFER c b")
    expect send("ann", "a ACCEPT c,d,a,b")
      == "a RULE b OVER a\na SKIPPED d OVER c\na OK revision=7 added=1"
    expect send("ann", "p PAIRS c,d,a,b") == """
      p PAIR b OVER a changes=1 records=1 ACCEPTED
      p PAIR d OVER c changes=1 records=1 AGAINST
      p OK revision=7 pairs=2
      """
  })
}

test "an ACCEPT can't close a loop with saved rules, even through a mod that isn't loaded" {
  with_server(() => {
    _ = upload("ann", "a", ["SET axe damage 1"])
    _ = upload("ann", "b", ["SET axe damage 2", "SET bow range 2"])
    _ = upload("ann", "c", ["SET bow range 3"])
    _ = upload("ann", "x", [])
    _ = send("ann", "p PREFER a x\np PREFER x c")
    expect send("ann", "a ACCEPT a,b,c")
      == "a RULE b OVER a\na SKIPPED c OVER b\na OK revision=7 added=1"
    expect send("ann", "r RULES")
      == "r RULE a OVER x\nr RULE b OVER a\nr RULE x OVER c\nr OK revision=7 rules=3"
  })
}

// ## Beside other calls

test "an ACCEPT that runs during another write takes the pairs from just before its own" {
  (write, if_first, if_second) = each(
    ("UPLOAD c\nSET axe damage 3\nEND", "a RULE c OVER a\na RULE c OVER b\n", "a RULE b OVER a\n"),
    ("DROP a", "", "a RULE b OVER a\n"),
    ("REORDER b,a", "a RULE a OVER b\n", "a RULE b OVER a\n"),
    ("PREFER a b", "", "a RULE b OVER a\n"),
  )
  with_server(() => {
    for mod in ["a", "b"] { _ = upload("ann", mod, ["SET axe damage {mod}"]) }
    (accepted, written) = simulate(
      only: [],
      () => tasks.all(() => send("ann", "a ACCEPT"), () => send("bob", "w {write}")),
    )
    if written == "w OK revision=3" {
      expect accepted == "{if_first}a OK revision=4 added={if_first.count("RULE")}"
    } else {
      expect accepted == "{if_second}a OK revision=3 added=1"
      expect written
        == if write == "PREFER a b" {
          "w ERR cycle the saved rules put b OVER a"
        } else {
          "w OK revision=4"
        }
    }
  })
}

test "when two organizers accept opposite orders at once, only the first adds a rule" {
  (revision, second) =
    each(("", "a OK revision=4 added=0"), ("2", "a ERR stale the pack is at revision 3"))
  with_server(() => {
    for mod in ["a", "b"] { _ = upload("ann", mod, ["SET axe damage {mod}"]) }
    replies = simulate(
      only: [],
      () => tasks.map(["a,b", "b,a"], order => send(order[..1], "a ACCEPT {order} {revision}")),
    )
    rule = if replies[1] == second { "RULE b OVER a" } else { "RULE a OVER b" }
    expect replies.sorted() == [second, "a {rule}\na OK revision=3 added=1"]
    expect send("ann", "r RULES").cut('\n').0 == "r {rule}"
  })
}

test "an ACCEPT waits for the writes that are being saved, and queries don't wait for it" {
  with_server(() => {
    for mod in ["a", "b"] { _ = upload("ann", mod, ["SET axe damage {mod}"]) }
    set_disk_fault(:slow(1s))
    expect write_bytes("bob", "r REORDER b,a\n", 100ms).bytes() == ""
    expect write_bytes("ann", "a ACCEPT\n", 100ms).bytes() == ""
    expect write_bytes("cat", "o ORDER\n", 100ms).bytes() == "o OK revision=2 order=a,b\n"

    wait(10s)
    expect receive("ann") == "a RULE a OVER b\na OK revision=4 added=1\n"
  })
}

test "during a long ACCEPT, queries are answered and other writes wait their turn" {
  with_slow_server(1m, () => {
    upload_conflicts(300)
    expect send("ann", "a ACCEPT") == ""
    expect send("bob", "d DROP one") == ""
    expect send("cat", "r RULES") == "r OK revision=2 rules=0"

    expect write_bytes("ann", "", 17m).bytes() == "a RULE two OVER one\na OK revision=3 added=1\n"
    expect receive("bob") == "d OK revision=4\n"
  })
}
