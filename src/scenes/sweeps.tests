// How a connection's scans and comparisons take turns, wait and are canceled.
import random
import tasks
import server/scenarios { send_sigterm, set_disk_fault, wait, write_bytes }
import ../model { pick }
import ./packs { expected_scan, upload_conflicts }
import ./server { lines_of, receive, send, send_and_wait, upload, with_server, with_slow_server }

with scenarios

// ## Taking turns

test "calls on one connection take turns, and a quick one doesn't wait for a scan" {
  with_server(() => {
    upload_conflicts(100)
    replies = send("ann", "a SCAN\nb SCAN\no ORDER")
    for tag in ["a", "b"] { expect lines_of(tag, replies) == expected_scan(tag, 100) }

    end_of_first = replies.find_bytes("a OK") else panic("the scan ended")
    expect replies[..end_of_first].contains("b RECORD") and replies[..end_of_first].contains("o OK")
  })
}

test "a scan describes the pack as it was when the scan began" {
  with_server(() => {
    upload_conflicts(100)
    replies = send("ann", "a SCAN\nd DROP two\nb SCAN")
    expect (replies.find_bytes("d OK") else panic("dropped"))
      < (replies.find_bytes("a OK") else panic("ended"))
    expect lines_of("a", replies) == expected_scan("a", 100)
    expect lines_of("b", replies) == ["b OK revision=3 records=0"]
  })
}

test "more scans than can run at once all finish" {
  with_server(() => {
    upload_conflicts(100)
    tags = List.filled_by(50, i => "t{i}")
    replies = send("ann", tags.map(tag => "{tag} SCAN two").join("\n"))
    expect replies.lines().sorted().join("\n")
      == tags.map(tag => "{tag} OK revision=2 records=0").sorted().join("\n")
  })
}

test "a canceled scan ends with an error, and the others go on" {
  with_server(() => {
    upload_conflicts(100)
    replies = send("ann", "a SCAN\nb SCAN\nx CANCEL a")
    expect lines_of("a", replies).last() == "a ERR canceled the findings are incomplete"
    expect lines_of("x", replies) == ["x OK revision=2"]
    expect lines_of("b", replies) == expected_scan("b", 100)
    expect send("ann", "x CANCEL b") == "x ERR unknown no call b is running"
  })
}

test "reusing a running call's tag closes the connection" {
  with_server(() => {
    upload_conflicts(100)
    reply = write_bytes("ann", "a SCAN\na DROP one\n", 1s)
    expect reply.bytes().ends_with("\n* BYE the tag a is in use\n") and reply.is_closed()
    expect send("bob", "o ORDER") == "o OK revision=2 order=one,two"
  })
}

// ## Slow readers

// Leaves the scan `a` stuck partway, at revision 3, because its client isn't reading. The client
// reads whenever it writes, so a slow write holds the scan back until that's over.
fn start_unread_scan(connection: Str) {
  upload_conflicts(600)
  set_disk_fault(:slow(1s))
  expect write_bytes(connection, "r REORDER *\na SCAN\n", 100ms).bytes() == ""
  wait(5s)
  set_disk_fault(:ok)
}

test "a client that stops reading its scan doesn't hold up the others, and misses nothing" {
  with_server(() => {
    start_unread_scan("slow")
    expect send("ann", "d DROP two") == "d OK revision=4"
    expect lines_of("a", receive("slow")) == expected_scan("a", 600, revision: 3)
  })
}

test "a scan can be canceled after its findings have begun to arrive" {
  with_server(() => {
    start_unread_scan("ann")
    replies = send("ann", "x CANCEL a")
    expect replies.contains("a RECORD r000")
    expect replies.ends_with("a ERR canceled the findings are incomplete\nx OK revision=3")
  })
}

test "a shutdown lets a running scan finish" {
  with_server(() => {
    start_unread_scan("ann")
    (_, replies) = tasks.all(send_sigterm, () => {
      wait(1s)
      receive("ann")
    })

    expect lines_of("a", replies) == expected_scan("a", 600, revision: 3)
    expect replies.ends_with("\n* BYE the server is shutting down\n")
  })
}

// ## Slow sweeps

// Starts the scan `a`, which takes a quarter of an hour and finds nothing. That's longer than a
// request may take to arrive, and than a connection may be idle.
fn with_silent_scan(scenario: fn()) {
  with_slow_server(1m, () => {
    upload_conflicts(300)
    expect send("ann", "a SCAN two") == ""
    scenario()
  })
}

test "a long, silent scan isn't taken for an idle connection" {
  with_silent_scan(() => {
    expect write_bytes("ann", "", 14m).bytes() == ""
    expect write_bytes("ann", "", 2m).bytes() == "a OK revision=2 records=0\n"
  })
}

test "a PAIRS is silent until it's been through the records, and isn't taken for idle either" {
  with_slow_server(1m, () => {
    upload_conflicts(300)
    expect write_bytes("ann", "p PAIRS\n", 15m).bytes() == ""
    expect write_bytes("ann", "", 2m).bytes()
      == "p PAIR two OVER one changes=300 records=300 OPEN\np OK revision=2 pairs=1\n"
  })
}

test "a shutdown lets a PAIRS finish, though it has sent nothing yet" {
  with_slow_server(200ms, () => {
    upload_conflicts(300)
    expect write_bytes("ann", "p PAIRS\n", 1s).bytes() == ""
    (_, replies) = tasks.all(send_sigterm, () => send_and_wait("ann", [], 3s))
    expect lines_of("p", replies)
      == ["p PAIR two OVER one changes=300 records=300 OPEN", "p OK revision=2 pairs=1"]
  })
}

test "a long, silent scan doesn't use up the next request's time" {
  (first_piece, rest, answer) = each(
    ("o ORD", "ER", "o OK revision=2 order=one,two"),
    ("u UPLOAD late\nADD axe\n", "END", "u OK revision=3"),
  )
  with_silent_scan(() => {
    wait(11m)
    expect write_bytes("ann", first_piece, 4m).bytes() == ""
    expect send("ann", rest) == answer
    expect write_bytes("ann", "", 6m).bytes() == "a OK revision=2 records=0\n"
  })
}

test "a request that stalls during a scan is still timed out" {
  with_silent_scan(() => {
    wait(6m)
    expect write_bytes("ann", "o ORD", 7m).bytes() == "* BYE timed out\n"
  })
}

// ## Scans that wait

// A scan of this pack takes 15 turns, so 32 at once take five seconds.
fn with_busy_server(scenario: fn()) {
  with_slow_server(10ms, () => {
    lines = List.filled_by(15, i => "SET r{i} text {"x".repeat(16 << 10)}")
    _ = send("setup", "u UPLOAD books\n{lines.join("\n")}\nEND")
    scenario()
  })
}

fn canceled(tag: Str) -> Text { "{tag} ERR canceled the findings are incomplete" }

test "a waiting comparison is canceled at once, and then so are those before it" {
  with_busy_server(() => {
    calls = List.filled_by(40, i => "c{i + 1} COMPARE * *") + ["x40 CANCEL c40"]
    expect send_and_wait("ann", calls, 1s) == "{canceled("c40")}\nx40 OK revision=1\n"

    cancels = List.filled_by(39, i => "x{i + 1} CANCEL c{i + 1}")
    expect send_and_wait("ann", cancels, 2s)
      == List.filled_by(39, i => "{canceled("c{i + 1}")}\nx{i + 1} OK revision=1\n").join("")
    expect send("ann", "m MODS").ends_with("m OK revision=1 mods=1")
  })
}

test "a CANCEL gets past any 200 waiting scans, and other calls keep their order" (seed: u64) {
  var rng = random.new(seed)
  count = if rng.below(4) == 0 { 232 } else { 1 + rng.below(70) }
  kinds = List.filled_by(count, _ => pick(edit rng, ["SCAN", "COMPARE * *", "PAIRS", "TRIAGE"]))
  var targets = List.filled_by(count, i => "s{i}")
  rng.shuffle(edit targets)
  targets.truncate(Size(max(count - rng.below(40), 1)))

  scans = List.filled_by(count, i => "s{i} {kinds[i]}")
  cancels = targets.map(tag => "x CANCEL {tag}")
  with_busy_server(() => {
    at_once = send_and_wait("ann", scans + cancels + ["w REORDER *", "late SCAN"], 1s)
    expect lines_of("x", at_once) == List.filled(targets.size, "x OK revision=1")

    replies = at_once + send_and_wait("ann", [], 10s)
    for i in 0..count {
      [line] = lines_of("s{i}", replies) else panic("s{i} didn't end once")
      expect if targets.has("s{i}") {
        line == canceled("s{i}")
      } else {
        line.starts_with("s{i} OK revision=1 ")
      }
    }

    expect lines_of("late", replies) == ["late OK revision=2 records=0"]
  })
}

test "a waiting scan isn't checked, and doesn't look at the pack, until it begins" {
  with_busy_server(() => {
    for mod in ["a", "b", "c"] { _ = upload("setup", mod, []) }
    calls = List.filled_by(32, i => "c{i} COMPARE * *") + ["g SCAN ghost", "w SCAN -"]
    expect send_and_wait("ann", calls, 1s) == ""
    expect upload("bob", "empty", []) == "u OK revision=5"

    replies = send_and_wait("ann", ["x CANCEL g"], 10s)
    expect lines_of("g", replies) == [canceled("g")]
    expect lines_of("x", replies) == ["x OK revision=5"]
    expect lines_of("w", replies) == ["w OK revision=5 records=0"]
    expect lines_of("c31", replies) == ["c31 OK revision=4 records=0"]
  })
}

test "reusing a waiting scan's tag closes the connection" {
  with_busy_server(() => {
    calls = List.filled_by(40, i => "s{i} SCAN") + ["s39 MODS"]
    expect write_bytes("ann", "{calls.join("\n")}\n", 1s).bytes() == "* BYE the tag s39 is in use\n"
  })
}

test "a CANCEL waits behind a 201st waiting scan, or behind another kind of call" {
  (scans, other) = each((233, ""), (33, "o ORDER"))
  with_busy_server(() => {
    calls = List.filled_by(Size(scans), i => "s{i} SCAN") + [other, "x CANCEL s32"]
    expect send_and_wait("ann", calls, 1s) == ""
    expect send_and_wait("ann", [], 5s).contains("{canceled("s32")}\nx OK revision=1\n")
  })
}
