// Crashes, disk failures and shutdowns during a write.
import server/scenarios { checkpoint, send_sigterm, start }
import ./packs { upload_conflicts, upload_four_mods }
import ./server { send, upload, with_server, with_slow_server }

with scenarios

// This runs many times, with a crash, a power loss or a bad disk at each write and sync in turn.
test "whatever fails, an upload is saved whole or not at all, and a confirmed one is kept" {
  with_server(() => {
    _ = upload("ann", "base", ["SET axe owner @bob", "SET bow range 1"])
    _ = upload("ann", "patch", ["DELETE bob"])
    reply = simulate(() => upload("ann", "patch", ["SET bow range 2", "DELETE cap"]))

    kept_old = """
      s RECORD axe
      s DANGLING FIELD owner @bob FROM base DELETED BY patch
      s OK revision=2 records=1
      m MOD base records=2 changes=2
      m MOD patch records=1 changes=1
      m OK revision=2 mods=2
      """
    saved_new = """
      s RECORD bow
      s LOST base SET range 1 OVERRIDDEN BY patch
      s OK revision=3 records=1
      m MOD base records=2 changes=2
      m MOD patch records=2 changes=2
      m OK revision=3 mods=2
      """
    found = "{send("bob", "s SCAN")}\n{send("bob", "m MODS")}"
    if reply == "u OK revision=3" {
      expect found == saved_new
    } else if reply.starts_with("u ERR unsaved") {
      expect found == kept_old
    } else {
      expect found == saved_new or found == kept_old
    }
  })
}

test "whatever fails, rules change all together or not at all, and a confirmed change is kept" {
  (request, changed) = each(
    (
      "PREFER b c,d",
      "r RULE a OVER b\nr RULE a OVER c\nr RULE b OVER c\nr RULE b OVER d\nr OK revision=6 rules=4",
    ),
    ("UNPREFER a b,c", "r OK revision=6 rules=0"),
  )
  with_server(() => {
    for mod in ["a", "b", "c", "d"] { _ = upload("ann", mod, []) }
    _ = send("ann", "p PREFER a b,c")
    reply = simulate(() => send("ann", "p {request}"))

    unchanged = "r RULE a OVER b\nr RULE a OVER c\nr OK revision=5 rules=2"
    found = send("bob", "r RULES")
    if reply == "p OK revision=6" {
      expect found == changed
    } else if reply.starts_with("p ERR unsaved") {
      expect found == unchanged
    } else {
      expect found == changed or found == unchanged
    }
  })
}

test "whatever fails, an ACCEPT is saved whole or not at all, and a confirmed one is kept" {
  with_server(() => {
    upload_four_mods()
    reply = simulate(() => send("ann", "r ACCEPT"))

    rules = "r RULE heavy OVER sharp\nr RULE patch OVER heavy\nr RULE patch OVER sharp"
    (unchanged, changed) = ("r OK revision=4 rules=0", "{rules}\nr OK revision=5 rules=3")
    found = send("bob", "r RULES")
    if reply.contains("RULE") {
      expect "{rules}\nr OK revision=5 added=3".starts_with(reply) and found == changed
    } else if reply.starts_with("r ERR unsaved") {
      expect found == unchanged
    } else {
      expect found == changed or found == unchanged
    }
  })
}

test "whatever became of a write that failed, the next ACCEPT takes the pairs that it left" {
  with_server(() => {
    for mod in ["a", "b"] { _ = upload("ann", mod, ["SET axe damage {mod}"]) }
    _ = simulate(() => send("ann", "r REORDER b,a"))
    expect "{send("bob", "a ACCEPT")}\n{send("bob", "o ORDER")}" is "a RULE a OVER b\na OK revision=4 added=1\no OK revision=4 order=b,a"
      | "a RULE b OVER a\na OK revision=3 added=1\no OK revision=3 order=a,b"
  })
}

test "a shutdown ends a long ACCEPT, which saves nothing" {
  with_slow_server(1m, () => {
    upload_conflicts(300)
    expect send("ann", "a ACCEPT") == ""
    since = checkpoint()
    send_sigterm()
    expect since.exit_codes() == [0]

    start([])
    expect send("bob", "r RULES") == "r OK revision=2 rules=0"
  })
}
