// What each write does to the saved order.
import tasks
import server/scenarios { power_loss, start }
import ./server { send, upload, with_server }

with scenarios

test "a new mod loads last, a replaced one keeps its place, and a dropped one is gone" {
  with_server(() => {
    expect send("ann", "o ORDER") == "o OK revision=0 order=-"
    for mod in ["c", "b", "a", "c"] { _ = upload("ann", mod, ["ADD axe"]) }
    expect send("ann", "o ORDER") == "o OK revision=4 order=c,b,a"

    expect send("ann", "d DROP b\no ORDER") == "d OK revision=5\no OK revision=5 order=c,a"
    expect send("ann", "d DROP b") == "d ERR unknown there's no mod named b"
  })
}

test "an order may leave mods out, but can't repeat one or name an unknown one" {
  with_server(() => {
    for mod in ["a", "b", "c"] { _ = upload("ann", mod, ["ADD axe"]) }
    expect send("ann", "r REORDER c,a") == "r OK revision=4"
    expect send("ann", "r REORDER a,b,a") == "r ERR bad the order has a twice"
    expect send("ann", "r REORDER a,d") == "r ERR unknown there's no mod named d"
    expect upload("ann", "b", ["ADD bow"]) == "u OK revision=5"

    power_loss()
    start([])
    expect send("bob", "o ORDER") == "o OK revision=5 order=c,a"
  })
}

test "when two organizers reorder the same revision at once, only one succeeds" {
  with_server(() => {
    for mod in ["a", "b"] { _ = upload("ann", mod, ["ADD axe"]) }
    replies = simulate(only: [], () => tasks.map(["a", "b"], mod => send(mod, "r REORDER {mod} 2")))
    expect replies.sorted() == ["r ERR stale the pack is at revision 3", "r OK revision=3"]

    winner = if replies[0].starts_with("r OK") { "a" } else { "b" }
    expect send("ann", "o ORDER") == "o OK revision=3 order={winner}"
  })
}

test "an order that's saved while its mod is dropped doesn't keep that mod" {
  with_server(() => {
    for mod in ["a", "b"] { _ = upload("ann", mod, ["ADD axe"]) }
    (reordered, _) = simulate(
      only: [],
      () => tasks.all(() => send("ann", "r REORDER b,a"), () => send("bob", "d DROP b")),
    )
    revision = if reordered == "r ERR unknown there's no mod named b" { 3 } else { 4 }
    expect send("ann", "o ORDER") == "o OK revision={revision} order=a"
  })
}
