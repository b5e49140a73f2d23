// What EXPLAIN, SCAN and COMPARE find.
import tasks
import server/scenarios { power_loss, start }
import ./packs { upload_conflicts }
import ./server { send, upload, with_server }

with scenarios

fn upload_sample_pack() {
  _ = upload("setup", "arms", [
    "ADD sword",
    "SET sword damage 7",
    "SET sword name Iron Sword",
    "SET sword smith @bob",
  ])
  _ = upload("setup", "sharp", [
    "SET sword damage 9",
    "APPEND sword effects @bleed",
    "SET axe damage 5",
  ])
  _ = upload("setup", "heavy", [
    "SET sword damage 12",
    "REMOVE sword effects @rust",
    "SET axe damage 5",
  ])
  _ = upload("setup", "cull", ["DELETE bob", "DELETE rust"])
}

// ## Explaining a record

test "EXPLAIN gives each final value's mod, each change's fate and each dangling reference" {
  with_server(() => {
    upload_sample_pack()
    expect send("ann", "e EXPLAIN sword") == """
      e RECORD sword
      e ADDED BY arms
      e FIELD damage 12 FROM heavy
      e FIELD name "Iron Sword" FROM arms
      e FIELD smith @bob FROM arms
      e ITEM effects @bleed FROM sharp
      e REMOVED effects @rust BY heavy
      e KEPT arms ADD
      e LOST arms SET damage 7 OVERRIDDEN BY heavy
      e KEPT arms SET name "Iron Sword"
      e KEPT arms SET smith @bob
      e LOST sharp SET damage 9 OVERRIDDEN BY heavy
      e KEPT sharp APPEND effects @bleed
      e KEPT heavy SET damage 12
      e KEPT heavy REMOVE effects @rust
      e DANGLING FIELD smith @bob FROM arms DELETED BY cull
      e OK revision=4
      """
  })
}

test "EXPLAIN takes a proposed order, and a record that no loaded mod mentions" {
  with_server(() => {
    upload_sample_pack()
    expect send("ann", "e EXPLAIN axe heavy,sharp") == """
      e RECORD axe
      e ORIGINAL
      e FIELD damage 5 FROM sharp
      e KEPT heavy SET damage 5
      e KEPT sharp SET damage 5
      e OK revision=4
      """
    expect send("ann", "e EXPLAIN bob arms") == "e RECORD bob\ne ORIGINAL\ne OK revision=4"
    expect send("ann", "e EXPLAIN bob arms,legs") == "e ERR unknown there's no mod named legs"
  })
}

test "a reference stops dangling once its record is no longer deleted" {
  with_server(() => {
    upload_sample_pack()
    _ = send(
      "ann",
      each(
        "u UPLOAD revive\nADD bob\nEND",
        "u UPLOAD cull\nSET bob mood sad\nEND",
        "d DROP cull",
        "r REORDER arms",
      ),
    )
    explanation = send("ann", "e EXPLAIN sword")
    expect explanation.contains("FIELD smith @bob") and not explanation.contains("DANGLING")
  })
}

// ## Scans

test "SCAN lists the records that have lost changes or dangling references" {
  with_server(() => {
    upload_sample_pack()
    expect send("ann", "s SCAN") == """
      s RECORD sword
      s LOST arms SET damage 7 OVERRIDDEN BY heavy
      s LOST sharp SET damage 9 OVERRIDDEN BY heavy
      s DANGLING FIELD smith @bob FROM arms DELETED BY cull
      s OK revision=4 records=1
      """
    expect send("ann", "s SCAN sharp,arms") == """
      s RECORD sword
      s LOST sharp SET damage 9 OVERRIDDEN BY arms
      s LOST sharp APPEND effects @bleed REPLACED BY arms
      s OK revision=4 records=1
      """
    expect send("ann", "s SCAN -") == "s OK revision=4 records=0"
  })
}

test "values are compared as text, however they're quoted, and case matters in names" {
  with_server(() => {
    _ = upload("ann", "a", ["SET x f 1", "SET y f 9"])
    _ = upload("ann", "b", ["SET x f 1.0", `SET y f "9"`, "SET Y f 8"])
    expect send("ann", "s SCAN") == """
      s RECORD x
      s LOST a SET f 1 OVERRIDDEN BY b
      s OK revision=2 records=1
      """
  })
}

// ## Missing records

fn upload_base_and_addon() {
  _ = upload("setup", "base", ["ADD npc", "ADD gem"])
  _ = upload("setup", "addon", ["SET npc loot @gem"])
}

fn upload_tweak() {
  _ = upload("setup", "tweak", [
    "SET npc loot none",
    "APPEND npc tags rich",
    "REMOVE npc tags poor",
  ])
}

fn upload_zed_and_shop() {
  _ = upload("setup", "Zed", ["ADD gem"])
  _ = upload("setup", "shop", [
    "APPEND chest items @gem",
    "APPEND chest items @key",
    "APPEND chest items @gold",
    "DELETE key",
  ])
}

test "a scan warns of an order that lacks a mod that another needs" {
  with_server(() => {
    upload_base_and_addon()
    expect send("ann", "s SCAN") == "s OK revision=2 records=0"
    expect send("ann", "s SCAN -") == "s OK revision=2 records=0"
    expect send("ann", "s SCAN addon") == """
      s RECORD npc
      s ORPHANED FIELD loot @gem FROM addon UNLOADED base
      s DANGLING FIELD loot @gem FROM addon UNLOADED base
      s OK revision=2 records=1
      """
  })
}

test "a missing record is still ORIGINAL, and only its final fields and items are orphaned" {
  with_server(() => {
    upload_base_and_addon()
    upload_tweak()
    expect send("ann", "e EXPLAIN npc addon,tweak") == """
      e RECORD npc
      e ORIGINAL
      e FIELD loot none FROM tweak
      e ITEM tags rich FROM tweak
      e REMOVED tags poor BY tweak
      e LOST addon SET loot @gem OVERRIDDEN BY tweak
      e KEPT tweak SET loot none
      e KEPT tweak APPEND tags rich
      e KEPT tweak REMOVE tags poor
      e ORPHANED FIELD loot none FROM tweak UNLOADED base
      e ORPHANED ITEM tags rich FROM tweak UNLOADED base
      e OK revision=3
      """
  })
}

test "the first mod in byte order is named, and one loaded mod that adds a record is enough" {
  with_server(() => {
    upload_base_and_addon()
    upload_tweak()
    upload_zed_and_shop()
    expect send("ann", "s SCAN shop") == """
      s RECORD chest
      s DANGLING ITEM items @gem FROM shop UNLOADED Zed
      s DANGLING ITEM items @key FROM shop DELETED BY shop
      s OK revision=5 records=1
      """
    expect send("ann", "s SCAN shop,base") == """
      s RECORD chest
      s DANGLING ITEM items @key FROM shop DELETED BY shop
      s OK revision=5 records=1
      """
  })
}

test "COMPARE takes a missing record for the game's" {
  with_server(() => {
    upload_base_and_addon()
    upload_tweak()
    upload_zed_and_shop()
    expect send("ann", "c COMPARE base,addon addon") == """
      c RECORD gem
      c FIRST ADDED BY base
      c SECOND ORIGINAL
      c RECORD npc
      c FIRST ADDED BY base
      c SECOND ORIGINAL
      c OK revision=5 records=2
      """
  })
}

test "a dropped mod's record passes for the game's, unless another mod adds it" {
  with_server(() => {
    upload_base_and_addon()
    upload_tweak()
    upload_zed_and_shop()
    expect send("ann", "d DROP base\nr REORDER addon") == "d OK revision=6\nr OK revision=7"

    power_loss()
    start([])
    expect send("bob", "s SCAN") == """
      s RECORD npc
      s DANGLING FIELD loot @gem FROM addon UNLOADED Zed
      s OK revision=7 records=1
      """
  })
}

// ## Comparing orders

test "COMPARE lists the records that differ, and leaves the saved order alone" {
  with_server(() => {
    upload_sample_pack()
    expect send("ann", "c COMPARE * arms,heavy,sharp") == """
      c RECORD bob
      c FIRST DELETED BY cull
      c SECOND ORIGINAL
      c RECORD rust
      c FIRST DELETED BY cull
      c SECOND ORIGINAL
      c RECORD sword
      c FIRST FIELD damage 12 FROM heavy
      c SECOND FIELD damage 9 FROM sharp
      c OK revision=4 records=3
      """
    expect send("ann", "c COMPARE * cull,arms,sharp,heavy") == "c OK revision=4 records=0"
    expect send("ann", "c COMPARE * legs") == "c ERR unknown there's no mod named legs"
    expect send("ann", "o ORDER") == "o OK revision=4 order=arms,sharp,heavy,cull"
  })
}

test "comparisons that run during an upload see all of the old mod or all of the new" {
  with_server(() => {
    upload_conflicts(30)
    lines = List.filled_by(30, i => "SET r{i.zero_pad(3)} text {"one".repeat(135)}")
    (replies, uploaded) = simulate(
      only: [],
      () => tasks.all(
        () => tasks.map_index(2, i => send("client-{i}", "c COMPARE * two,one")),
        () => send("ann", "u UPLOAD two\n{lines.join("\n")}\nEND"),
      ),
    )
    expect uploaded == "u OK revision=3"
    for reply in replies {
      expect reply == "c OK revision=3 records=0" or reply.ends_with("c OK revision=2 records=30")
    }

    expect send("ann", "o ORDER") == "o OK revision=3 order=one,two"
  })
}
