// Saving rules, and what TRIAGE, PAIRS and SORT make of them.
import tasks
import server/scenarios { power_loss, start }
import ./packs { expected_scan, upload_conflicts }
import ./server { lines_of, send, set_up, upload, with_server }

with scenarios

const sharp = """
  UPLOAD sharp
  SET sword damage 9
  SET sword weight 3
  SET sword name Iron
  APPEND sword effects @bleed
  SET axe damage 7
  END
  """

const heavy = """
  UPLOAD heavy
  SET sword damage 12
  SET sword weight 8
  SET sword name Iron
  SET axe damage 10
  DELETE bleed
  END
  """

const patch = "UPLOAD patch\nSET axe damage 8\nSET bleed kind sharp\nEND"
const music = "UPLOAD Music\nSET inn song reel\nEND"

// ## Saving rules

test "a PREFER or an UNPREFER gets the first refusal that applies, and saves nothing" {
  with_server(() => {
    set_up([sharp, heavy, patch, "PREFER heavy sharp", "PREFER patch heavy", music], revision: 6)
    expect send("ann", "p PREFER sharp Music,patch")
      == "p ERR cycle the saved rules put patch OVER heavy OVER sharp"
    for command in ["PREFER", "UNPREFER"] {
      for arguments in ["sharp sharp", "ghost heavy,heavy", "sharp *", "sharp -", "sharp"] {
        expect send("ann", "p {command} {arguments}").starts_with("p ERR bad ")
      }

      for arguments in ["sharp patch,ghost", "ghost sharp"] {
        expect send("ann", "p {command} {arguments}") == "p ERR unknown there's no mod named ghost"
      }
    }

    expect send("ann", "p UNPREFER patch heavy,sharp")
      == "p ERR unknown there's no rule patch OVER sharp"
    expect send("ann", "r RULES") == """
      r RULE heavy OVER sharp
      r RULE patch OVER heavy
      r OK revision=6 rules=2
      """
  })
}

test "a rule is kept once, and survives its mod's replacement and a power failure" {
  with_server(() => {
    set_up([sharp, heavy, patch, "PREFER heavy sharp", "PREFER patch heavy", music], revision: 6)
    set_up(["REORDER patch,heavy,Music,sharp", heavy], revision: 8)
    set_up(["PREFER Music sharp,patch", "PREFER Music sharp", "UNPREFER Music patch"], revision: 11)

    power_loss()
    start([])
    expect send("bob", "r RULES") == """
      r RULE Music OVER sharp
      r RULE heavy OVER sharp
      r RULE patch OVER heavy
      r OK revision=11 rules=3
      """
  })
}

test "dropping a mod removes its rules, which cuts the chains through it" {
  with_server(() => {
    set_up([sharp, heavy, patch, "PREFER heavy sharp", "PREFER patch heavy", music], revision: 6)
    set_up(["PREFER Music sharp", "REORDER patch,heavy,Music,sharp", heavy], revision: 9)

    set_up(["DROP heavy", heavy], revision: 11)
    expect send("ann", "r RULES") == "r RULE Music OVER sharp\nr OK revision=11 rules=1"
    expect send("ann", "p PREFER sharp patch") == "p OK revision=12"
  })
}

test "a rule that a chain implies is still saved, and outlasts the chain" {
  with_server(() => {
    set_up([sharp, heavy, patch, "PREFER heavy sharp", "PREFER patch heavy"], revision: 5)
    expect send("ann", "p PREFER patch sharp\nd DROP heavy") == "p OK revision=6\nd OK revision=7"
    expect send("ann", "r RULES") == "r RULE patch OVER sharp\nr OK revision=7 rules=1"
  })
}

test "when three organizers save the rules of a cycle at once, just one is refused" {
  with_server(() => {
    for mod in ["a", "b", "c"] { _ = upload("ann", mod, []) }
    replies = simulate(
      only: [],
      () => tasks.map(["a b", "b c", "c a"], rule => send(rule[..1], "p PREFER {rule}")),
    ).sorted()
    expect replies[0].starts_with("p ERR cycle ")
    expect replies[1..].join("\n") == "p OK revision=4\np OK revision=5"
    expect send("ann", "r RULES").ends_with("r OK revision=5 rules=2")
  })
}

test "a rule that's saved while its mod is dropped isn't kept" {
  dropped = each("a", "b")
  with_server(() => {
    for mod in ["a", "b"] { _ = upload("ann", mod, []) }
    (preferred, _) = simulate(
      only: [],
      () => tasks.all(() => send("ann", "p PREFER a b"), () => send("bob", "d DROP {dropped}")),
    )
    revision = if preferred == "p ERR unknown there's no mod named {dropped}" { 3 } else { 4 }
    expect send("ann", "r RULES") == "r OK revision={revision} rules=0"
  })
}

// ## What's left to settle

test "TRIAGE leaves out the changes that rules accept, and SCAN doesn't" {
  with_server(() => {
    set_up([sharp, heavy, patch], revision: 3)
    findings = send("ann", "t SCAN").trim_suffix("t OK revision=3 records=3")
    expect send("ann", "t TRIAGE") == "{findings}t OK revision=3 records=3 accepted=0"

    _ = send("ann", "p PREFER heavy sharp\np PREFER patch heavy")
    expect send("ann", "t SCAN") == "{findings}t OK revision=5 records=3"
    expect send("ann", "t TRIAGE") == """
      t RECORD bleed
      t LOST patch SET kind sharp DELETED BY heavy
      t RECORD sword
      t DANGLING ITEM effects @bleed FROM sharp DELETED BY heavy
      t OK revision=5 records=2 accepted=4
      """
  })
}

test "TRIAGE with a mod considers only the lines that name it as a mod" {
  with_server(() => {
    set_up([sharp, heavy, patch, "PREFER heavy sharp", "PREFER patch heavy"], revision: 5)
    expect send("ann", "t TRIAGE * sharp") == """
      t RECORD sword
      t DANGLING ITEM effects @bleed FROM sharp DELETED BY heavy
      t OK revision=5 records=1 accepted=3
      """
    expect send("ann", "t TRIAGE * ghost") == "t ERR unknown there's no mod named ghost"
  })
}

test "PAIRS sums up the lost changes in each direction, and says what the rules make of them" {
  with_server(() => {
    set_up([sharp, heavy, patch], revision: 3)
    expect send("ann", "p PAIRS -") == "p OK revision=3 pairs=0"
    expect send("ann", "p PAIRS ghost") == "p ERR unknown there's no mod named ghost"
    expect send("ann", "p PAIRS") == """
      p PAIR heavy OVER sharp changes=2 records=1 OPEN
      p PAIR heavy OVER patch changes=1 records=1 OPEN
      p PAIR patch OVER heavy changes=1 records=1 OPEN
      p PAIR patch OVER sharp changes=1 records=1 OPEN
      p OK revision=3 pairs=4
      """

    _ = send("ann", "p PREFER heavy sharp\np PREFER patch heavy")
    expect send("ann", "p PAIRS") == """
      p PAIR heavy OVER sharp changes=2 records=1 ACCEPTED
      p PAIR heavy OVER patch changes=1 records=1 AGAINST
      p PAIR patch OVER heavy changes=1 records=1 ACCEPTED
      p PAIR patch OVER sharp changes=1 records=1 ACCEPTED
      p OK revision=5 pairs=4
      """
  })
}

test "TRIAGE and PAIRS take turns, can be canceled, and keep the rules that they began with" {
  with_server(() => {
    upload_conflicts(200)
    replies = send(
      "ann",
      "a TRIAGE\nb PAIRS\nc {each("TRIAGE", "PAIRS")}\np PREFER two one\nx CANCEL c\nd TRIAGE\ne PAIRS",
    )
    before_rule = replies[..replies.find_bytes("p OK") else panic("the rule was saved")]
    expect before_rule.contains("a RECORD") and not before_rule.contains(" OK ")

    expect lines_of("a", replies).join("\n") == "{expected_scan("a", 200).join("\n")} accepted=0"
    pair = "PAIR two OVER one changes=200 records=200"
    expect lines_of("b", replies) == ["b {pair} OPEN", "b OK revision=2 pairs=1"]
    expect lines_of("c", replies).last() == "c ERR canceled the findings are incomplete"
    expect lines_of("d", replies) == ["d OK revision=3 records=0 accepted=200"]
    expect lines_of("e", replies) == ["e {pair} ACCEPTED", "e OK revision=3 pairs=1"]
  })
}

test "a change is no longer accepted once its chain is cut" {
  with_server(() => {
    set_up([sharp, heavy, patch, "PREFER heavy sharp", "PREFER patch heavy", music], revision: 6)
    set_up(["PREFER Music sharp,patch", "UNPREFER Music patch", "DROP heavy", heavy], revision: 10)
    expect send("ann", "t TRIAGE sharp,patch") == """
      t RECORD axe
      t LOST sharp SET damage 7 OVERRIDDEN BY patch
      t OK revision=10 records=1 accepted=0
      """
  })
}

test "a replaced change may be accepted, but an orphaned value never is" {
  with_server(() => {
    town = "UPLOAD town\nADD inn\nEND"
    set_up([sharp, music, town, "PREFER Music sharp", "PREFER town Music"], revision: 5)
    expect send("ann", "t TRIAGE Music,town") == "t OK revision=5 records=0 accepted=1"
    expect send("ann", "t TRIAGE Music town") == """
      t RECORD inn
      t ORPHANED FIELD song reel FROM Music UNLOADED town
      t OK revision=5 records=1 accepted=0
      """
  })
}

// ## Sorting

test "SORT proposes an order that keeps the rules, and saves nothing" {
  with_server(() => {
    set_up([sharp, heavy, patch, "PREFER heavy sharp", "PREFER patch heavy", music], revision: 6)
    expect send("ann", "s SORT") == "s OK revision=6 order=sharp,heavy,patch,Music"
    expect send("ann", "s SORT -") == "s OK revision=6 order=-"
    expect send("ann", "s SORT ghost") == "s ERR unknown there's no mod named ghost"
    expect send("ann", "r REORDER patch,heavy,Music,sharp") == "r OK revision=7"
    expect send("ann", "s SORT") == """
      s MOVED heavy AFTER sharp
      s MOVED patch AFTER heavy
      s OK revision=7 order=Music,sharp,heavy,patch
      """
    expect send("ann", "o ORDER") == "o OK revision=7 order=patch,heavy,Music,sharp"
  })
}

test "a chain holds through a mod that isn't loaded" {
  with_server(() => {
    set_up([sharp, heavy, patch, "PREFER heavy sharp", "PREFER patch heavy", music], revision: 6)
    expect send("ann", "r REORDER patch,heavy,Music,sharp") == "r OK revision=7"
    expect send("ann", "t TRIAGE sharp,patch") == "t OK revision=7 records=0 accepted=1"
    expect send("ann", "s SORT patch,sharp,Music")
      == "s MOVED patch AFTER sharp\ns OK revision=7 order=sharp,patch,Music"
    expect send("ann", "p PAIRS patch,sharp")
      == "p PAIR sharp OVER patch changes=1 records=1 AGAINST\np OK revision=7 pairs=1"
  })
}
