// Checks the queries' exact replies against the model, after any series of writes.
import random
import runtime
import ./fixtures { mod_of }
import ./model { Line, mod_names, pick, random_lines, random_order, record_names }
import ./mods { Mod }
import ./refusal { Refusal }
import ./rules
import ./tally { Listing, Tally }

// ## The comparison

fn proposed(order: [Text]) -> Choice { :proposed(order.map(mod => Name(mod))) }

fn run_to_end(take sweep: Sweep, max_bytes: Size) -> Text {
  var text = ""
  while not sweep.is_done() {
    report = sweep.next_report(max_bytes)
    text += report.reply.text
    sweep.move_past(report)
  }

  text
}

fn list_pairs(take tally: Tally, max_bytes: Size) -> Text {
  while not tally.is_done() { tally.add(tally.find_next(max_bytes)) }

  var listing = Listing("t", tally), text = ""
  loop {
    text += listing.next_lines(2).text
    if not listing.has_more() { return text }
  }
}

test "every reply matches the model, as mods are uploaded, replaced and dropped" (seed: u64) {
  var rng = random.new(seed), state = State(), pack = List<Line>(), uploaded = List<Text>()

  // With these mods, which are never loaded, a scan remembers which records are absent.
  unloaded = rng.below(2) * 5
  for i in 0..unloaded {
    mod = "{pick(edit rng, ["Unloaded", "unloaded"])}{i}"
    lines = ["r", "s"].map(record => {
      Line { mod, verb: pick(edit rng, ["ADD", "DELETE", "DELETE"]), record }
    })

    state.upload(Name(mod), mod_of(lines.map(line => line.as_uploaded())))
    pack += lines
  }

  state.reorder(proposed([]), none)
  var saved = List<model.Rule>(), revision = unloaded + 1
  for _ in 0..8 {
    revision += 1
    name = pick(edit rng, mod_names)
    pack.retain(line => line.mod != name)
    if uploaded.has(name) and rng.below(4) == 0 {
      uploaded.retain(mod => mod != name)
      saved.retain(rule => rule.winner != name and rule.loser != name)
      state.drop(Name(name))
    } else {
      lines = random_lines(edit rng, name)
      state.upload(Name(name), mod_of(lines.map(line => line.as_uploaded())))
      uploaded.push_unique(name)
      pack += lines
    }

    if uploaded.size >= 2 and rng.below(3) > 0 {
      rule = model.random_rule(edit rng, saved, uploaded)
      state.prefer(rules.parse(rule.winner, rule.loser))
      saved.push_unique(rule)
      revision += 1
    }

    snapshot = Frozen.of(copy state)
    order = random_order(edit rng, uploaded)
    for record in record_names {
      expect explain(state, "t", Name(record), proposed(order)).text
        == model.explain(pack, revision, record, order)
    }

    scanned = model.scan(pack, revision, order)
    compared = model.compare(pack, revision, uploaded, order)
    in_pack = state.mods.all().keys()
    mod: Name? = in_pack.get(rng.below(2 * in_pack.size + 1)).map(mod => copy mod)
    triaged = model.triage(pack, saved, revision, order, mod)
    paired = model.pairs(pack, saved, revision, order)

    // These packs are small, so a batch has to be too if it's to end after each record, or a few.
    for max_bytes in [1, Size(rng.below(200)), batch_bytes] {
      expect run_to_end(scan(snapshot, "t", proposed(order)), max_bytes) == scanned
      expect run_to_end(compare(snapshot, "t", :saved, proposed(order)), max_bytes) == compared
      expect run_to_end(triage(snapshot, "t", proposed(order), mod), max_bytes) == triaged
      expect list_pairs(Tally(snapshot, proposed(order)), max_bytes) == paired
    }
  }
}

test "the rules and SORT match the model, as rules and mods come and go" (seed: u64) {
  var rng = random.new(seed), state = State(), saved = List<model.Rule>()
  var mods = mod_names + ["a", "b", "c", "d"]
  for mod in mods { state.upload(Name(mod), Mod()) }

  var revision = mods.size
  for _ in 0..25 {
    rng.shuffle(edit mods)
    (winner, losers) = (mods[0], mods[1..2 + rng.below(3)])
    preference = rules.parse(winner, losers.join(","))
    named = losers.map(loser => model.Rule { winner, loser })
    match rng.below(10) {
      0 => {
        state.drop(Name(winner))
        state.upload(Name(winner), Mod())
        saved.retain(rule => rule.winner != winner and rule.loser != winner)
        revision += 2
      }
      1..=3 if named.all(rule => saved.has(rule)) => {
        state.unprefer(preference)
        saved.retain(rule => not named.has(rule))
        revision += 1
      }
      1..=3 => expect state.unprefer(preference) fails Refusal { code: :unknown, .. }
      _ if losers.any(loser => model.outranks(saved, loser, winner)) => {
        expect state.prefer(preference) fails Refusal { code: :cycle, .. }
      }
      else => {
        state.prefer(preference)
        for rule in named { saved.push_unique(rule) }
        revision += 1
      }
    }

    order = random_order(edit rng, mods)
    expect reply.rules("t", state).text == model.list_rules(saved, revision)
    expect sort(state, "t", proposed(order)).text == model.sort(saved, revision, order)
  }
}

test "a batch ends at the record that fills it, even if it has nothing to report" {
  var state = State()
  half_a_batch = "x".repeat(batch_bytes / 2 - 12)
  state.upload("a", mod_of(List.filled_by(5, i => "SET r{i} text {half_a_batch}")))

  var sweep = scan(Frozen.of(state), "t", :saved)
  first = sweep.next_report()
  expect first.reply.text == "" and first.next == Progress { place: :after("r1") }

  sweep.progress.place = :after("r3")
  last = sweep.next_report()
  expect last.reply.text == "t OK revision=1 records=0\n" and last.next.place is :end
}

// ## Work

// Counts calls and passes of loops, which unlike time are the same on every run.
fn steps_for(work: fn()) -> Int {
  before = runtime.read(:test_steps) else panic("a test counts its steps")
  work()
  (runtime.read(:test_steps) else panic("a test counts its steps")) - before
}

test "references to a record take no longer to scan because many mods add it" {
  var state = State()
  state.upload("shops", mod_of(List.filled_by(2_000, i => "SET shop{i} currency @gold")))
  alone = steps_for(() => _ = run_to_end(scan(Frozen.of(copy state), "t", :saved), batch_bytes))

  for i in 0..200 { state.upload(Name("coins{i}"), mod_of(["ADD gold"])) }
  crowded = steps_for(() => _ = run_to_end(scan(Frozen.of(copy state), "t", :saved), batch_bytes))
  expect crowded <= 2 * alone
}

test "references to a missing record take no longer to scan because many mods add or delete it" {
  var state = State()
  state.upload("shops", mod_of(List.filled_by(2_000, i => "SET shop{i} currency @gold")))
  state.upload("mint", mod_of(["ADD gold"]))
  shops = proposed(["shops"])
  alone = steps_for(() => _ = run_to_end(scan(Frozen.of(copy state), "t", shops), batch_bytes))

  // These come before `mint`, so their DELETEs are read on the way to its ADD.
  line = each("ADD gold", "DELETE gold")
  for i in 0..200 { state.upload(Name("coins{i}"), mod_of([line])) }
  crowded = steps_for(() => _ = run_to_end(scan(Frozen.of(copy state), "t", shops), batch_bytes))
  expect crowded <= 2 * alone
}

// A pack in which each of `mods` changes all of the records that one more mod refers to.
data Crowd {
  mods: Int where 1 <= it <= 150,
  targets: Int where 1 <= it <= 6,
  references_per_record: Int where 1 <= it <= 4,
  seed: u64,
}

test "a sweep's work is in proportion to the pack's lines, however they're spread" (crowd: Crowd) {
  var rng = random.new(crowd.seed), state = State(), mods: List<Text> = ["user"]
  references = List.filled_by(300, i => {
    record = "r{i / crowd.references_per_record}"
    "{pick(edit rng, ["SET", "APPEND"])} {record} f{i} @t{rng.below(crowd.targets)}"
  })

  state.upload("user", mod_of(references))

  for i in 0..crowd.mods {
    lines = List.filled_by(crowd.targets, t => pick(edit rng, [
      "ADD t{t}",
      "DELETE t{t}",
      "SET t{t} x @t0",
      "APPEND t{t} x {i}",
    ]))
    state.upload(Name("m{i}"), mod_of(lines))
    mods.push("m{i}")
  }

  // A line usually takes about 2,000 steps.
  max_steps = 6_000 * (references.size + crowd.mods * crowd.targets)
  snapshot = Frozen.of(state)
  rng.shuffle(edit mods)
  order = proposed(mods[..rng.below(mods.size)])
  for sweep in [
    scan(snapshot, "t", order),
    scan(snapshot, "t", :saved),
    compare(snapshot, "t", :saved, order),
  ] {
    for max_bytes in [1, batch_bytes] {
      expect steps_for(() => _ = run_to_end(sweep, max_bytes)) <= max_steps
    }
  }
}
