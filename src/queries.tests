// Checks the three queries' exact replies against a model, after any series of writes. The model
// works on the words of the uploads, and calls none of the server's code.
import random
import runtime
import ./mods { Mod }

// With so few of each, mods often collide. A field and a list share each key's name.
const mod_names: List<Text> = ["m", "m.1", "m2", "Z"]
const record_names: List<Text> = ["r", "r.1", "s"]
const key_names: List<Text> = ["x", "y"]
const values: List<Text> = ["1", "@r", "@s"]

// ## The model

data Line { mod: Text, verb: Text, record: Text, key: Text = "", value: Text = "" }

fn Line.words(self) -> Text { "{@verb} {@key} {@value}".trim_end() }

fn Line.competes_with(self, other: Line) -> Bool {
  if @verb == "SET" or other.verb == "SET" { return @verb == other.verb and @key == other.key }
  @key == other.key and @value == other.value
}

// A record after loading: the line that last added or deleted it, and those that still apply.
data Loaded { whole: Line? = none, parts: List<Line> = [] }

fn Loaded.verb(self) -> Text { @whole?.verb else "" }

fn lines_about(record: Str, pack: [Line], order: [Text]) -> List<Line> {
  order.flat_map(mod => pack.filter(line => line.mod == mod and line.record == record))
}

fn load(record: Str, pack: [Line], order: [Text]) -> Loaded {
  var loaded = Loaded {}
  for line in lines_about(record, pack, order) {
    if line.key == "" {
      loaded = Loaded { whole: line }
    } else if loaded.verb() != "DELETE" {
      loaded.parts.retain(earlier => not earlier.competes_with(line))
      loaded.parts.push(line)
    }
  }

  loaded
}

fn Loaded.status(self) -> Text {
  whole = @whole else return "ORIGINAL"
  if whole.verb == "ADD" { "ADDED BY {whole.mod}" } else { "DELETED BY {whole.mod}" }
}

fn Line.as_final(self) -> Text {
  match @verb {
    "SET" => "FIELD {@key} {@value} FROM {@mod}"
    "APPEND" => "ITEM {@key} {@value} FROM {@mod}"
    else => "REMOVED {@key} {@value} BY {@mod}"
  }
}

fn Loaded.verdict(self, line: Line) -> Text {
  change = "{line.mod} {line.words()}"
  rival = @parts.first_where(part => part.competes_with(line))
  is_kept = line.verb == @verb()
    or rival?.words() == line.words()
    or (line.verb == "REMOVE" and rival is none)
  if is_kept { return "KEPT {change}" }

  winner = if rival is some(part) { copy part } else { @whole else panic("something undid it") }
  cause = if winner.verb == "DELETE" {
    "DELETED"
  } else if winner.verb == "ADD" and line.verb != "DELETE" {
    "REPLACED"
  } else {
    "OVERRIDDEN"
  }

  "LOST {change} {cause} BY {winner.mod}"
}

// Returns the mod to name if the record is missing.
fn missing_from(record: Str, pack: [Line], order: [Text]) -> Text? {
  whole = pack.filter(line => line.record == record and line.key == "")
  if whole.any(line => order.has(line.mod)) { return none }
  whole.filter(line => line.verb == "ADD").map(line => line.mod).sorted().first()
}

fn model_explain(record: Str, pack: [Line], order: [Text]) -> List<Text> {
  loaded = load(record, pack, order)
  var orphaned = List<Text>(), dangling = List<Text>()
  for part in loaded.parts {
    if part.verb == "REMOVE" { continue }
    if missing_from(record, pack, order) is some(mod) {
      orphaned.push("ORPHANED {part.as_final()} UNLOADED {mod}")
    }

    target = part.value.strip_prefix("@") else continue
    if load(target, pack, order).whole is some(whole) and whole.verb == "DELETE" {
      dangling.push("DANGLING {part.as_final()} DELETED BY {whole.mod}")
    }

    if missing_from(target, pack, order) is some(mod) {
      dangling.push("DANGLING {part.as_final()} UNLOADED {mod}")
    }
  }

  var lines: List<Text> = ["RECORD {record}", loaded.status()]
  lines += loaded.parts.map(part => part.as_final()).sorted()
  lines += lines_about(record, pack, order).map(line => loaded.verdict(line))
  lines + orphaned.sorted() + dangling.sorted()
}

fn model_scan(record: Str, pack: [Line], order: [Text]) -> List<Text> {
  model_explain(record, pack, order)
    .filter(line => line.cut(' ').0 is "LOST" | "ORPHANED" | "DANGLING")
}

// Returns what one side has that the other doesn't.
fn Loaded.beyond(self, other: Loaded, side: Str) -> List<Text> {
  parts = @parts.filter(part => {
    rival = other.parts.first_where(theirs => theirs.competes_with(part))
    is_absent_anyway = part.verb == "REMOVE" and rival is none and other.verb() != ""
    rival?.words() != part.words() and not is_absent_anyway
  })

  var lines = parts.map(part => "{side} {part.as_final()}").sorted()
  if @verb() != other.verb() { lines.insert(0, "{side} {@status()}") }
  lines
}

fn model_compare(
  record: Str,
  pack: [Line],
  first_order: [Text],
  second_order: [Text],
) -> List<Text> {
  (first, second) = (load(record, pack, first_order), load(record, pack, second_order))
  first.beyond(second, "FIRST") + second.beyond(first, "SECOND")
}

fn model_sweep(revision: Int, findings_for: fn(Str) -> List<Text>) -> Text {
  var lines = List<Text>(), count = 0
  for record in record_names {
    found = findings_for(record)
    if found.is_empty() { continue }
    lines.push("RECORD {record}")
    lines += found
    count += 1
  }

  tagged(lines, "OK revision={revision} records={count}")
}

fn tagged(lines: [Text], last: Str) -> Text {
  lines.map(line => "t {line}\n").join("") + "t {last}\n"
}

// ## Random packs

fn pick(edit rng: random.Rng, choices: [Text]) -> Text { choices[rng.below(choices.size)] }

fn random_lines(edit rng: random.Rng, mod: Str) -> List<Line> {
  var lines = List<Line>()
  for record in record_names {
    verb = pick(edit rng, ["ADD", "DELETE", "", "", ""])
    if verb != "" { lines.push(Line { mod, verb, record }) }
    if verb == "DELETE" { continue }

    for _ in 0..rng.below(4) {
      line = Line {
        mod,
        verb: pick(edit rng, ["SET", "APPEND", "REMOVE"]),
        record,
        key: pick(edit rng, key_names),
        value: pick(edit rng, values),
      }

      if not lines.any(other => other.record == record and other.competes_with(line)) {
        lines.push(line)
      }
    }
  }

  lines
}

fn random_order(edit rng: random.Rng, mods: [Text]) -> List<Text> {
  var order = copy mods
  rng.shuffle(edit order)
  while rng.below(5) < 2 { _ = order.pop() }
  order
}

// ## The comparison

fn proposed(order: [Text]) -> Choice { :proposed(order.map(mod => Name(mod))) }

fn run_to_end(take sweep: Sweep, max_bytes: Size) -> Text {
  var text = "", progress = Progress {}
  loop {
    batch = sweep.batch_after(progress, max_bytes)
    text += batch.reply.text
    sweep.remember(batch.learned)
    progress = batch.next else return text
  }
}

test "every reply matches the model, as mods are uploaded, replaced and dropped" (seed: u64) {
  var rng = random.new(seed), state = State(), pack = List<Line>(), uploaded = List<Text>()

  // With these mods, which are never loaded, a scan remembers statuses.
  unloaded = rng.below(2) * 5
  for i in 0..unloaded {
    mod = "{pick(edit rng, ["Unloaded", "unloaded"])}{i}"
    lines = ["r", "s"].map(record => {
      Line { mod, verb: pick(edit rng, ["ADD", "DELETE", "DELETE"]), record }
    })

    state.upload_lines(mod, lines.map(line => "{line.verb} {line.record}"))
    pack += lines
  }

  state.reorder(proposed([]), none)
  for revision in unloaded + 2..unloaded + 10 {
    name = pick(edit rng, mod_names)
    pack.retain(line => line.mod != name)
    if uploaded.has(name) and rng.below(4) == 0 {
      uploaded.retain(mod => mod != name)
      state.drop(Name(name))
    } else {
      lines = random_lines(edit rng, name)
      var mod = Mod()
      for line in lines {
        mod.add_line("{line.verb} {line.record} {line.key} {line.value}")
      }

      state.upload(Name(name), mod)
      uploaded.push_unique(name)
      pack += lines
    }

    snapshot = Frozen.of(copy state)
    order = random_order(edit rng, uploaded)
    for record in record_names {
      expect explain(state, "t", Name(record), proposed(order)).text
        == tagged(model_explain(record, pack, order), "OK revision={revision}")
    }

    scanned = model_sweep(revision, record => model_scan(record, pack, order))
    compared = model_sweep(revision, record => model_compare(record, pack, uploaded, order))

    // These packs are small, so a batch has to be too if it's to end after each record, or a few.
    for max_bytes in [1, Size(rng.below(200)), batch_bytes] {
      expect run_to_end(scan(snapshot, "t", proposed(order)), max_bytes) == scanned
      expect run_to_end(compare(snapshot, "t", :saved, proposed(order)), max_bytes) == compared
    }
  }
}

test "a batch ends at the record that fills it, even if it has nothing to report" {
  var mod = Mod(), state = State()
  for i in 0..5 {
    mod.add_line("SET r{i} text {"x".repeat(batch_bytes / 2 - 12)}")
  }

  state.upload("a", mod)

  sweep = scan(Frozen.of(state), "t", :saved)
  first = sweep.batch_after(Progress {})
  expect first.reply.text == "" and first.next == Progress { last_record: "r1" }

  last = sweep.batch_after(Progress { last_record: "r3" })
  expect last.reply.text == "t OK revision=1 records=0\n" and last.next is none
}

// ## Work

fn State.upload_lines(edit self, name: Str, lines: [Text]) {
  var mod = Mod()
  for line in lines { mod.add_line(line) }
  @upload(Name(name), mod)
}

// Counts calls and passes of loops, which unlike time are the same on every run.
fn steps_for(work: fn()) -> Int {
  before = runtime.read(:test_steps) else panic("a test counts its steps")
  work()
  (runtime.read(:test_steps) else panic("a test counts its steps")) - before
}

test "references to a record take no longer to scan because many mods add it" {
  var state = State()
  state.upload_lines("shops", List.filled_by(2_000, i => "SET shop{i} currency @gold"))
  alone = steps_for(() => _ = run_to_end(scan(Frozen.of(copy state), "t", :saved), batch_bytes))

  for i in 0..200 { state.upload_lines("coins{i}", ["ADD gold"]) }
  crowded = steps_for(() => _ = run_to_end(scan(Frozen.of(copy state), "t", :saved), batch_bytes))
  expect crowded <= 2 * alone
}

test "references to a missing record take no longer to scan because many mods add or delete it" {
  var state = State()
  state.upload_lines("shops", List.filled_by(2_000, i => "SET shop{i} currency @gold"))
  state.upload_lines("mint", ["ADD gold"])
  shops = proposed(["shops"])
  alone = steps_for(() => _ = run_to_end(scan(Frozen.of(copy state), "t", shops), batch_bytes))

  // These come before `mint`, so their DELETEs are read on the way to its ADD.
  line = each("ADD gold", "DELETE gold")
  for i in 0..200 { state.upload_lines("coins{i}", [line]) }
  crowded = steps_for(() => _ = run_to_end(scan(Frozen.of(copy state), "t", shops), batch_bytes))
  expect crowded <= 2 * alone
}

// A pack in which each of `mods` changes all of the records that one more mod refers to.
data Crowd {
  mods: Int where 1 <= it <= 150,
  targets: Int where 1 <= it <= 6,
  references_per_record: Int where 1 <= it <= 4,
  seed: u64,
}

test "a sweep's work is in proportion to the pack's lines, however they're spread" (crowd: Crowd) {
  var rng = random.new(crowd.seed), state = State(), mods: List<Text> = ["user"]
  references = List.filled_by(300, i => {
    record = "r{i / crowd.references_per_record}"
    "{pick(edit rng, ["SET", "APPEND"])} {record} f{i} @t{rng.below(crowd.targets)}"
  })

  state.upload_lines("user", references)

  for i in 0..crowd.mods {
    lines = List.filled_by(crowd.targets, t => pick(edit rng, [
      "ADD t{t}",
      "DELETE t{t}",
      "SET t{t} x @t0",
      "APPEND t{t} x {i}",
    ]))
    state.upload_lines("m{i}", lines)
    mods.push("m{i}")
  }

  // A line usually takes about 2,000 steps.
  max_steps = 6_000 * (references.size + crowd.mods * crowd.targets)
  snapshot = Frozen.of(state)
  order = proposed(random_order(edit rng, mods)[..rng.below(mods.size)])
  for sweep in [
    scan(snapshot, "t", order),
    scan(snapshot, "t", :saved),
    compare(snapshot, "t", :saved, order),
  ] {
    for max_bytes in [1, batch_bytes] {
      expect steps_for(() => _ = run_to_end(sweep, max_bytes)) <= max_steps
    }
  }
}
