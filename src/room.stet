// Decides whether a write fits in memory. Each kind of write has its rule here, in a function that
// waits until the memory to save it is free, and then refuses it or calls `save` with a permit.
//
// The rules have one aim, which is that a full pack can always be emptied. So whatever makes the
// pack grow has to leave room to drop any mod.
import server/config
import ./memory
import ./mods { Mod }
import ./names { Name }
import ./refusal { Refusal }
import ./rules { ModPair }
import ./snapshots
import ./state { database, ModSummary, State }

// ## Each kind of write

// An upload of up to this many bytes may refill a pack, and never waits behind larger ones.
pub const small_upload = 64 << 10

// Call this for each line of a large upload. `bytes` is the size of its lines so far.
pub fn check_arriving(name: Name, mod: Mod, bytes: Size) {
  if not memory.has_spare(to_receive(to_add(name, mod, bytes))) { fail no_room_for("this mod") }
}

// A mod has to fit while it's saved, and leave the full reserve after that. A small one may make do
// with the least reserve, if it only refills the pack.
pub fn for_upload<E>(name: Name, mod: Mod, bytes: Size, save: fn(Permit) -> Int fails E) -> Int {
  adding = to_add(name, mod, bytes)
  saving = to_replace(adding, to_remove_saved(database.state(), name))
  removing = to_remove(name, mod.patches.size, mod.name_bytes())

  memory.when_free(saving, () => {
    (kept, dropping) = (kept_of_mod(adding), to_drop_any(database.state(), removing))
    can_grow = fits(kept + full_reserve(dropping))
    can_refill = bytes <= small_upload and fits(kept + least_reserve(dropping))
    if not fits(saving) or not (can_grow or can_refill) { fail no_room_for("this mod") }

    if database.state().mods.has(name) { mark_size_before_shrinking() }
    save(Permit { bytes: saving, growth: if can_grow { :any } else { :refill(HighWater.size()) } })
  })
}

// A drop uses the reserve, so it needs no room of its own.
pub fn for_drop<E>(mod: Name, save: fn(Permit) -> Int fails E) -> Int {
  saving = to_drop(database.state(), mod)
  memory.when_free(saving, () => {
    mark_size_before_shrinking()
    save(Permit { bytes: saving })
  })
}

// A REORDER changes a list of names and no rows, so it never waits, and is never refused.
pub fn for_reorder<E>(save: fn(Permit) -> Int fails E) -> Int { save(Permit { bytes: 0 }) }

// New rules have to leave the full reserve, which they add to, since dropping their winner removes
// them. Rules that are saved already take no room, but only the write finds out which those are.
pub fn for_prefer<E>(count: Size, save: fn(Permit) -> Int fails E) -> Int {
  saving = to_change_rules(count)
  memory.when_free(saving, () => {
    can_grow = fits(saving + full_reserve(to_drop_any(database.state()) + saving))
    save(Permit { bytes: saving, growth: if can_grow { :any } else { :no_new_rules } })
  })
}

// An UNPREFER removes some of what a drop would, so the reserve covers it too.
pub fn for_unprefer<E>(count: Size, save: fn(Permit) -> Int fails E) -> Int {
  saving = to_change_rules(count)
  memory.when_free(saving, () => save(Permit { bytes: saving }))
}

// An ACCEPT's rules are all new. They have to fit while they're saved, and leave the full reserve
// after that.
pub fn for_accept<E>(added: [ModPair], save: fn(Permit) -> Int fails E) -> Int {
  saving = to_add_rules(added)
  memory.when_free(saving, () => {
    // Any one mod gains at most a rule with each of the others.
    pack = database.state()
    dropping = to_drop_any(pack) + to_change_rules(min(added.size, pack.mods.size()))
    can_grow = fits(saving) and fits(kept_of_rules(saving) + full_reserve(dropping))
    if not added.is_empty() and not can_grow { fail no_room_for("these rules") }

    save(Permit { bytes: saving })
  })
}

fn no_room_for(what: Str) -> Refusal {
  Refusal { code: :unsaved, message: "the server doesn't have the memory for {what}" }
}

// ## Permits

// Lets a write be saved, which takes `bytes`. What it adds to the pack only shows once it's been
// applied to a draft, so that's checked then.
pub type Permit { pub readonly bytes: Size, growth: Growth = :any }

type Growth = any | refill(up_to: Size) | no_new_rules

// The write's own refusals come first.
pub fn Permit.apply(
  self,
  edit draft: State,
  write: pure fn(edit State) fails Refusal uses nothing,
) {
  rules_before = draft.saved_rules.size()
  write(edit draft)
  match @growth {
    :any => {}
    :refill(up_to) => if draft.size() > up_to { fail no_room_for("this mod") }
    :no_new_rules => if draft.saved_rules.size() > rules_before { fail no_room_for("these rules") }
  }
}

// This rule is for any write that changes rows. Ask once the writes ahead of it have been saved.
//
// There's always room for the rows that one write replaces. But those that pile up for queries with
// older snapshots leave gaps that are never given back, so they count as growth of the pack.
pub fn Permit.refusal_for_queries(self) -> Refusal? {
  changes_rows = @bytes > 0
  if not changes_rows or not snapshots.is_any_outdated() { return none }
  if fits(@bytes + full_reserve(to_drop_any(database.state()))) { return none }

  Refusal { code: :unsaved, message: "running calls hold the memory that this needs" }
}

// ## The reserve
// This is what a write leaves free. `dropping` is what it takes to drop any mod afterward.

// Whether that much more fits beside what the pack keeps.
fn fits(bytes: Int) -> Bool { config.has_memory_for_growth(bytes) }

// It's enough for a large report, and for a drop with a margin.
fn full_reserve(dropping: Size) -> Int { max(for_reports(), dropping + margin()) }

// A refill may use up that margin and most of the room for reports, but never the room to drop.
fn least_reserve(dropping: Size) -> Int { max(margin(), dropping) }

// A small server can't set aside enough to explain the largest record.
fn for_reports() -> Int {
  min(memory.limit() / 5, memory.to_explain(state.max_record_bytes))
}

fn margin() -> Int { for_reports() / 4 }

// ## Refilling
// A mod that's dropped or replaced leaves gaps between other mods' rows. New rows can go there, but
// the gaps still count as in use, and the count may even go up. So a pack that was full would never
// take another mod. Instead it may be refilled, up to the largest size that it has shrunk from
// since the server started.

locked port HighWater = Mark { raise_to, size }

default HighWater = Mark {}

type Mark { highest: Size = 0 }

fn Mark.raise_to(edit self, size: Size) { @highest = max(@highest, size) }

fn Mark.size(self) -> Size { @highest }

fn mark_size_before_shrinking() { HighWater.raise_to(database.state().size()) }

// ## Estimates
// These come from measuring the worst case of each kind. A write needs more than the pack keeps,
// since the runtime makes room to copy its draft. Each row repeats its mod's name.

// `bytes` is the size of the mod's lines.
fn to_add(name: Name, mod: Mod, bytes: Size) -> Size {
  mod.patches.size * (1_500 + 12 * name.size) + 12 * bytes
}

// A mod that's arriving may double in size as its table grows.
fn to_receive(adding: Size) -> Size { adding / 8 }

// This takes a little less than adding one version and removing the other would.
fn to_replace(adding: Size, removing: Size) -> Size { max(adding, adding / 4 * 3 + removing) }

// The pack keeps about a sixth of what it takes to add a mod.
fn kept_of_mod(adding: Size) -> Size { adding / 6 }

// `name_bytes` is the size of the records' names.
fn to_remove(mod: Name, records: Size, name_bytes: Size) -> Size {
  records * (600 + 14 * mod.size) + 14 * name_bytes
}

fn to_remove_summarized(mod: Name, summary: ModSummary) -> Size {
  to_remove(mod, summary.records, summary.name_bytes else (summary.records * names.max_name_size))
}

fn to_remove_saved(pack: State, mod: Name) -> Size {
  to_remove_summarized(mod, pack.mods.get(mod) else return 0)
}

// Unlike a mod that's replaced, one that's dropped loses its rules too.
fn to_drop(pack: State, mod: Name) -> Size {
  its_rules = pack.saved_rules.count_under(mod) + pack.saved_rules.count_by(it => it.loser, mod)
  to_remove_saved(pack, mod) + to_change_rules(Size(its_rules))
}

// This is enough for any of the pack's mods, and for a new one that takes `removing_new`.
fn to_drop_any(pack: State, removing_new: Size = 0) -> Size {
  each_mod = pack.mods.all().to_list().map(((mod, summary)) => to_remove_summarized(mod, summary))

  // Two mods have one rule between them at most.
  most_rules = min(pack.saved_rules.size(), pack.mods.size())
  max(each_mod.max() else 0, removing_new) + to_change_rules(most_rules)
}

// To save them or to remove them, if their mods have the longest names.
fn to_change_rules(count: Size) -> Size { 4_600 * count }

// An ACCEPT may save so many that it matters how long the names are.
fn to_add_rules(added: [ModPair]) -> Size {
  760 * added.size + 15 * Size(added.sum(((winner, loser)) => winner.size + loser.size))
}

// The pack keeps up to a quarter of that.
fn kept_of_rules(adding: Size) -> Size { adding / 4 }
