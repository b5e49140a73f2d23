// The saved pack. A write edits a draft of it, which is discarded if the write is refused.
import server/saved_state
import server/store
import ./chains { outranks }
import ./changes { Change }
import ./losses
import ./mods { Mod }
import ./names { Name }
import ./orders { Choice, has_no_repeats, mods_in, Order }
import ./ranking
import ./records { Status, Step }
import ./refusal { Refusal }
import ./rules { is_saved, ModPair, Preference, Rule, Rules }

part state_lemmas

const max_mods = 4_000
const max_rules = 50_000

// A call works on one record at a time, so this is what bounds its memory.
pub const max_record_bytes = 1 << 20

pub data ModSummary {
  records: Size,
  changes: Size,
  name_bytes: Size? = none,  // the size of the records' names, which earlier releases didn't save
}

// A patch's key is its record and then its mod, so a record's patches are next to each other.
type PatchKey = (Name, Name)
data SavedPatch { changes: List<Change>, bytes: Size }
data PatchIndexes { mod: store.Index<Name> }

PatchIndexes is store.Indexes<PatchKey, SavedPatch> {
  fn add_keys(edit self, key: PatchKey, patch: SavedPatch) {
    @mod.add_amount(key.1, key.0.size + key.1.size + patch.changes.sum(change => change.size()))
  }
}

// There's one for each record that has a patch.
pub data RecordSummary { bytes: Size = 0 }

// What a record's ADDs and DELETEs say about it.
pub data Lookup {
  status: Status,
  first_to_add: Name?,  // in byte order, whether or not it's loaded
  rows_read: Size,      // which includes those of mods that aren't loaded
}

pub type State {
  // The number of writes so far. Each reply says which revision it describes.
  pub readonly revision: Int = 0,
  pub readonly saved_order: List<Name> = [],
  pub readonly mods: store.Table<Name, ModSummary> = store.Table(),
  patches: store.Table<PatchKey, SavedPatch, store.InMemory, PatchIndexes> = store.Table(),
  records: store.Table<Name, RecordSummary> = store.Table(),
  // A copy of the patches' ADDs and DELETEs, so that following a reference doesn't read the rest.
  adds_and_deletes: store.Table<PatchKey, Change> = store.Table(),
  pub readonly saved_rules: Rules = store.Table(),
}

pub State is store.Tables

pub const database = saved_state.Database<State>.new()

// A write touches only its own mod's rows. This is room to replace the largest mod with another.
pub const store_options = saved_state.Options { max_change_bytes: 256 << 20 }

pub State is saved_state.Stored {
  // This runs after every write, and nothing is saved if a rule is broken.
  fn rules(before: State, after: State, edit tx: saved_state.Tx) {
    order = after.saved_order
    tx.guard_rule("the saved order has only the pack's mods", order.all(mod => after.mods.has(mod)))
    tx.guard_rule("the saved order has no mod twice", Set.of(order).size == order.size)

    // These are proved of every write, and so cost nothing as the server runs.
    if not tx.skips_proof {
      proved require if before.is_valid() { after.is_valid() }
      proved require if before.has_sound_rules() { after.has_sound_rules() }
    }
  }
}

pub fn State.new() -> State { State {} }

// ## Reads

pub fn State.order(self, choice: Choice) -> List<Name> {
  claim fails == (choice is :proposed(order) and any mod in order { @mods.row(mod) is none })
  claim if succeeds { result == @chosen(choice) }

  :proposed(order) = choice else return @saved_order
  for mod in order { @check_has_mod(mod) }
  order
}

// Walks the records that any mod has a patch for, from the start if `record` is none.
pub fn State.records_after(self, record: Name?) -> store.Iter<Name, RecordSummary> {
  @records.all().after(record)
}

// The size of all of the pack's lines about a record.
pub fn State.record_bytes(self, record: Name) -> Size { @records.get(record)?.bytes else 0 }

// Roughly the bytes that the mods' changes take.
pub fn State.size(self) -> Size {
  Size(@mods.all().keys().sum(mod => @patches.sum_by(it => it.mod, mod)))
}

// Returns the loaded mods' changes to a record, in the order that they load.
pub fn State.history(self, record: Name, order: Order) -> List<Step> {
  claim result == @history_under(record, order.mods())
  claim if @is_valid() { losses.no_mod_contradicts_itself(result) } by {
    histories_are_consistent(self, record, order.mods())
  }

  rows = @patches.all().under(record).to_list().map((((_, mod), patch)) => (mod, patch.changes))
  prove has_no_repeats(mods_in(rows))
  prove every (mod, patch) in rows { patch == @patch(record, mod) }
  prove every mod: Name { mods_in(rows).has(mod) or @patch(record, mod).size == 0 }

  spec patched = mods_in(rows)
  loaded = order.arrange(rows)
  proof filter_flat_map(order.mods(), mod => patched.has(mod), mod => @steps(record, mod))
  proof flat_map_same(
    loaded,
    ((mod, patch)) => patch.map(change => Step { mod, change }),
    mods_in(loaded),
    mod => @steps(record, mod),
  )
  loaded.flat_map(((mod, patch)) => patch.map(change => Step { mod, change }))
}

// Finds the status that the record's whole history gives it, without reading all of that.
pub fn State.look_up(self, record: Name, order: Order) -> Lookup {
  claim if @is_valid() {
    result.status == records.status_after(@history_under(record, order.mods()))
  }

  claim if @is_valid() {
    match result.first_to_add {
      some(first) => @is_first_to_add(first, record)
      none => every mod: Name { not @adds(mod, record) }
    }
  }

  rows = @adds_and_deletes.all().under(record).to_list().map((((_, mod), change)) => (mod, change))
  prove every (mod, change) in rows { @adds_and_deletes.row((record, mod)) == change }
  prove every mod: Name {
    mods_in(rows).has(mod) == (@adds_and_deletes.row((record, mod)) is not none)
  }

  prove every second in 0..rows.size {
    every first in 0..second { rows[first].0 < rows[second].0 }
  }

  prove every mod: Name {
    if @is_valid() and @adds(mod, record) { rows.has((mod, :add)) }
  }

  first_to_add: Name? = rows.first_where(((_, change)) => change is :add).map(row => copy row.0)
  prove if @is_valid() and first_to_add is some(first) { @is_first_to_add(first, record) }

  rows_read = rows.size
  loaded = order.arrange(rows)
  proof last_add_or_delete_decides(self, record, order.mods())
  status: Status = match loaded.last() {
    none => :original
    some((mod, change)) => if change is :add { :added(mod) } else { :deleted(mod) }
  }

  Lookup { status, first_to_add, rows_read }
}

fn State.check_has_mods_of(self, preference: Preference) {
  claim succeeds
    == (@mods.row(preference.winner) is not none
      and every loser in preference.losers { @mods.row(loser) is not none })

  @check_has_mod(preference.winner)
  for loser in preference.losers { @check_has_mod(loser) }
}

pub fn State.check_has_mod(self, mod: Name) {
  if not @mods.has(mod) {
    fail Refusal { code: :unknown, message: "there's no mod named {mod}" }
  }
}

pub fn State.check_revision(self, expected_revision: Int?) {
  if expected_revision is some(expected) and expected != @revision {
    fail Refusal { code: :stale, message: "the pack is at revision {@revision}" }
  }
}

pub fn State.check_rule_limit(self, to_add: Size = 0) {
  if @saved_rules.size() + to_add > max_rules {
    fail Refusal { code: :limit, message: "a pack may have {max_rules} rules" }
  }
}

// ## Writes

// Adds a mod at the end of the saved order, or replaces all of the one that has its name.
pub fn State.upload(edit self, name: Name, mod: Mod) {
  claim if succeeds and (old self).is_valid() { @is_valid() }

  claim identical(@saved_rules, old @saved_rules)
  claim if succeeds and (old self).has_sound_rules() { @has_sound_rules() }

  // The pack has exactly the changes that were uploaded, and none from an earlier version.
  claim if succeeds and (old self).is_valid() {
    every record: Name, change: Change {
      @patch(record, name).has(change) == mod.has(record, change)
    }
  }

  claim if succeeds { @keeps_other_patches(old self, name) }

  if @mods.has(name) {
    @remove_patches(name)
  } else if @mods.size() >= max_mods {
    fail Refusal { code: :limit, message: "the pack has {max_mods} mods" }
  } else {
    @saved_order.push(name)
  }

  change_count = @add_patches(name, mod)
  @mods.put(name, ModSummary {
    records: mod.patches.size,
    changes: change_count,
    name_bytes: mod.name_bytes(),
  })

  @revision += 1
}

pub fn State.drop(edit self, mod: Name) {
  claim if succeeds and (old self).is_valid() { @is_valid() }
  claim if succeeds { @has_no_patches(mod) and @keeps_other_patches(old self, mod) }
  claim if succeeds and (old self).has_sound_rules() { @has_sound_rules() }
  claim if succeeds { @has_only_other_rules(old self, mod) }

  @check_has_mod(mod)
  @remove_patches(mod)
  @remove_rules_naming(mod)
  proof chains.removing_makes_no_cycle(old @saved_rules, @saved_rules)
  @mods.remove(mod)
  @saved_order.retain(other => other != mod)
  @revision += 1
}

// With `expected_revision`, one organizer can't undo another's work without having seen it.
pub fn State.reorder(edit self, choice: Choice, expected_revision: Int?) {
  @check_revision(expected_revision)
  @saved_order = @order(choice)
  @revision += 1
}

pub fn State.prefer(edit self, preference: Preference) {
  claim if succeeds and (old self).has_sound_rules() { @has_sound_rules() }
  claim if succeeds {
    every winner: Name, loser: Name {
      is_saved(@saved_rules, winner, loser)
        == (is_saved(old @saved_rules, winner, loser) or preference.has(winner, loser))
    }
  }

  // It's only refused as a cycle if it would make one.
  claim if fails Refusal { code: :cycle, .. } {
    any loser in preference.losers { outranks(old @saved_rules, loser, preference.winner) }
  }

  @check_has_mods_of(preference)

  // The new rules all have one winner, so a cycle would come back to it by saved rules alone.
  if ranking.find_chain(@saved_rules, preference.losers, preference.winner) is some(chain) {
    fail Refusal { code: :cycle, message: "the saved rules put {chain.join(" OVER ")}" }
  }

  for done, loser in preference.losers {
    invariant every upper: Name, lower: Name {
      is_saved(@saved_rules, upper, lower)
        == (is_saved(old @saved_rules, upper, lower)
          or (upper == preference.winner and preference.losers[..done].has(lower)))
    }

    @saved_rules.put((preference.winner, loser), Rule {})
  }

  proof chains.adding_makes_no_cycle(old @saved_rules, @saved_rules, preference.winner)
  @check_rule_limit()
  @revision += 1
}

// Saves an ACCEPT's rules.
pub fn State.add_rules(edit self, keys: [ModPair]) {
  claim if succeeds and (old self).has_sound_rules() { @has_sound_rules() }

  // It's only refused as a cycle if it would make one.
  claim if succeeds or fails Refusal { code: :cycle, .. } {
    succeeds == chains.has_no_cycle(@saved_rules) and every winner: Name, loser: Name {
      is_saved(@saved_rules, winner, loser)
        == (is_saved(old @saved_rules, winner, loser) or keys.has((winner, loser)))
    }
  }

  claim if succeeds {
    identical(self, State { ..old self, saved_rules: @saved_rules, revision: old @revision + 1 })
  }

  for done, key in keys {
    invariant every winner: Name, loser: Name {
      is_saved(@saved_rules, winner, loser)
        == (is_saved(old @saved_rules, winner, loser) or keys[..done].has((winner, loser)))
    }

    @check_has_mod(key.0)
    @check_has_mod(key.1)
    @saved_rules.put(key, Rule {})
  }

  @check_rule_limit()

  // No client should see this refusal, since a plan is proved to make no cycle in the pack that it
  // was made from. But only the revision says that this is that pack, and no proof can rely on it.
  // Without this check, it couldn't be proved of every write that no mod outranks itself.
  if ranking.find_cycle(@saved_rules) is some(chain) {
    fail Refusal { code: :cycle, message: "the rules would put {chain.join(" OVER ")}" }
  }

  @revision += 1
}

pub fn State.unprefer(edit self, preference: Preference) {
  claim if succeeds and (old self).has_sound_rules() { @has_sound_rules() }
  claim if succeeds {
    every winner: Name, loser: Name {
      is_saved(@saved_rules, winner, loser)
        == (is_saved(old @saved_rules, winner, loser) and not preference.has(winner, loser))
    }
  }

  @check_has_mods_of(preference)
  winner = preference.winner
  if preference.losers.first_where(loser => not @saved_rules.has((winner, loser))) is some(loser) {
    fail Refusal { code: :unknown, message: "there's no rule {winner} OVER {loser}" }
  }

  @remove_rules(preference.losers.map(loser => (copy winner, copy loser)))

  // Each chain that's left was a chain before.
  proof chains.removing_makes_no_cycle(old @saved_rules, @saved_rules)
  @revision += 1
}

fn State.remove_rules_naming(edit self, mod: Name) {
  claim @has_only_other_rules(old self, mod)

  as_winner = @saved_rules.all().under(mod).keys()
  as_loser = @saved_rules.all_with_key(it => it.loser, mod).keys()
  prove every key: ModPair {
    as_winner.has(key) == (key.0 == mod and @saved_rules.row(key) is not none)
  }

  @remove_rules(as_winner)
  @remove_rules(as_loser)
}

fn State.remove_rules(edit self, keys: [ModPair]) {
  claim every winner: Name, loser: Name {
    is_saved(@saved_rules, winner, loser)
      == (is_saved(old @saved_rules, winner, loser) and not keys.has((winner, loser)))
  }

  for key in keys { @saved_rules.remove(key) }
}

// Returns the number of changes.
fn State.add_patches(edit self, name: Name, mod: Mod) -> Size {
  claim if succeeds and (old self).copies_match() { @copies_match() }
  claim if succeeds { @keeps_other_patches(old self, name) }
  claim if succeeds and (old self).has_no_patches(name) {
    every record: Name, change: Change {
      @patch(record, name).has(change) == mod.has(record, change)
    }
  }

  var change_count: Size = 0
  for record, patch in mod.patches {
    invariant if (old self).has_no_patches(name) {
      every other: Name, change: Change {
        @patch(other, name).has(change) == (not _rest.has(other) and mod.has(other, change))
      }
    }

    saved = SavedPatch { changes: patch.changes(), bytes: patch.bytes }
    change_count += saved.changes.size
    @add_patch(record, name, saved)
  }

  change_count
}

fn State.add_patch(edit self, record: Name, mod: Name, take patch: SavedPatch) {
  proved require changes.is_consistent(patch.changes) and patch.bytes > 0
  claim if succeeds and (old self).copies_match() { @copies_match() }
  claim if succeeds { @patches.row((record, mod)) == old patch }
  claim if succeeds { @patches.differs_only_at(old @patches, (record, mod)) }

  var summary = @records.get(record) else RecordSummary {}
  summary.bytes += patch.bytes
  if summary.bytes > max_record_bytes {
    fail Refusal { code: :limit, message: "the pack's lines about {record} would be over 1 MiB" }
  }

  if patch.changes.first() is some(change) and change is :add | :delete {
    @adds_and_deletes.insert((record, mod), change)
  }

  @records.put(record, summary)
  @patches.insert((record, mod), patch)
}

fn State.remove_patches(edit self, mod: Name) {
  claim if (old self).copies_match() { @copies_match() }
  claim @has_no_patches(mod) and @keeps_other_patches(old self, mod)

  keys = @patches.all_with_key(it => it.mod, mod).keys()
  for done, (record, _) in keys {
    invariant every key: PatchKey {
      if key.1 == mod and @patches.row(key) is not none { keys[done..].has(key) }
    }

    @remove_patch(record, mod)
  }
}

fn State.remove_patch(edit self, record: Name, mod: Name) {
  claim if (old self).copies_match() { @copies_match() }
  claim @patches.row((record, mod)) is none
    and @patches.differs_only_at(old @patches, (record, mod))

  bytes = @patches.read((record, mod), patch => patch.bytes) else panic("the index is up to date")
  @patches.remove((record, mod))
  @adds_and_deletes.remove((record, mod))
  proof one_patch_changes_one_total(old self, self, (record, mod))
  proof total_covers_each_patch(self, record)

  var summary = @records.get(record) else panic("a record with a patch has a summary")
  summary.bytes -= bytes
  if summary.bytes == 0 { @records.remove(record) } else { @records.put(record, summary) }
}

// ## What's proved

// What a mod does to a record. All that's proved of a call's findings is in terms of this.
pub spec fn State.patch(self, record: Name, mod: Name) -> [Change] {
  if @patches.row((record, mod)) is some(saved) { saved.changes } else { [] }
}

pub spec fn State.adds(self, mod: Name, record: Name) -> Bool { @patch(record, mod).has(:add) }

pub spec fn State.is_first_to_add(self, first: Name, record: Name) -> Bool {
  @adds(first, record) and every mod: Name {
    if @adds(mod, record) { first <= mod }
  }
}

pub spec fn State.deletes(self, mod: Name, record: Name) -> Bool {
  @patch(record, mod).has(:delete)
}

pub spec fn State.chosen(self, choice: Choice) -> [Name] {
  if choice is :proposed(order) { order } else { @saved_order }
}

// The changes that these mods make to a record, one mod after another.
pub spec fn State.history_under(self, record: Name, mods: [Name]) -> [Step] {
  mods.flat_map(mod => @steps(record, mod))
}

spec fn State.steps(self, record: Name, mod: Name) -> [Step] {
  @patch(record, mod).map(change => Step { mod, change })
}

// A walk of the records misses none that a mod changes.
pub proof fn unwalked_records_have_no_history(state: State, record: Name, mods: [Name]) {
  claim if state.is_valid() and not state.has_record(record) {
    state.history_under(record, mods).size == 0
  }
}

pub spec fn State.has_record(self, record: Name) -> Bool { @records.row(record) is not none }

// A new pack is valid, and `rules` says that every write keeps it so.
pub spec fn State.is_valid(self) -> Bool {
  @copies_match() and every record: Name, mod: Name {
    @patches.row((record, mod)) is none or @mods.row(mod) is not none
  }
}

pub proof fn new_pack_is_valid() { claim State {}.is_valid() }

// No mod outranks itself, and a rule only names the pack's mods. Every write keeps this so too.
pub spec fn State.has_sound_rules(self) -> Bool {
  chains.has_no_cycle(@saved_rules) and every winner: Name, loser: Name {
    if is_saved(@saved_rules, winner, loser) {
      @mods.row(winner) is not none and @mods.row(loser) is not none
    }
  }
}

// This covers a new pack, and one that was saved before there were rules.
pub proof fn no_rules_are_sound(state: State) {
  require every winner: Name, loser: Name { not is_saved(state.saved_rules, winner, loser) }
  claim state.has_sound_rules()
}

spec fn State.has_only_other_rules(self, before: State, mod: Name) -> Bool {
  every winner: Name, loser: Name {
    is_saved(@saved_rules, winner, loser)
      == (is_saved(before.saved_rules, winner, loser) and winner != mod and loser != mod)
  }
}

// No patch contradicts itself, and the tables that copy from the patches say just what they do.
spec fn State.copies_match(self) -> Bool {
  @totals_match() and every record: Name, mod: Name {
    changes.is_consistent(@patch(record, mod))
      and @adds_and_deletes.row((record, mod)) == add_or_delete(@patch(record, mod))
      and if @patches.row((record, mod)) is some(patch) {
        patch.bytes > 0 and @records.row(record) is not none
      }
  }
}

// A record's row is removed when its total reaches 0, so a wrong total could hide the record.
spec fn State.totals_match(self) -> Bool {
  every record: Name {
    match @records.row(record) {
      some(summary) => summary.bytes > 0 and summary.bytes == @bytes_about(record)
      none => @bytes_about(record) == 0
    }
  }
}

spec fn State.bytes_about(self, record: Name) -> Int {
  @patches.entries().sum(((key, patch)) => if key.0 == record { patch.bytes } else { 0 })
}

spec fn State.bytes_at(self, key: PatchKey) -> Int { @patches.row(key)?.bytes else 0 }

spec fn add_or_delete(patch: [Change]) -> Change? {
  if patch.size > 0 and patch[0] is :add | :delete { patch[0] } else { none }
}

pub spec fn State.has_patches_of(self, other: State) -> Bool { identical(@patches, other.patches) }

spec fn State.has_no_patches(self, mod: Name) -> Bool {
  every record: Name { @patches.row((record, mod)) is none }
}

spec fn State.keeps_other_patches(self, before: State, mod: Name) -> Bool {
  every record: Name, other: Name {
    other == mod or identical(@patches.row((record, other)), before.patches.row((record, other)))
  }
}
