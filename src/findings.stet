// What there is to say about one record under one order.
import ./losses { Loss }
import ./names { Name }
import ./orders { has_no_repeats, Order }
import ./records { Record, Step }
import ./state { State }
import ./statuses { Absence, Finder, is_absent, is_missing }

// A change, which is kept if `loss` is none.
pub data Verdict { step: Step, loss: Loss? }

// A final field or item of a missing record, which the mod `unloaded` adds.
pub data Orphan { step: Step, unloaded: Name }

// A final value that refers to a deleted or a missing record.
pub data Dangling { step: Step, absence: Absence }

pub data Findings {
  record: Record,
  verdicts: List<Verdict>,
  orphans: List<Orphan>,
  dangling: List<Dangling>,
}

pub fn Findings.has_problems(self) -> Bool {
  @verdicts.any(verdict => verdict.loss is not none)
    or not @orphans.is_empty()
    or not @dangling.is_empty()
}

pub fn inspect(state: State, order: Order, name: Name, edit finder: Finder) -> Findings {
  proved require finder.fits(state, order)

  claim result.are_about(state.history_under(name, order.mods()))
  claim finder.fits(state, order)

  // Exactly the final fields and items of a missing record are orphaned, and each is listed once.
  claim if state.is_valid() {
    every found: Orphan {
      result.orphans.has(found) == is_orphaned(state, order, name, found)
    }
  }

  claim has_no_repeats(result.orphans)

  // Exactly those that refer to a deleted or a missing record dangle, and each is listed once.
  claim if state.is_valid() {
    every found: Dangling {
      result.dangling.has(found) == dangles(state, order, name, found)
    }
  }

  claim has_no_repeats(result.dangling)
  claim if state.is_valid() { result.has_problems() == is_troubled(state, order, name) }

  // Two mods that made the same change are never reported as conflicting.
  claim if state.is_valid() {
    every ours in result.verdicts {
      every theirs in result.verdicts {
        if ours.step.change == theirs.step.change { ours.loss?.by != theirs.step.mod }
      }
    }
  }

  history = state.history(name, order)
  (record, verdicts) = judge(history)

  prove every slot, step in record.winners { records.touches(step.change, slot) } by {
    records.winner_supplied_it(history, slot)
  }

  orphans = find_orphans(state, order, name, record)
  proof statuses.missing_is_original(state, order, name)
  prove if state.is_valid() and orphans.size > 0 { is_orphaned(state, order, name, orphans[0]) }

  dangling = find_dangling(state, order, record, edit finder)
  prove if state.is_valid() and dangling.size > 0 { dangles(state, order, name, dangling[0]) }
  Findings { record, verdicts, orphans, dangling }
}

// Just the verdicts that `inspect` would give.
pub fn verdicts_on(state: State, order: Order, name: Name) -> List<Verdict> {
  claim every verdict: Verdict {
    result.has(verdict) == is_verdict_on(state.history_under(name, order.mods()), verdict)
  }

  judge(state.history(name, order)).1
}

// Returns the record that this history leaves, and a verdict on each of its steps.
fn judge(history: [Step]) -> (Record, List<Verdict>) {
  claim result.0.is_outcome_of(history)
  claim result.1.size == history.size
    and every at in 0..history.size { is_right(result.1[at], history, at) }

  // No history of a valid pack has a mod that contradicts itself.
  claim if losses.no_mod_contradicts_itself(history) {
    every ours in result.1 {
      every theirs in result.1 {
        if ours.step.change == theirs.step.change { ours.loss?.by != theirs.step.mod }
      }
    }
  }

  record = records.resolve(history)
  prove every at in 0..history.size { losses.can_judge(record, history[at].change) } by {
    losses.has_a_verdict(history, at)
  }

  verdicts = history.map(step => Verdict { step, loss: losses.find(record, step.change) })
  prove every at in 0..history.size { is_right(verdicts[at], history, at) } by {
    losses.lost_unless_it_holds(history, at)
    losses.blames_the_last_word(history, at)
  }

  prove every ours in 0..history.size {
    every theirs in 0..history.size {
      if losses.no_mod_contradicts_itself(history)
          and history[ours].change == history[theirs].change {
        verdicts[ours].loss?.by != history[theirs].mod
      }
    }
  } by {
    losses.agreeing_mods_never_conflict(history, ours, theirs)
  }

  (record, verdicts)
}

fn find_orphans(state: State, order: Order, name: Name, record: Record) -> List<Orphan> {
  proved require every slot, step in record.winners { records.touches(step.change, slot) }

  claim if state.is_valid() {
    every found: Orphan {
      result.has(found)
        == (found.step.change.slot() is some(slot)
          and record.winners.get(slot) == found.step
          and found.step.change is not :remove(_, _)
          and record.status is :original
          and state.is_first_to_add(found.unloaded, name))
    }
  }

  claim has_no_repeats(result)

  if record.status is not :original { return [] }
  unloaded = state.look_up(name, order).first_to_add else return []

  var orphans = List<Orphan>()
  for _, step in record.winners {
    invariant every found: Orphan {
      orphans.has(found)
        == (found.step.change.slot() is some(slot)
          and record.winners.get(slot) == found.step
          and not _rest.has(slot)
          and found.step.change is not :remove(_, _)
          and found.unloaded == unloaded)
    }

    if step.change is not :remove(_, _) { orphans.push(Orphan { step, unloaded }) }
  }

  orphans
}

fn find_dangling(
  state: State,
  order: Order,
  record: Record,
  edit finder: Finder,
) -> List<Dangling> {
  proved require every slot, step in record.winners { records.touches(step.change, slot) }
  proved require finder.fits(state, order)

  claim finder.fits(state, order)
  claim if state.is_valid() {
    every found: Dangling {
      result.has(found)
        == (found.step.change.slot() is some(slot)
          and record.winners.get(slot) == found.step
          and refers_to_absent(state, order, found))
    }
  }

  claim has_no_repeats(result)

  var dangling = List<Dangling>()
  for _, step in record.winners {
    invariant finder.fits(state, order)
    invariant every found in dangling {
      found.step.change.slot() is some(slot) and not _rest.has(slot)
    }

    invariant if state.is_valid() {
      every found: Dangling {
        dangling.has(found)
          == (found.step.change.slot() is some(slot)
            and record.winners.get(slot) == found.step
            and not _rest.has(slot)
            and refers_to_absent(state, order, found))
      }
    }

    target = step.change.target() else continue
    if finder.absence(state, order, target) is some(absence) {
      dangling.push(Dangling { step, absence })
    }
  }

  dangling
}

// ## What's proved

// They have the record's final state, and a verdict on each step of its history.
pub spec fn Findings.are_about(self, history: [Step]) -> Bool {
  @record.is_outcome_of(history)
    and @verdicts.size == history.size
    and every at in 0..history.size { is_right(@verdicts[at], history, at) }
}

pub spec fn is_verdict_on(history: [Step], verdict: Verdict) -> Bool {
  any at in 0..history.size { is_right(verdict, history, at) }
}

// This is a change that `maker` made, and that's lost because of `blamed`.
pub spec fn Verdict.blames(self, blamed: Name, maker: Name) -> Bool {
  @step.mod == maker and @loss is some(loss) and loss.by == blamed
}

pub spec fn has_loss(history: [Step], blamed: Name, maker: Name) -> Bool {
  any verdict: Verdict {
    is_verdict_on(history, verdict) and verdict.blames(blamed, maker)
  }
}

// A step has only one right verdict.
pub proof fn has_every_verdict(found: Findings, history: [Step], verdict: Verdict) {
  require found.are_about(history)
  claim found.verdicts.has(verdict) == is_verdict_on(history, verdict)
}

spec fn is_right(verdict: Verdict, history: [Step], at: Int) -> Bool {
  history.get(at) == verdict.step and match verdict.loss {
    none => losses.holds_after(history, verdict.step.change)
    some(loss) => not losses.holds_after(history, verdict.step.change)
      and losses.is_fair_blame(history, at, loss)
  }
}

// One of the record's changes is lost, or one of its values is orphaned or dangles.
pub spec fn is_troubled(state: State, order: Order, name: Name) -> Bool {
  history = state.history_under(name, order.mods())
  (any step in history { not losses.holds_after(history, step.change) })
    or (any found: Orphan { is_orphaned(state, order, name, found) })
    or any found: Dangling { dangles(state, order, name, found) }
}

// A scan misses no final value that's in a missing record, or that refers to one.
pub proof fn missing_records_are_trouble(state: State, order: Order, name: Name, step: Step) {
  require state.is_valid(), is_final_value(state, order, name, step)

  claim if is_missing(state, order, name) { is_troubled(state, order, name) }
  claim if step.change is :set(_, :reference(target)) | :append(_, :reference(target)) {
    if is_missing(state, order, target) { is_troubled(state, order, name) }
  }

  if is_missing(state, order, name) and state.first_adder(name) is some(unloaded) {
    prove is_orphaned(state, order, name, Orphan { step, unloaded })
  }

  if step.change.target() is some(target)
      and is_missing(state, order, target)
      and state.first_adder(target) is some(unloaded) {
    prove dangles(state, order, name, Dangling { step, absence: :missing(unloaded) })
  }
}

// The record ends up with this field or item.
spec fn is_final_value(state: State, order: Order, name: Name, step: Step) -> Bool {
  step.change is :set(_, _) | :append(_, _)
    and step.change.slot() is some(slot)
    and records.winner_after(state.history_under(name, order.mods()), slot) == step
}

pub spec fn is_orphaned(state: State, order: Order, name: Name, found: Orphan) -> Bool {
  is_final_value(state, order, name, found.step)
    and is_absent(state, order, name, :missing(found.unloaded))
}

pub spec fn dangles(state: State, order: Order, name: Name, found: Dangling) -> Bool {
  found.step.change.slot() is some(slot)
    and records.winner_after(state.history_under(name, order.mods()), slot) == found.step
    and refers_to_absent(state, order, found)
}

spec fn refers_to_absent(state: State, order: Order, found: Dangling) -> Bool {
  found.step.change is :set(_, :reference(target)) | :append(_, :reference(target))
    and is_absent(state, order, target, found.absence)
}
