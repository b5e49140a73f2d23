// Narrows a scan's findings to what's left to settle.
import ./chains { outranks }
import ./findings { Dangling, Findings, Orphan, Verdict }
import ./names { Name }
import ./orders { Order }
import ./ranking { Ranking }
import ./rules { Rules }
import ./state { State }
import ./statuses { Finder }

// With a mod, only the findings that name it are considered.
pub data Triage { ranking: Ranking, mod: Name? }

// Returns what's left of a scan's findings about the record, and how many changes were accepted.
pub fn Triage.inspect(
  self,
  state: State,
  order: Order,
  name: Name,
  edit finder: Finder,
) -> (Findings, Size) {
  proved require finder.fits(state, order) and @ranking.is_of(state.saved_rules)
  claim finder.fits(state, order)
  claim every verdict: Verdict {
    result.0.verdicts.has(verdict)
      == (findings.is_verdict_on(state.history_under(name, order.mods()), verdict)
        and is_unaccepted_loss(state.saved_rules, verdict, @mod))
  }

  // No rule hides an orphaned or a dangling value.
  claim if state.is_valid() {
    every orphan: Orphan {
      result.0.orphans.has(orphan)
        == (findings.is_orphaned(state, order, name, orphan) and orphan_names(orphan, @mod))
    }
  }

  claim if state.is_valid() {
    every dangling: Dangling {
      result.0.dangling.has(dangling)
        == (findings.dangles(state, order, name, dangling) and dangling_names(dangling, @mod))
    }
  }

  claim if state.is_valid() {
    result.0.has_problems() == is_unsettled(state, order, name, @mod)
  }

  var found = findings.inspect(state, order, name, edit finder)
  spec all = found
  spec history = state.history_under(name, order.mods())
  accepted = @narrow(edit found)

  prove every verdict: Verdict {
    found.verdicts.has(verdict)
      == (findings.is_verdict_on(history, verdict)
        and is_unaccepted_loss(state.saved_rules, verdict, @mod))
  } by {
    // Before they were narrowed, these were all of the verdicts on the record's history.
    findings.has_every_verdict(all, history, verdict)
  }

  prove every orphan: Orphan {
    found.orphans.has(orphan) == (all.orphans.has(orphan) and orphan_names(orphan, @mod))
  }

  prove every dangling: Dangling {
    found.dangling.has(dangling) == (all.dangling.has(dangling) and dangling_names(dangling, @mod))
  }

  prove if found.verdicts.size > 0 {
    found.verdicts.has(found.verdicts[0]) and found.verdicts[0].loss is not none
  }

  prove if found.orphans.size > 0 { found.orphans.has(found.orphans[0]) }
  prove if found.dangling.size > 0 { found.dangling.has(found.dangling[0]) }
  (found, accepted)
}

// Keeps the problems that are considered and aren't accepted. Returns how many were accepted.
fn Triage.narrow(self, edit found: Findings) -> Size {
  proved require @ranking.is_true_of(@ranking.rules)

  // It leaves out exactly the accepted changes, and with a mod, the findings that don't name it.
  claim found.orphans == (old found).orphans.filter(orphan => orphan_names(orphan, @mod))
  claim found.dangling == (old found).dangling.filter(dangling => dangling_names(dangling, @mod))
  claim found.verdicts
    == (old found).verdicts.filter(verdict => is_unaccepted_loss(@ranking.rules, verdict, @mod))
  claim result == (old found).verdicts.count(
    verdict => loss_names(verdict, @mod) and is_accepted(@ranking.rules, verdict)
  )

  found.orphans.retain(orphan => @considers(orphan.step.mod, orphan.unloaded))
  found.dangling.retain(dangling => @considers(dangling.step.mod, dangling.absence.mod()))

  considered = found.verdicts.count(verdict => @considers_loss(verdict))
  found.verdicts.retain(verdict => @considers_loss(verdict) and not @accepts(verdict))
  considered - found.verdicts.size
}

// Each finding names the mod that made the change, and one that's the cause of its trouble.
fn Triage.considers(self, maker: Name, cause: Name) -> Bool {
  mod = @mod else return true
  mod == maker or mod == cause
}

fn Triage.considers_loss(self, verdict: Verdict) -> Bool {
  verdict.loss is some(loss) and @considers(verdict.step.mod, loss.by)
}

fn Triage.accepts(self, verdict: Verdict) -> Bool {
  proved require @ranking.is_true_of(@ranking.rules)
  claim result == is_accepted(@ranking.rules, verdict)

  verdict.loss is some(loss) and @ranking.outranks(loss.by, verdict.step.mod)
}

// ## What's proved

// A scan has a line about the record that's considered, and isn't accepted.
pub spec fn is_unsettled(state: State, order: Order, name: Name, mod: Name?) -> Bool {
  history = state.history_under(name, order.mods())
  (any verdict: Verdict {
    is_unaccepted_loss(state.saved_rules, verdict, mod) and findings.is_verdict_on(history, verdict)
  })
    or (any found: Orphan {
      findings.is_orphaned(state, order, name, found) and orphan_names(found, mod)
    })
    or any found: Dangling {
      findings.dangles(state, order, name, found) and dangling_names(found, mod)
    }
}

spec fn is_unaccepted_loss(rules: Rules, verdict: Verdict, mod: Name?) -> Bool {
  loss_names(verdict, mod) and not is_accepted(rules, verdict)
}

spec fn is_accepted(rules: Rules, verdict: Verdict) -> Bool {
  verdict.loss is some(loss) and outranks(rules, loss.by, verdict.step.mod)
}

spec fn loss_names(verdict: Verdict, mod: Name?) -> Bool {
  verdict.loss is some(loss) and (mod is none or mod == verdict.step.mod or mod == loss.by)
}

spec fn orphan_names(orphan: Orphan, mod: Name?) -> Bool {
  mod is none or mod == orphan.step.mod or mod == orphan.unloaded
}

spec fn dangling_names(dangling: Dangling, mod: Name?) -> Bool {
  if mod is some(name) {
    name == dangling.step.mod
      or dangling.absence == :deleted(name)
      or dangling.absence == :missing(name)
  }
}
