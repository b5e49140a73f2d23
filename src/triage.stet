// Narrows a scan's findings to what's left to settle.
import ./findings { Dangling, Findings, Orphan, Verdict }
import ./names { Name }
import ./orders { Order }
import ./ranking { Ranking }
import ./rules { outranks, Rules }
import ./state { State }

// With a mod, only the findings that name it are considered.
pub data Triage { ranking: Ranking, mod: Name? }

// Keeps the problems that are considered and aren't accepted. Returns how many were accepted.
pub fn Triage.narrow(self, edit found: Findings) -> Size {
  found.orphans.retain(orphan => @considers(orphan.step.mod, orphan.unloaded))
  found.dangling.retain(dangling => @considers(dangling.step.mod, dangling.absence.mod()))
  found.verdicts.retain(
    verdict => verdict.loss is some(loss) and @considers(verdict.step.mod, loss.by)
  )

  considered = found.verdicts.size
  found.verdicts.retain(verdict => not @accepts(verdict))
  considered - found.verdicts.size
}

// Each finding names the mod that made the change, and one that's the cause of its trouble.
fn Triage.considers(self, maker: Name, cause: Name) -> Bool {
  mod = @mod else return true
  mod == maker or mod == cause
}

fn Triage.accepts(self, verdict: Verdict) -> Bool {
  verdict.loss is some(loss) and @ranking.outranks(loss.by, verdict.step.mod)
}

// ## What's proved

// A scan has a line about the record that's considered, and isn't accepted.
pub spec fn is_unsettled(state: State, order: Order, name: Name, mod: Name?) -> Bool {
  history = state.history_under(name, order.mods())
  (any verdict: Verdict {
    is_open(state.saved_rules, verdict, mod)
      and any at in 0..history.size { findings.is_right(verdict, history, at) }
  })
    or (any found: Orphan {
      findings.is_orphaned(state, order, name, found) and orphan_names(found, mod)
    })
    or any found: Dangling {
      findings.dangles(state, order, name, found) and dangling_names(found, mod)
    }
}

spec fn is_open(rules: Rules, verdict: Verdict, mod: Name?) -> Bool {
  loss_names(verdict, mod) and not is_accepted(rules, verdict)
}

spec fn is_accepted(rules: Rules, verdict: Verdict) -> Bool {
  verdict.loss is some(loss) and outranks(rules, loss.by, verdict.step.mod)
}

spec fn loss_names(verdict: Verdict, mod: Name?) -> Bool {
  verdict.loss is some(loss) and (mod is none or mod == verdict.step.mod or mod == loss.by)
}

spec fn orphan_names(orphan: Orphan, mod: Name?) -> Bool {
  mod is none or mod == orphan.step.mod or mod == orphan.unloaded
}

spec fn dangling_names(dangling: Dangling, mod: Name?) -> Bool {
  if mod is some(name) {
    name == dangling.step.mod
      or dangling.absence == :deleted(name)
      or dangling.absence == :missing(name)
  }
}
