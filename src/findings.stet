// What there is to say about one record under one order.
import ./losses { Loss }
import ./names { Name }
import ./orders { Order }
import ./records { Record, Status, Step }
import ./state { State }

// A change, which is kept if `loss` is none.
pub data Verdict { step: Step, loss: Loss? }

// A final value that refers to a deleted record.
pub data Dangling { step: Step, deleted_by: Name }

pub data Findings { record: Record, verdicts: List<Verdict>, dangling: List<Dangling> }

pub fn Findings.has_problems(self) -> Bool {
  @verdicts.any(verdict => verdict.loss is not none) or not @dangling.is_empty()
}

pub fn inspect(state: State, order: Order, name: Name) -> Findings {
  history = state.history(name, order)
  record = records.resolve(history)
  Findings {
    verdicts: history.map(step => Verdict { step, loss: losses.find(record, step.change) }),
    dangling: find_dangling(state, order, record),
    record,
  }
}

fn find_dangling(state: State, order: Order, record: Record) -> List<Dangling> {
  var dangling = List<Dangling>(), statuses = Map<Name, Status>()
  for _, step in record.winners {
    target = step.change.target() else continue
    if statuses.get_or_insert_by(target, () => state.status(target, order)) is :deleted(by) {
      dangling.push(Dangling { step, deleted_by: by })
    }
  }

  dangling
}
