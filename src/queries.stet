// The calls that examine records. Each works on one snapshot of the pack, which it can't change.
import ./differences
import ./findings
import ./names { Name }
import ./orders { Choice, Order }
import ./records
import ./reply { Reply }
import ./state { State }

// A batch ends once its records' lines add up to this, which is about a millisecond of work.
const batch_bytes = 16 << 10

pub fn explain(state: State, tag: Name, record: Name, order: Choice) -> Reply {
  var reply = Reply(tag)
  reply.explain(record, findings.inspect(state, Order(state.order(order)), record))
  reply.finish(state.revision)
  reply
}

// A call that goes through all of the records, in the order of their names. It does a batch at a
// time, so that calls can take turns, and so that it only runs as fast as its client reads.
pub type Sweep { pub readonly tag: Name, state: Frozen<State>, question: Question }

type Question = scan(Order) | compare(Order, Order)

pub data Progress { last_record: Name? = none, reported: Size = 0 }

// `next` is none once the sweep has finished.
pub data Batch { reply: Reply, next: Progress? }

pub fn scan(take state: Frozen<State>, tag: Name, order: Choice) -> Sweep {
  Sweep { tag, question: :scan(Order(state.order(order))), state }
}

pub fn compare(take state: Frozen<State>, tag: Name, first: Choice, second: Choice) -> Sweep {
  Sweep { tag, question: :compare(Order(state.order(first)), Order(state.order(second))), state }
}

pub fn Sweep.batch_after(self, progress: Progress) -> Batch {
  var reply = Reply(@tag), reported = progress.reported, bytes = 0
  for row in @state.records_after(progress.last_record) {
    record = row.key()
    if @report(record, edit reply) { reported += 1 }
    bytes += row.value().bytes
    if bytes >= batch_bytes {
      return Batch { reply, next: Progress { last_record: record, reported } }
    }
  }

  reply.finish(@state.revision, "records={reported}")
  Batch { reply, next: none }
}

// Returns false if there's nothing to say about the record.
fn Sweep.report(self, record: Name, edit reply: Reply) -> Bool {
  match @question {
    :scan(order) => {
      found = findings.inspect(@state, order, record)
      if not found.has_problems() { return false }
      reply.problems(record, found)
    }
    :compare(first_order, second_order) => {
      first = records.resolve(@state.history(record, first_order))
      second = records.resolve(@state.history(record, second_order))
      found = differences.between(first, second) else return false
      reply.differences(record, found, first, second)
    }
  }

  true
}
