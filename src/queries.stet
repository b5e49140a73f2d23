// The calls that examine an order. Each works on one snapshot of the pack, which it can't change.
import ./batches { batch_bytes, is_ascending, is_between, Place }
import ./differences
import ./findings
import ./names { Name }
import ./orders { Choice, Order }
import ./ranking { Ranking }
import ./records
import ./reply { Reply }
import ./sorting
import ./state { State }
import ./statuses { Finder, Known }
import ./triage { is_unsettled, Triage }

pub fn explain(state: State, tag: Name, record: Name, order: Choice) -> Reply {
  known = Known()
  var reply = Reply(tag), finder = Finder(known)
  reply.explain(record, findings.inspect(state, Order(state.order(order)), record, edit finder))
  reply.finish(state.revision)
  reply
}

pub fn sort(state: State, tag: Name, order: Choice) -> Reply {
  reply.proposal(tag, state.revision, sorting.propose(state.saved_rules, state.order(order)))
}

// A call that goes through all of the records, and reports on each batch of them as it goes.
pub type Sweep {
  pub readonly tag: Name,
  pub readonly state: Frozen<State>,
  question: Question,
  progress: Progress = Progress {},
  known: Known = Known(),  // what its earlier batches learned
}
  // What it remembers is true of its own snapshot and order, whatever other calls have asked.
  claim @question.can_rely_on(@known, @state)
  claim if @question is :triage(_, filter) { filter.ranking.is_of(@state.saved_rules) }

type Question = scan(Order) | compare(Order, Order) | triage(Order, Triage)

// The counts are those of its OK line.
data Progress { place: Place = :start, reported: Size = 0, accepted: Size = 0 }

// What there is to say about one batch, and what the sweep takes from it to the next.
pub type Report { pub readonly reply: Reply, next: Progress, learned: Known }

pub fn scan(take state: Frozen<State>, tag: Name, order: Choice) -> Sweep {
  claim if succeeds {
    identical(result.state, old state)
      and result.known.is_empty()
      and result.question is :scan(used)
      and used.is_for((old state).chosen(order))
  }

  Sweep { tag, question: :scan(Order(state.order(order))), state }
}

pub fn compare(take state: Frozen<State>, tag: Name, first: Choice, second: Choice) -> Sweep {
  claim if succeeds {
    identical(result.state, old state)
      and result.question is :compare(left, right)
      and left.is_for((old state).chosen(first))
      and right.is_for((old state).chosen(second))
  }

  Sweep { tag, question: :compare(Order(state.order(first)), Order(state.order(second))), state }
}

pub fn triage(take state: Frozen<State>, tag: Name, order: Choice, mod: Name?) -> Sweep {
  claim if succeeds {
    identical(result.state, old state)
      and result.question is :triage(used, filter)
      and used.is_for((old state).chosen(order))
      and filter.mod == mod
  }

  mods = state.order(order)
  if mod is some(name) { state.check_has_mod(name) }
  ranking = Ranking(state.saved_rules, mods)
  Sweep { tag, question: :triage(Order(mods), Triage { ranking, mod }), state }
}

pub fn Sweep.mods_ranked(self) -> Size {
  if @question is :triage(_, filter) { filter.ranking.size() } else { 0 }
}

pub fn Sweep.is_done(self) -> Bool { @progress.place is :end }

pub fn Sweep.next_bytes(self) -> Size { batches.bytes_from(@state, @progress.place) }

pub fn Sweep.next_report(self, max_bytes: Size = batch_bytes) -> Report {
  // A report lists exactly the records that it should, from where the last one ended to where the
  // next will begin. So a sweep lists each of them once, and in order.
  claim if @state.is_valid() {
    every name: Name {
      result.reply.records.has(name)
        == (@should_list(name) and is_between(name, @progress.place, result.next.place))
    }
  }

  claim @can_rely_on(result.learned)
  claim is_ascending(result.reply.records)
  claim @progress.place.leads_to(result.next.place)
  claim result.next.reported == @progress.reported + result.reply.records.size

  prove every name: Name {
    if @state.is_valid() and not @state.has_record(name) { not @should_list(name) }
  }

  batch = batches.batch_from(@state, @progress.place, max_bytes)
  var reply = Reply(@tag), finder = Finder(@known)
  var reported = @progress.reported, accepted = @progress.accepted
  for done, record in batch.records {
    invariant every listed in reply.records { batch.records[..done].has(listed) }
    invariant if @state.is_valid() {
      every name: Name {
        reply.records.has(name) == (@should_list(name) and batch.records[..done].has(name))
      }
    }

    if @list_record(record, edit reply, edit finder, edit accepted) { reported += 1 }
  }

  if batch.next is :end {
    reply.finish(@state.revision, match @question {
      :scan(_) | :compare(_, _) => "records={reported}"
      :triage(_, _) => "records={reported} accepted={accepted}"
    })
  }

  Report {
    reply,
    next: Progress { place: batch.next, reported, accepted },
    learned: finder.learned,
  }
}

// Moves on to the next batch, and keeps what this one learned.
pub fn Sweep.move_past(edit self, report: Report) {
  proved require @can_rely_on(report.learned)
  claim identical(@state, old @state) and identical(@question, old @question)
  claim @progress == report.next

  @known.add_all(report.learned)
  @progress = report.next
}

// Returns false if there's nothing to say about the record.
fn Sweep.list_record(
  self,
  record: Name,
  edit reply: Reply,
  edit finder: Finder,
  edit accepted: Size,
) -> Bool {
  proved require @can_use(finder)

  claim @can_use(finder)
  claim if @state.is_valid() { result == @should_list(record) }
  claim reply.records == if result { old reply.records + [record] } else { old reply.records }

  match @question {
    :scan(order) => {
      found = findings.inspect(@state, order, record, edit finder)
      if not found.has_problems() { return false }
      reply.problems(record, found)
    }
    :triage(order, filter) => {
      (found, left_out) = filter.inspect(@state, order, record, edit finder)
      accepted += left_out
      if not found.has_problems() { return false }
      reply.problems(record, found)
    }
    :compare(first_order, second_order) => {
      first = records.resolve(@state.history(record, first_order))
      second = records.resolve(@state.history(record, second_order))
      found = differences.between(first, second) else return false
      reply.differences(record, found, first, second)
    }
  }

  true
}

// ## What's proved

spec fn Sweep.should_list(self, name: Name) -> Bool {
  opaque
  match @question {
    :scan(order) => findings.is_troubled(@state, order, name)
    :triage(order, filter) => is_unsettled(@state, order, name, filter.mod)
    :compare(first, second) => not differences.end_alike(
      @state.history_under(name, first.mods()),
      @state.history_under(name, second.mods()),
    )
  }
}

// These absences are true of the pack, under a scan's order. A comparison doesn't use any.
spec fn Question.can_rely_on(self, known: Known, state: State) -> Bool {
  opaque
  if self is :scan(order) | :triage(order, _) { known.is_true_of(state, order) }
}

spec fn Sweep.can_rely_on(self, known: Known) -> Bool { @question.can_rely_on(known, @state) }

spec fn Sweep.can_use(self, finder: Finder) -> Bool {
  if @question is :scan(order) | :triage(order, _) { finder.fits(@state, order) }
}
