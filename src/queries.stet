// The calls that examine an order. Each works on one snapshot of the pack, which it can't change.
import ./differences
import ./findings { Verdict }
import ./names { Name }
import ./orders { Choice, Order }
import ./pairs { Pair, Tally }
import ./ranking { Ranking }
import ./records
import ./reply { Reply }
import ./sorting
import ./state { State }
import ./statuses { Finder, Known }
import ./triage { is_unsettled, Triage }

// A batch ends once its records' lines add up to this, which is about a millisecond of work.
pub const batch_bytes = 16 << 10
const batch_pairs = 1_000

pub fn explain(state: State, tag: Name, record: Name, order: Choice) -> Reply {
  known = Known()
  var reply = Reply(tag), finder = Finder(known)
  reply.explain(record, findings.inspect(state, Order(state.order(order)), record, edit finder))
  reply.finish(state.revision)
  reply
}

pub fn sort(state: State, tag: Name, order: Choice) -> Reply {
  reply.proposal(tag, state.revision, sorting.propose(state.saved_rules, state.order(order)))
}

// A call that goes through all of the records, in the order of their names. It does a batch at a
// time, so that calls can take turns, and so that it only runs as fast as its client reads.
pub type Sweep {
  pub readonly tag: Name,
  pub readonly state: Frozen<State>,
  question: Question,
  known: Known = Known(),  // what its earlier batches learned
}
  // What it remembers is true of its own snapshot and order, whatever other calls have asked.
  claim @question.can_rely_on(@known, @state)
  claim if @question is :triage(_, filter) { filter.ranking.is_of(@state.saved_rules) }
  claim if @question is :pairs(_, ranking) { ranking.is_of(@state.saved_rules) }

type Question = scan(Order) | compare(Order, Order) | triage(Order, Triage) | pairs(Order, Ranking)

pub data Progress { last_record: Name? = none, reported: Size = 0, accepted: Size = 0 }

// `next` is none once the sweep has finished. Only a PAIRS finds `pairs`.
pub data Batch { reply: Reply, next: Progress?, learned: Known, pairs: List<Pair> }

// What a batch counts, in place of reporting it.
data Counted { accepted: Size, pairs: List<Pair> = [] }

pub fn scan(take state: Frozen<State>, tag: Name, order: Choice) -> Sweep {
  claim if succeeds {
    identical(result.state, old state)
      and result.known.is_empty()
      and result.question is :scan(used)
      and used.is_for((old state).chosen(order))
  }

  Sweep { tag, question: :scan(Order(state.order(order))), state }
}

pub fn compare(take state: Frozen<State>, tag: Name, first: Choice, second: Choice) -> Sweep {
  claim if succeeds {
    identical(result.state, old state)
      and result.question is :compare(left, right)
      and left.is_for((old state).chosen(first))
      and right.is_for((old state).chosen(second))
  }

  Sweep { tag, question: :compare(Order(state.order(first)), Order(state.order(second))), state }
}

pub fn triage(take state: Frozen<State>, tag: Name, order: Choice, mod: Name?) -> Sweep {
  claim if succeeds {
    identical(result.state, old state)
      and result.question is :triage(used, filter)
      and used.is_for((old state).chosen(order))
      and filter.mod == mod
  }

  mods = state.order(order)
  if mod is some(name) { state.check_has_mod(name) }
  ranking = Ranking(state.saved_rules, mods)
  Sweep { tag, question: :triage(Order(mods), Triage { ranking, mod }), state }
}

// Its batches have no lines. Those come from its `listing`, once all of the pairs are known.
pub fn find_pairs(take state: Frozen<State>, tag: Name, order: Choice) -> Sweep {
  claim if succeeds {
    identical(result.state, old state)
      and result.question is :pairs(used, _)
      and used.is_for((old state).chosen(order))
  }

  mods = state.order(order)
  Sweep { tag, question: :pairs(Order(mods), Ranking(state.saved_rules, mods)), state }
}

pub fn Sweep.mods_ranked(self) -> Size {
  match @question {
    :scan(_) | :compare(_, _) => 0
    :triage(_, filter) => filter.ranking.size()
    :pairs(_, ranking) => ranking.size()
  }
}

// The size of the lines that the next batch will go through.
pub fn Sweep.bytes_after(self, progress: Progress) -> Size {
  var bytes: Size = 0
  for row in @state.records_after(progress.last_record) {
    bytes += row.value().bytes
    if bytes >= batch_bytes { break }
  }

  bytes
}

pub fn Sweep.batch_after(self, progress: Progress, max_bytes: Size = batch_bytes) -> Batch {
  // A batch lists exactly the records that it should, from where the last one ended to where the
  // next will begin. So a sweep lists each of them once, and in order.
  claim if @state.is_valid() {
    every name: Name {
      result.reply.records.has(name)
        == (@should_list(name)
          and progress.is_before(name)
          and not (result.next is some(next) and next.is_before(name)))
    }
  }

  // It finds exactly the pairs of mods that have a lost change in those records.
  claim @finds_pairs(progress, result.next, result.pairs)

  claim @can_rely_on(result.learned)
  claim is_ascending(result.reply.records)
  claim if result.next is some(next) {
    next.last_record is some(last)
      and progress.is_before(last)
      and next.reported == progress.reported + result.reply.records.size
  }

  prove every name: Name {
    if @state.is_valid() and not @state.has_record(name) { not @should_list(name) }
  }

  var reply = Reply(@tag), finder = Finder(@known), bytes = 0
  var reported = progress.reported, counted = Counted { accepted: progress.accepted }
  spec var visited = List<Name>()
  for row in @state.records_after(progress.last_record) {
    invariant reported == progress.reported + reply.records.size
    invariant every listed in reply.records {
      every name: Name {
        if _rest.rows_left().has(name) { listed < name }
      }
    }

    invariant if @state.is_valid() {
      every name: Name {
        reply.records.has(name)
          == (@should_list(name) and progress.is_before(name) and not _rest.rows_left().has(name))
      }
    }

    invariant every name: Name {
      visited.has(name)
        == (@state.has_record(name)
          and progress.is_before(name)
          and not _rest.rows_left().has(name))
    }

    // The pairs so far are those of the records that it has visited.
    invariant every blamed: Name, maker: Name {
      @lists(counted.pairs, blamed, maker) == any name in visited { @has_loss(name, blamed, maker) }
    }

    record = row.key()
    if @report(record, edit reply, edit finder, edit counted) { reported += 1 }
    spec visited = visited + [record]
    bytes += row.value().bytes
    if bytes >= max_bytes {
      next = Progress { last_record: record, reported, accepted: counted.accepted }
      proof @visits_find_pairs(visited, progress, next, counted.pairs)
      return Batch { reply, next, learned: finder.learned, pairs: counted.pairs }
    }
  }

  match @question {
    :scan(_) | :compare(_, _) => reply.finish(@state.revision, "records={reported}")
    :triage(_, _) => reply.finish(@state.revision, "records={reported} accepted={counted.accepted}")
    :pairs(_, _) => {}
  }

  proof @visits_find_pairs(visited, progress, none, counted.pairs)
  Batch { reply, next: none, learned: finder.learned, pairs: counted.pairs }
}

// Keeps what one of this sweep's batches learned, for the later ones.
pub fn Sweep.remember(edit self, learned: Known) {
  proved require @can_rely_on(learned)
  claim identical(@state, old @state) and identical(@question, old @question)

  @known.add_all(learned)
}

// Returns false if there's nothing to say about the record.
fn Sweep.report(
  self,
  record: Name,
  edit reply: Reply,
  edit finder: Finder,
  edit counted: Counted,
) -> Bool {
  proved require @can_use(finder)

  claim @can_use(finder)
  claim if @state.is_valid() { result == @should_list(record) }
  claim reply.records == if result { old reply.records + [record] } else { old reply.records }
  claim every blamed: Name, maker: Name {
    @lists(counted.pairs, blamed, maker)
      == (@lists(old counted.pairs, blamed, maker) or @has_loss(record, blamed, maker))
  }

  match @question {
    :scan(order) => {
      found = findings.inspect(@state, order, record, edit finder)
      if not found.has_problems() { return false }
      reply.problems(record, found)
    }
    :triage(order, filter) => {
      (found, accepted) = filter.inspect(@state, order, record, edit finder)
      counted.accepted += accepted
      if not found.has_problems() { return false }
      reply.problems(record, found)
    }
    :pairs(order, ranking) => {
      found = findings.inspect(@state, order, record, edit finder)
      prove every verdict: Verdict {
        found.verdicts.has(verdict)
          == findings.is_verdict_on(@state.history_under(record, order.mods()), verdict)
      }

      counted.pairs.append(pairs.in_record(ranking, found.verdicts))
      return false
    }
    :compare(first_order, second_order) => {
      first = records.resolve(@state.history(record, first_order))
      second = records.resolve(@state.history(record, second_order))
      found = differences.between(first, second) else return false
      reply.differences(record, found, first, second)
    }
  }

  true
}

// ## Listing pairs

// The reply to a PAIRS, which is sent a batch at a time too.
pub type Listing { tag: Name, revision: Int, ranking: Ranking, pairs: List<Pair>, sent: Size = 0 }

// `tally` has the pairs of all of the sweep's batches.
pub fn Sweep.listing(self, tally: Tally) -> Listing {
  ranking = @ranking()
  Listing { tag: @tag, revision: @state.revision, ranking, pairs: tally.sorted(ranking) }
}

// This gives the numbers that its pairs go by.
pub fn Sweep.ranking(self) -> read Ranking {
  :pairs(_, ranking) = @question else panic("the sweep finds pairs")
  ranking
}

pub fn Sweep.paired_order(self) -> read Order {
  :pairs(order, _) = @question else panic("the sweep finds pairs")
  order
}

pub fn Sweep.has_listing(self) -> Bool { @question is :pairs(_, _) }

pub fn Listing.next_batch(edit self, max_pairs: Size = batch_pairs) -> Reply {
  var reply = Reply(@tag)
  batch = @pairs[@sent..].first_items(max_pairs)
  for pair in batch { reply.pair(@ranking, pair) }
  @sent += batch.size
  if not @has_more() { reply.finish(@revision, "pairs={@pairs.size}") }
  reply
}

pub fn Listing.size(self) -> Size { @pairs.size }

pub fn Listing.has_more(self) -> Bool { @sent < @pairs.size }

// ## What's proved

spec fn Sweep.should_list(self, name: Name) -> Bool {
  opaque
  match @question {
    :scan(order) => findings.is_troubled(@state, order, name)
    :triage(order, filter) => is_unsettled(@state, order, name, filter.mod)
    :pairs(_, _) => false
    :compare(first, second) => not differences.end_alike(
      @state.history_under(name, first.mods()),
      @state.history_under(name, second.mods()),
    )
  }
}

pub spec fn Sweep.finds_pairs(self, from: Progress, to: Progress?, found: [Pair]) -> Bool {
  opaque
  if @state.is_valid() {
    every blamed: Name, maker: Name {
      @lists(found, blamed, maker) == any name: Name {
        @has_loss(name, blamed, maker) and is_between(name, from, to)
      }
    }
  }
}

// A record that isn't in the table has no changes to lose.
proof fn Sweep.visits_find_pairs(
  self,
  visited: [Name],
  from: Progress,
  to: Progress?,
  found: [Pair],
) {
  require every name: Name {
    visited.has(name) == (@state.has_record(name) and is_between(name, from, to))
  }

  require every blamed: Name, maker: Name {
    @lists(found, blamed, maker) == any name in visited { @has_loss(name, blamed, maker) }
  }

  claim @finds_pairs(from, to, found)

  prove every name: Name, blamed: Name, maker: Name {
    if @state.is_valid() and @has_loss(name, blamed, maker) { @state.has_record(name) }
  }
}

pub spec fn is_between(name: Name, from: Progress, to: Progress?) -> Bool {
  from.is_before(name) and not (to is some(next) and next.is_before(name))
}

pub spec fn Sweep.has_loss(self, name: Name, blamed: Name, maker: Name) -> Bool {
  opaque
  @question is :pairs(order, _)
    and findings.has_loss(@state.history_under(name, order.mods()), blamed, maker)
}

pub spec fn Sweep.paired_mods(self) -> [Name] {
  if @question is :pairs(order, _) { order.mods() } else { [] }
}

pub spec fn Sweep.numbers_of(self, blamed: Name, maker: Name) -> (Size, Size)? {
  if @question is :pairs(_, ranking) { ranking.numbers_of(blamed, maker) } else { none }
}

pub spec fn Sweep.lists(self, found: [Pair], blamed: Name, maker: Name) -> Bool {
  opaque
  @question is :pairs(_, ranking) and pairs.lists(found, ranking, blamed, maker)
}

// These statuses are true of the pack, under a scan's order. A comparison doesn't use any.
spec fn Question.can_rely_on(self, known: Known, state: State) -> Bool {
  opaque
  if self is :scan(order) | :triage(order, _) | :pairs(order, _) { known.is_true_of(state, order) }
}

pub spec fn Sweep.can_rely_on(self, known: Known) -> Bool { @question.can_rely_on(known, @state) }

spec fn Sweep.can_use(self, finder: Finder) -> Bool {
  if @question is :scan(order) | :triage(order, _) | :pairs(order, _) { finder.fits(@state, order) }
}

// Whether the sweep has yet to reach this record.
pub spec fn Progress.is_before(self, name: Name) -> Bool {
  if @last_record is some(last) { last < name } else { true }
}

spec fn is_ascending(names: [Name]) -> Bool {
  every second in 0..names.size {
    every first in 0..second { names[first] < names[second] }
  }
}
