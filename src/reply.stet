// Writes the lines that a client is sent.
import ./accepting { Plan }
import ./differences { Differences }
import ./findings { Dangling, Findings, Orphan, Verdict }
import ./names { Name }
import ./orders
import ./pairs { Pair }
import ./ranking { Ranking }
import ./records { Record, Status, Step }
import ./refusal { Refusal }
import ./rules { ModPair }
import ./sorting { Proposal }
import ./state { State }

// Some of the lines that answer one call.
pub type Reply {
  tag: Name,
  pub readonly text: Text = "",
  pub readonly records: ProofOnly<List<Name>> = proof_only([]),  // those that have a RECORD line
}

pub fn Reply.new(tag: Name) -> Reply { Reply { tag } }

fn Reply.line(edit self, line: Str) { @text.add("{@tag} {line}\n") }

pub fn Reply.finish(edit self, revision: Int, details: Str = "") {
  @line(
    if details.is_empty() { "OK revision={revision}" } else { "OK revision={revision} {details}" }
  )
}

// ## Whole replies

pub fn ok(tag: Name, revision: Int, details: Str = "") -> Reply {
  var reply = Reply(tag)
  reply.finish(revision, details)
  reply
}

pub fn refusal(tag: Name, why: Refusal) -> Reply {
  var reply = Reply(tag)
  reply.line("ERR {why.code.name} {why.message}")
  reply
}

pub fn mods(tag: Name, state: State) -> Reply {
  var reply = Reply(tag)
  for (name, summary) in state.mods.all().to_list() {
    reply.line("MOD {name} records={summary.records} changes={summary.changes}")
  }

  reply.finish(state.revision, "mods={state.mods.size()}")
  reply
}

pub fn order(tag: Name, state: State) -> Reply {
  ok(tag, state.revision, "order={orders.spelling(state.saved_order)}")
}

pub fn rules(tag: Name, state: State) -> Reply {
  var reply = Reply(tag)
  for row in state.saved_rules.all() { reply.rule(row.key()) }
  reply.finish(state.revision, "rules={state.saved_rules.size()}")
  reply
}

// This is for once the plan has been applied, which makes the next revision.
pub fn accepted(tag: Name, plan: Plan) -> Reply {
  var reply = Reply(tag)
  for key in plan.rules { reply.rule(key) }
  for (blamed, maker) in plan.skipped { reply.line("SKIPPED {blamed} OVER {maker}") }
  reply.finish(plan.revision + 1, "added={plan.rules.size}")
  reply
}

fn Reply.rule(edit self, key: ModPair) { @line("RULE {key.0} OVER {key.1}") }

pub fn proposal(tag: Name, revision: Int, proposed: Proposal) -> Reply {
  var reply = Reply(tag)
  for move in proposed.moves { reply.line("MOVED {move.mod} AFTER {move.after}") }
  reply.finish(revision, "order={orders.spelling(proposed.order)}")
  reply
}

// ## Pairs

pub fn Reply.pair(edit self, ranking: Ranking, pair: Pair) {
  blamed = ranking.name(pair.blamed)
  maker = ranking.name(pair.maker)
  (changes, records) = (pair.count.changes, pair.count.records)
  standing = pair.standing(ranking).word
  @line("PAIR {blamed} OVER {maker} changes={changes} records={records} {standing}")
}

// ## Records

fn Reply.begin_record(edit self, name: Name) {
  @line("RECORD {name}")
  @records = proof_only(@records + [name])
}

pub fn Reply.explain(edit self, name: Name, found: Findings) {
  @begin_record(name)
  @line(status_line(found.record.status))
  for line in found.record.winners.map((_, step) => value_line(step)).sorted() { @line(line) }
  for verdict in found.verdicts { @line(verdict_line(verdict)) }
  @warnings(found)
}

pub fn Reply.problems(edit self, name: Name, found: Findings) {
  claim @records == old @records + [name]

  @begin_record(name)
  for verdict in found.verdicts {
    if verdict.loss is not none { @line(verdict_line(verdict)) }
  }

  @warnings(found)
}

fn Reply.warnings(edit self, found: Findings) {
  for line in found.orphans.map(orphan_line).sorted() { @line(line) }
  for line in found.dangling.map(dangling_line).sorted() { @line(line) }
}

pub fn Reply.differences(edit self, name: Name, found: Differences, first: Record, second: Record) {
  claim @records == old @records + [name]

  @begin_record(name)
  @side("FIRST", found, first)
  @side("SECOND", found, second)
}

fn Reply.side(edit self, side: Str, found: Differences, record: Record) {
  if found.in_status { @line("{side} {status_line(record.status)}") }
  lines = found.slots.filter_map(slot => record.winners.get(slot).map(value_line))
  for line in lines.sorted() { @line("{side} {line}") }
}

fn status_line(status: Status) -> Text {
  match status {
    :original => "ORIGINAL"
    :added(by) => "ADDED BY {by}"
    :deleted(by) => "DELETED BY {by}"
  }
}

fn value_line(winner: Step) -> Text {
  match winner.change {
    :set(field, value) => "FIELD {field} {value.spelling()} FROM {winner.mod}"
    :append(list, item) => "ITEM {list} {item.spelling()} FROM {winner.mod}"
    :remove(list, item) => "REMOVED {list} {item.spelling()} BY {winner.mod}"
    :add | :delete => panic("only a change to a slot can win it")
  }
}

// A LOST line doesn't repeat the winning value, or one long value could be sent thousands of times.
fn verdict_line(verdict: Verdict) -> Text {
  change = "{verdict.step.mod} {verdict.step.change.spelling()}"
  loss = verdict.loss else return "KEPT {change}"
  "LOST {change} {loss.cause.name.upper_ascii()} BY {loss.by}"
}

fn orphan_line(orphan: Orphan) -> Text {
  "ORPHANED {value_line(orphan.step)} UNLOADED {orphan.unloaded}"
}

fn dangling_line(dangling: Dangling) -> Text {
  match dangling.absence {
    :deleted(by) => "DANGLING {value_line(dangling.step)} DELETED BY {by}"
    :missing(mod) => "DANGLING {value_line(dangling.step)} UNLOADED {mod}"
  }
}
