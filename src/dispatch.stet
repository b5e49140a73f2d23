// Hands each call to the code for its command.
import server/listener { Connection }
import server/saved_state
import ./memory
import ./names { Name }
import ./protocol { Call, Request }
import ./queries
import ./refusal { Refusal }
import ./reply
import ./schedule { Schedule }
import ./snapshots { Snapshot }
import ./state { database }
import ./tally { Tally }
import ./uploads
import ./work { send, send_report, work_out }
import ./writes

// Sends the call's reply or its refusal. A sweep only joins those that are running, and replies as
// it gets its turns.
pub fn handle(edit connection: Connection, edit sweeps: Schedule, call: Call) {
  {
    request = call.request() catch refusal {
      if call.command is :upload { uploads.skip(edit connection) }
      fail refusal
    }

    carry_out(edit connection, edit sweeps, call.tag, request)
  } catch Refusal(refusal) {
    send(edit connection, reply.refusal(call.tag, refusal))
  }
}

fn carry_out(edit connection: Connection, edit sweeps: Schedule, tag: Name, request: Request) {
  // No other call saves anything, so comparing orders leaves the saved one alone.
  claim if request is not :upload(_)
      | :drop(_)
      | :reorder(_, _)
      | :prefer(_)
      | :unprefer(_)
      | :accept(_, _) {
    saved_state.Database.change never called
  }

  answer = match request {
    :upload(mod) => reply.ok(tag, uploads.receive(edit connection, mod))
    :drop(mod) => reply.ok(tag, writes.drop(mod))
    :reorder(order, revision) => reply.ok(tag, writes.reorder(order, revision))
    :prefer(preference) => reply.ok(tag, writes.prefer(preference))
    :unprefer(preference) => reply.ok(tag, writes.unprefer(preference))
    :accept(order, revision) => writes.accept(tag, order, revision)
    :list_mods => reply.mods(tag, database.state())
    :show_order => reply.order(tag, database.state())
    :list_rules => {
      snapshot = Snapshot()
      return send_report(
        edit connection,
        memory.to_list(snapshot.state.saved_rules.size()),
        () => work_out(() => reply.rules(tag, snapshot.state)),
      )
    }
    :explain(record, order) => {
      snapshot = Snapshot()
      return send_report(
        edit connection,
        memory.to_explain(snapshot.state.record_bytes(record)),
        () => work_out(() => queries.explain(snapshot.state, tag, record, order)),
      )
    }
    :scan(order) => {
      return sweeps.add_running(tag, state => :reporting(queries.scan(state, tag, order)))
    }
    :compare(first, second) => {
      return sweeps.add_running(
        tag,
        state => :reporting(queries.compare(state, tag, first, second)),
      )
    }
    :triage(order, mod) => {
      return sweeps.add_running(
        tag,
        state => :reporting(work_out(() => queries.triage(state, tag, order, mod))),
      )
    }
    :pairs(order) => {
      return sweeps.add_running(tag, state => :tallying(work_out(() => Tally(state, order))))
    }
    :sort(order) => {
      snapshot = Snapshot()
      work_out(() => queries.sort(snapshot.state, tag, order))
    }
    :cancel(other) => {
      sweeps.cancel(edit connection, other)
      reply.ok(tag, database.state().revision)
    }
  }

  send(edit connection, answer)
}
