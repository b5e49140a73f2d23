// Handles one connection. Calls begin in the order that they arrive, except that a CANCEL goes
// ahead of waiting sweeps. Sweeps take turns with each other and with new calls, and any other call
// is answered before the next is read.
import net
import tasks
import server/listener { Connection, EndReason }
import server/saved_state
import ./memory
import ./names { Name }
import ./pairs { Tally }
import ./protocol { Call, Request }
import ./queries { Batch, Listing, Progress, Sweep }
import ./refusal { Refusal }
import ./reply
import ./snapshots { Snapshot }
import ./state { database, State }
import ./uploads
import ./work { call_does_not_fit, give_way, send, send_report, work_out }
import ./writes

const max_sweeps = 32    // for one connection. The next waits until one has finished.
const max_waiting = 200  // Behind more than this, even a CANCEL isn't read.
const never_woken = tasks.Notify.new()

pub const options: listener.Options = listener.Options {
  idle_timeout: 10m,
  request_read_timeout: 5m,
  shutdown_timeout: 5s,
  files_per_connection: 0,
  memory_per_connection: 1 << 20,
}

unique type Running {
  snapshot: Snapshot,
  sweep: Sweep,
  progress: Progress = Progress {},
  tally: Tally = Tally(),    // what a PAIRS has found so far
  listing: Listing? = none,  // and its reply, once it has been through the records
}

type Session {
  running: Deque<Running> = Deque(),  // in the order of their next turns
  waiting: Deque<Call> = Deque(),     // the sweeps that have yet to begin
}

pub fn run(edit connection: Connection) {
  var session = Session {}
  session.read_calls(edit connection) catch :closed {
    // A client may close its sending side, and still wait for its answers.
    while session.has_sweeps() { session.take_turn(edit connection) }
  }
}

fn Session.read_calls(edit self, edit connection: Connection) {
  var next_turn = Clock.monotonic()
  loop {
    if @has_sweeps() and (Clock.monotonic() >= next_turn or not has_input(edit connection)) {
      began = Clock.monotonic()
      @take_turn(edit connection)

      // Input gets as long as the turn took, so a CANCEL doesn't wait a turn for each line before
      // it.
      ended = Clock.monotonic()
      next_turn = if @has_sweeps() { ended + (ended - began) } else { ended }
      if not has_input(edit connection) { continue }
    }

    // This starts the request's time limit afresh. It also lets a shutdown end the connection, so
    // while a sweep is running it's only reached once more input has arrived.
    connection.mark_idle()
    line = connection.read_line(protocol.max_line_size)
    if line.trim().is_empty() { continue }

    // The client may be speaking another protocol, so its later lines mustn't run as commands.
    call =
      protocol.parse_call(line) else return connection.send("* BYE expected a tag and a command\n")

    // An ERR with this tag would pass for the end of the call that's running.
    if @is_in_use(call.tag) {
      return connection.send("* BYE the tag {call.tag} is in use\n")
    }

    @admit(edit connection, call)
  }
}

fn has_input(edit connection: Connection) -> Bool {
  connection.wait_for_input_or(never_woken, 0s, () => false) is :input
}

// Only a CANCEL may begin before the sweeps that were sent ahead of it.
fn Session.admit(edit self, edit connection: Connection, take call: Call) {
  if call.is_sweep() {
    @waiting.push_back(call)
    while @has_too_many_waiting() { @take_turn(edit connection) }
    return
  }

  while call.command is not :cancel and not @waiting.is_empty() { @take_turn(edit connection) }
  @begin(edit connection, call)
}

fn Session.begin(edit self, edit connection: Connection, call: Call) {
  {
    request = call.request() catch refusal {
      if call.command is :upload { uploads.skip(edit connection) }
      fail refusal
    }

    @carry_out(edit connection, call.tag, request)
  } catch Refusal(refusal) {
    send(edit connection, reply.refusal(call.tag, refusal))
  }
}

fn Session.carry_out(edit self, edit connection: Connection, tag: Name, request: Request) {
  // No other call saves anything, so comparing orders leaves the saved one alone.
  claim if request is not :upload(_)
      | :drop(_)
      | :reorder(_, _)
      | :prefer(_)
      | :unprefer(_)
      | :accept(_, _) {
    saved_state.Database.change never called
  }

  answer = match request {
    :upload(mod) => reply.ok(tag, uploads.receive(edit connection, mod))
    :drop(mod) => reply.ok(tag, writes.drop(mod))
    :reorder(order, revision) => reply.ok(tag, writes.reorder(order, revision))
    :prefer(preference) => reply.ok(tag, writes.prefer(preference))
    :unprefer(preference) => reply.ok(tag, writes.unprefer(preference))
    :accept(order, revision) => writes.accept(tag, order, revision)
    :list_mods => reply.mods(tag, database.state())
    :show_order => reply.order(tag, database.state())
    :list_rules => {
      snapshot = Snapshot()
      return send_report(
        edit connection,
        memory.to_list(snapshot.state.saved_rules.size()),
        () => work_out(() => reply.rules(tag, snapshot.state)),
      )
    }
    :explain(record, order) => {
      snapshot = Snapshot()
      return send_report(
        edit connection,
        memory.to_explain(snapshot.state.record_bytes(record)),
        () => work_out(() => queries.explain(snapshot.state, tag, record, order)),
      )
    }
    :scan(order) => return @start(state => queries.scan(state, tag, order))
    :compare(first, second) => {
      return @start(state => queries.compare(state, tag, first, second))
    }
    :pairs(order) => {
      return @start(state => work_out(() => queries.find_pairs(state, tag, order)))
    }
    :triage(order, mod) => {
      return @start(state => work_out(() => queries.triage(state, tag, order, mod)))
    }
    :sort(order) => {
      snapshot = Snapshot()
      work_out(() => queries.sort(snapshot.state, tag, order))
    }
    :cancel(other) => {
      @cancel(edit connection, other)
      reply.ok(tag, database.state().revision)
    }
  }

  send(edit connection, answer)
}

// ## Sweeps

fn Session.has_sweeps(self) -> Bool { not @running.is_empty() or not @waiting.is_empty() }

fn Session.is_in_use(self, tag: Name) -> Bool {
  @running.any(running => running.sweep.tag == tag) or @waiting.any(call => call.tag == tag)
}

fn Session.has_too_many_waiting(self) -> Bool {
  @running.size + @waiting.size > max_sweeps + max_waiting
    or not can_keep(Size(@waiting.map(call => call.arguments.size).sum()))
}

fn Session.start<E>(edit self, sweep_of: fn(Frozen<State>) -> Sweep fails E) {
  snapshot = Snapshot()
  running = Running { sweep: sweep_of(snapshot.state), snapshot }
  @check_room_for(running)
  @running.push_back(running)
}

fn Session.check_room_for(self, running: Running) {
  if running.memory_kept() == 0 { return }
  kept = Size(running.memory_kept() + @running.map(other => other.memory_kept()).sum())
  if not can_keep(kept) { fail call_does_not_fit() }
}

// Rankings, pairs and waiting calls stay in the connection's own task, which would be stopped with
// no reply if it ran out of memory. A large task is stopped sooner, so this leaves room for as much
// again.
fn can_keep(bytes: Size) -> Bool { bytes <= memory.small or memory.has_spare(bytes) }

fn Running.memory_kept(self) -> Size {
  memory.to_rank(@sweep.mods_ranked()) + memory.to_sort_pairs(@listing?.size() else @tally.size)
}

fn Session.take_turn(edit self, edit connection: Connection) {
  if @running.size < max_sweeps and @waiting.pop_front() is some(call) {
    @begin(edit connection, call)
  }

  // The only one may have been refused.
  var turn = @running.pop_front() else return
  has_more = {
    if turn.tally.size > 0 { @check_room_for(turn) }
    turn.send_batch(edit connection)
  } catch Refusal(refusal) {
    send(edit connection, reply.refusal(turn.sweep.tag, refusal))
    false
  }

  if has_more { @running.push_back(turn) }
  give_way()
}

// Returns false once the sweep has finished.
fn Running.send_batch(edit self, edit connection: Connection) -> Bool {
  if edit @listing is some(listing) {
    send(edit connection, listing.next_batch())
    return listing.has_more()
  }

  var has_more = false
  send_report(edit connection, memory.to_sweep(@sweep.bytes_after(@progress)), () => {
    batch = @advance()
    has_more = batch.next is not none
    batch.reply
  })

  if not has_more and @sweep.has_listing() { @sort_pairs() }
  has_more or @listing is not none
}

fn Running.advance(edit self) -> Batch {
  batch = work_out(() => @sweep.batch_after(@progress))
  prove @sweep.can_rely_on(batch.learned)  // which `remember` requires
  if batch.next is some(next) {
    @sweep.remember(batch.learned)
    @progress = next
  }

  @tally.add(batch.pairs)
  batch
}

fn Running.sort_pairs(edit self) {
  tally = replace(edit @tally, Tally())
  @listing =
    memory.when_free(memory.to_sort_pairs(tally.size), () => work_out(() => @sweep.listing(tally)))
}

fn Session.cancel(edit self, edit connection: Connection, tag: Name) {
  if not @is_in_use(tag) {
    fail Refusal { code: :unknown, message: "no call {tag} is running" }
  }

  @running.retain(running => running.sweep.tag != tag)
  @waiting.retain(call => call.tag != tag)
  canceled = Refusal { code: :canceled, message: "the findings are incomplete" }
  send(edit connection, reply.refusal(tag, canceled))
}

pub fn send_goodbye(socket: net.Conn, reason: EndReason) {
  match reason {
    :full => _ = Net.write(socket, "* BYE the server is full\n")
    :idle => _ = Net.write(socket, "* BYE timed out\n")
    :draining => _ = Net.write(socket, "* BYE the server is shutting down\n")
    :too_long => _ = Net.write(socket, "* BYE the line is too long\n")
    :stopped(_) | :closed | :aborted => {}
  }
}
