// Reads one connection's calls. They begin in the order that they arrive, except that a CANCEL goes
// ahead of waiting sweeps. Sweeps take turns with each other and with new calls, and any other call
// is answered before the next is read.
import net
import tasks
import server/listener { Connection, EndReason }
import ./dispatch
import ./protocol { Call }
import ./schedule { Schedule }

const never_woken = tasks.Notify.new()

pub const options: listener.Options = listener.Options {
  idle_timeout: 10m,
  request_read_timeout: 5m,
  shutdown_timeout: 5s,
  files_per_connection: 0,
  memory_per_connection: 1 << 20,
}

pub fn run(edit connection: Connection) {
  var sweeps = Schedule()
  read_calls(edit connection, edit sweeps) catch :closed {
    // A client may close its sending side, and still wait for its answers.
    while not sweeps.is_empty() { take_turn(edit connection, edit sweeps) }
  }
}

fn read_calls(edit connection: Connection, edit sweeps: Schedule) {
  var next_turn = Clock.monotonic()
  loop {
    if not sweeps.is_empty()
        and (Clock.monotonic() >= next_turn or not has_input(edit connection)) {
      began = Clock.monotonic()
      take_turn(edit connection, edit sweeps)

      // Input gets as long as the turn took, so a CANCEL doesn't wait a turn for each line before
      // it.
      ended = Clock.monotonic()
      next_turn = if sweeps.is_empty() { ended } else { ended + (ended - began) }
      if not has_input(edit connection) { continue }
    }

    // This starts the request's time limit afresh. It also lets a shutdown end the connection, so
    // while a sweep is running it's only reached once more input has arrived.
    connection.mark_idle()
    line = connection.read_line(protocol.max_line_size)
    if line.trim().is_empty() { continue }

    // The client may be speaking another protocol, so its later lines mustn't run as commands.
    call =
      protocol.parse_call(line) else return connection.send("* BYE expected a tag and a command\n")

    // An ERR with this tag would pass for the end of the call that's running.
    if sweeps.has(call.tag) {
      return connection.send("* BYE the tag {call.tag} is in use\n")
    }

    queue_or_answer(edit connection, edit sweeps, call)
  }
}

fn has_input(edit connection: Connection) -> Bool {
  connection.wait_for_input_or(never_woken, 0s, () => false) is :input
}

// Only a CANCEL may be answered before the sweeps that were sent ahead of it have begun.
fn queue_or_answer(edit connection: Connection, edit sweeps: Schedule, take call: Call) {
  if call.is_sweep() {
    sweeps.add_waiting(call)
    while sweeps.has_too_many_waiting() { take_turn(edit connection, edit sweeps) }
    return
  }

  while call.command is not :cancel and sweeps.has_waiting() {
    take_turn(edit connection, edit sweeps)
  }

  dispatch.handle(edit connection, edit sweeps, call)
}

// Begins a sweep if one is waiting and there's a place for it, and then runs one batch.
fn take_turn(edit connection: Connection, edit sweeps: Schedule) {
  if sweeps.next_to_begin() is some(call) { dispatch.handle(edit connection, edit sweeps, call) }
  sweeps.run_one_batch(edit connection)
}

pub fn send_goodbye(socket: net.Conn, reason: EndReason) {
  match reason {
    :full => _ = Net.write(socket, "* BYE the server is full\n")
    :idle => _ = Net.write(socket, "* BYE timed out\n")
    :draining => _ = Net.write(socket, "* BYE the server is shutting down\n")
    :too_long => _ = Net.write(socket, "* BYE the line is too long\n")
    :stopped(_) | :closed | :aborted => {}
  }
}
