// One connection's sweeps, which are its SCAN, COMPARE, TRIAGE and PAIRS calls. Those that are
// running get a batch each in turn, and the rest wait for a place.
import server/listener { Connection }
import ./memory
import ./names { Name }
import ./protocol { Call }
import ./refusal { Refusal }
import ./reply
import ./running { Job, Running }
import ./state { State }
import ./work { call_does_not_fit, give_way, send }

const max_running = 32
const max_waiting = 200  // Behind more than this, even a CANCEL isn't read.

pub type Schedule {
  running: Deque<Running> = Deque(),  // in the order of their next turns
  waiting: Deque<Call> = Deque(),
}

pub fn Schedule.new() -> Schedule { Schedule {} }

pub fn Schedule.is_empty(self) -> Bool { @running.is_empty() and @waiting.is_empty() }

pub fn Schedule.has(self, tag: Name) -> Bool {
  @running.any(running => running.tag == tag) or @waiting.any(call => call.tag == tag)
}

pub fn Schedule.cancel(edit self, edit connection: Connection, tag: Name) {
  if not @has(tag) {
    fail Refusal { code: :unknown, message: "no call {tag} is running" }
  }

  @running.retain(running => running.tag != tag)
  @waiting.retain(call => call.tag != tag)
  canceled = Refusal { code: :canceled, message: "the findings are incomplete" }
  send(edit connection, reply.refusal(tag, canceled))
}

// ## Waiting

pub fn Schedule.add_waiting(edit self, take call: Call) { @waiting.push_back(call) }

pub fn Schedule.has_waiting(self) -> Bool { not @waiting.is_empty() }

pub fn Schedule.has_too_many_waiting(self) -> Bool {
  @running.size + @waiting.size > max_running + max_waiting
    or not can_keep(Size(@waiting.map(call => call.arguments.size).sum()))
}

// Removes the call that has waited longest, if there's a place for it.
pub fn Schedule.next_to_begin(edit self) -> Call? {
  if @running.size < max_running { @waiting.pop_front() } else { none }
}

// ## Running

pub fn Schedule.add_running<E>(edit self, tag: Name, job_for: fn(Frozen<State>) -> Job fails E) {
  running = Running(tag, job_for)
  @check_room_for(running)
  @running.push_back(running)
}

// Gives the next sweep its turn. There may be none, if the only one was refused as it began.
pub fn Schedule.run_one_batch(edit self, edit connection: Connection) {
  var next = @running.pop_front() else return
  has_more = {
    if next.is_growing() { @check_room_for(next) }
    next.run_one_batch(edit connection)
  } catch Refusal(refusal) {
    send(edit connection, reply.refusal(next.tag, refusal))
    false
  }

  if has_more { @running.push_back(next) }
  give_way()
}

fn Schedule.check_room_for(self, running: Running) {
  if running.memory_kept() == 0 { return }
  kept = Size(running.memory_kept() + @running.map(other => other.memory_kept()).sum())
  if not can_keep(kept) { fail call_does_not_fit() }
}

// Rankings, pairs and waiting calls stay in the connection's own task, which would be stopped with
// no reply if it ran out of memory. A large task is stopped sooner, so this leaves room for as much
// again.
fn can_keep(bytes: Size) -> Bool { bytes <= memory.small or memory.has_spare(bytes) }
