// Runs a call's work within the memory that's free and without holding up other connections, and
// sends what it finds.
import cores
import tasks
import server/listener { Connection, EndReason }
import ./memory
import ./refusal { Refusal }
import ./reply { Reply }

// Lets other connections run meanwhile, and refuses the call if it runs out of memory.
pub fn work_out<R: Copy + Owned, E: Copy>(query: pure fn() -> R fails E) -> R {
  answer = tasks.isolated(() => cores.compute(query)) catch tasks.StopReport(report) {
    if report.reason is not :memory { fail EndReason.aborted }
    fail call_does_not_fit()
  }

  answer else fail EndReason.aborted
}

pub fn call_does_not_fit() -> Refusal {
  Refusal { code: :busy, message: "the server doesn't have the memory for this call" }
}

// Sends a report, once the `bytes` of memory that it takes to make it are free. A large report
// keeps its share until it's been read, and a small one doesn't let a slow client hold up others.
pub fn send_report<E>(edit connection: Connection, bytes: Size, report: fn() -> Reply fails E) {
  unsent = memory.when_free(bytes, () => {
    lines = report()
    if lines.text.size <= memory.small { return some(lines) }
    send(edit connection, lines)
    none
  })

  if unsent is some(lines) { send(edit connection, lines) }
}

// Nothing is held back, since the next call may wait for the disk or work for a long time.
pub fn send(edit connection: Connection, lines: Reply) {
  connection.send(lines.text)
  connection.flush()
}

// A long call does this after each batch.
pub fn give_way() {
  if Turns.give_way() is not :go_on { fail EndReason.aborted }
}

// Work takes no time in a simulation, so a test that needs a slow call provides one that sleeps.
pub port Turns {
  give_way() within forever -> go_on | stop
}

type QuickTurns {}

QuickTurns is Turns {
  fn give_way(self) -> Turns.give_way {
    if tasks.yield_now() { :go_on } else { :stop }
  }
}

default Turns = QuickTurns {}
