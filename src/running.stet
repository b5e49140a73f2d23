// A SCAN, a COMPARE, a TRIAGE or a PAIRS that has begun.
import server/listener { Connection }
import ./memory
import ./names { Name }
import ./queries { Sweep }
import ./reply { Reply }
import ./snapshots { Snapshot }
import ./state { State }
import ./tally { Listing, Tally }
import ./work { send, send_report, work_out }

pub unique type Running { pub readonly tag: Name, snapshot: Snapshot, job: Job }

// A PAIRS is tallying and then listing. The others report as they go.
pub type Job = reporting(Sweep) | tallying(Tally) | listing(Listing)

pub fn Running.new<E>(tag: Name, job_for: fn(Frozen<State>) -> Job fails E) -> Running {
  snapshot = Snapshot()
  Running { tag, job: job_for(snapshot.state), snapshot }
}

// What it holds between its turns.
pub fn Running.memory_kept(self) -> Size {
  (mods, pairs) = match @job {
    :reporting(sweep) => (sweep.mods_ranked(), 0)
    :tallying(tally) => (tally.mods_ranked(), tally.size)
    :listing(listing) => (listing.mods_ranked(), listing.size())
  }

  memory.to_rank(mods) + memory.to_sort_pairs(pairs)
}

// Whether that has gone up since it began, and may again.
pub fn Running.is_growing(self) -> Bool { @job is :tallying(tally) and tally.size > 0 }

// Returns false once the whole reply has been sent.
pub fn Running.run_one_batch(edit self, edit connection: Connection) -> Bool {
  match edit @job {
    :reporting(sweep) => {
      bytes = memory.to_sweep(sweep.next_bytes())
      send_report(edit connection, bytes, () => report_one_batch(edit sweep))
      not sweep.is_done()
    }
    :tallying(tally) => {
      memory.when_free(memory.to_sweep(tally.next_bytes()), () => tally_one_batch(edit tally))
      if tally.is_done() { @job = :listing(sort_pairs(@tag, tally)) }
      true
    }
    :listing(listing) => {
      send(edit connection, listing.next_lines())
      listing.has_more()
    }
  }
}

fn report_one_batch(edit sweep: Sweep) -> Reply {
  report = work_out(() => sweep.next_report())
  sweep.move_past(report)
  report.reply
}

fn tally_one_batch(edit tally: Tally) {
  found = work_out(() => tally.find_next())
  tally.add(found)
}

fn sort_pairs(tag: Name, tally: Tally) -> Listing {
  memory.when_free(memory.to_sort_pairs(tally.size), () => work_out(() => Listing(tag, tally)))
}
