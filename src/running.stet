// A SCAN, a COMPARE, a TRIAGE or a PAIRS that has begun.
import server/listener { Connection }
import ./memory
import ./names { Name }
import ./pairs { Tally }
import ./queries { Batch, Listing, Progress, Sweep }
import ./snapshots { Snapshot }
import ./state { State }
import ./work { send, send_report, work_out }

pub unique type Running {
  snapshot: Snapshot,
  sweep: Sweep,
  progress: Progress = Progress {},
  tally: Tally = Tally(),    // what a PAIRS has found so far
  listing: Listing? = none,  // and its reply, once it has been through the records
}

pub fn Running.new<E>(sweep_of: fn(Frozen<State>) -> Sweep fails E) -> Running {
  snapshot = Snapshot()
  Running { sweep: sweep_of(snapshot.state), snapshot }
}

pub fn Running.tag(self) -> read Name { @sweep.tag }

pub fn Running.is_growing(self) -> Bool { @tally.size > 0 }

pub fn Running.memory_kept(self) -> Size {
  memory.to_rank(@sweep.mods_ranked()) + memory.to_sort_pairs(@listing?.size() else @tally.size)
}

// Returns false once the sweep has finished.
pub fn Running.send_batch(edit self, edit connection: Connection) -> Bool {
  if edit @listing is some(listing) {
    send(edit connection, listing.next_batch())
    return listing.has_more()
  }

  var has_more = false
  send_report(edit connection, memory.to_sweep(@sweep.bytes_after(@progress)), () => {
    batch = @advance()
    has_more = batch.next is not none
    batch.reply
  })

  if not has_more and @sweep.has_listing() { @sort_pairs() }
  has_more or @listing is not none
}

fn Running.advance(edit self) -> Batch {
  batch = work_out(() => @sweep.batch_after(@progress))
  prove @sweep.can_rely_on(batch.learned)  // which `remember` requires
  if batch.next is some(next) {
    @sweep.remember(batch.learned)
    @progress = next
  }

  @tally.add(batch.pairs)
  batch
}

fn Running.sort_pairs(edit self) {
  tally = replace(edit @tally, Tally())
  @listing =
    memory.when_free(memory.to_sort_pairs(tally.size), () => work_out(() => @sweep.listing(tally)))
}
