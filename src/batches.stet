// A call that goes through all of the records does so in the order of their names, a batch at a
// time. That lets calls take turns, and keeps each from running faster than its client reads.
import ./names { Name }
import ./state { State }

// A batch ends once its records' lines add up to this, which is about a millisecond of work.
pub const batch_bytes = 16 << 10

// How far a call has got through the records.
pub type Place = start | after(record: Name) | end

// `next` is where the next batch begins.
pub data Batch { records: List<Name>, next: Place }

// The size of the lines in the batch that begins there, which decides the memory that it needs.
pub fn bytes_from(state: State, place: Place) -> Size {
  var bytes: Size = 0
  for row in state.records_after(place.last_record()) {
    bytes += row.value().bytes
    if bytes >= batch_bytes { break }
  }

  bytes
}

pub fn batch_from(state: State, place: Place, max_bytes: Size) -> Batch {
  claim result.begins_at(state, place)

  var records = List<Name>(), bytes: Size = 0
  for row in state.records_after(place.last_record()) {
    invariant is_ascending(records)
    invariant every listed in records {
      every name: Name {
        if _rest.rows_left().has(name) { listed < name }
      }
    }

    invariant every name: Name {
      records.has(name)
        == (state.has_record(name) and place.is_before(name) and not _rest.rows_left().has(name))
    }

    records.push(row.key())
    bytes += row.value().bytes
    if bytes >= max_bytes { return Batch { records, next: :after(row.key()) } }
  }

  Batch { records, next: :end }
}

fn Place.last_record(self) -> Name? {
  require self is not :end

  if self is :after(record) { record } else { none }
}

// ## What's proved

// It has exactly the records from `place` to where the next batch begins, once each and in order.
pub spec fn Batch.begins_at(self, state: State, place: Place) -> Bool {
  is_ascending(@records) and place.leads_to(@next) and every name: Name {
    @records.has(name) == (state.has_record(name) and is_between(name, place, @next))
  }
}

// Whether a call that has got this far has yet to reach the record.
pub spec fn Place.is_before(self, name: Name) -> Bool {
  match self {
    :start => true
    :after(last) => last < name
    :end => false
  }
}

// The next place is further on.
pub spec fn Place.leads_to(self, next: Place) -> Bool {
  next is :end or (next is :after(last) and @is_before(last))
}

pub spec fn is_between(name: Name, from: Place, to: Place) -> Bool {
  from.is_before(name) and not to.is_before(name)
}

pub spec fn is_ascending(names: [Name]) -> Bool {
  every second in 0..names.size {
    every first in 0..second { names[first] < names[second] }
  }
}
