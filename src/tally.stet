// The PAIRS call. It tallies each batch's pairs, and once it has them all, lists them.
import ./batches { batch_bytes, Place }
import ./names { Name }
import ./orders { Choice }
import ./pairs { Count, Found, Pair, Pairing }
import ./ranking { Ranking }
import ./reply { Reply }
import ./state { State }

const batch_pairs = 1_000

// ## Tallying

pub type Tally {
  pairing: Pairing,
  place: Place = :start,
  // Each blamed mod has a map of its own, so that no map is slow or costly to grow.
  by_blamed: Map<Size, Map<Size, Count>> = Map(),
  pub readonly size: Size = 0,  // the number of pairs
}

pub fn Tally.new(take state: Frozen<State>, order: Choice) -> Tally {
  claim if succeeds {
    identical(result.pairing.state, old state)
      and result.pairing.order.is_for((old state).chosen(order))
  }

  Tally { pairing: Pairing(state, order) }
}

pub fn Tally.mods_ranked(self) -> Size { @pairing.ranking.size() }

pub fn Tally.is_done(self) -> Bool { @place is :end }

pub fn Tally.next_bytes(self) -> Size { batches.bytes_from(@pairing.state, @place) }

pub fn Tally.find_next(self, max_bytes: Size = batch_bytes) -> Found {
  @pairing.find(@place, max_bytes)
}

pub fn Tally.add(edit self, found: Found) {
  for pair in found.pairs {
    edit total = @by_blamed.get_or_insert(pair.blamed, Map()).get_or_insert(pair.maker, Count {})
    if total.records == 0 { @size += 1 }
    total.changes += pair.count.changes
    total.records += pair.count.records
  }

  @place = found.next
}

// Most changes come first, with ties in byte order of the blamed mod and then the maker.
fn Tally.sorted(self) -> List<Pair> {
  ranking = @pairing.ranking
  by_name = List.filled_by(ranking.size(), mod => Size(mod)).sorted_by(mod => ranking.name(mod))
  var places = List.filled(by_name.size, 0)
  for place, mod in by_name { places[mod] = place }

  var pairs = List<Pair>()
  pairs.reserve(@size)
  for blamed in by_name {
    makers = @by_blamed.get(blamed) else continue
    var its_pairs = makers.map((maker, count) => Pair { blamed, maker, count })
    its_pairs.sort_by_int(pair => places[pair.maker])
    pairs.append(its_pairs)
  }

  pairs.sort_by_int(pair => -pair.count.changes)
  pairs
}

// ## Listing

// The reply, which is sent a batch at a time too.
pub type Listing { tag: Name, revision: Int, ranking: Ranking, pairs: List<Pair>, sent: Size = 0 }

pub fn Listing.new(tag: Name, tally: Tally) -> Listing {
  require tally.is_done()

  pairing = tally.pairing
  Listing { tag, revision: pairing.state.revision, ranking: pairing.ranking, pairs: tally.sorted() }
}

pub fn Listing.mods_ranked(self) -> Size { @ranking.size() }

pub fn Listing.size(self) -> Size { @pairs.size }

pub fn Listing.has_more(self) -> Bool { @sent < @pairs.size }

pub fn Listing.next_lines(edit self, max_pairs: Size = batch_pairs) -> Reply {
  var reply = Reply(@tag)
  batch = @pairs[@sent..].first_items(max_pairs)
  for pair in batch { reply.pair(@ranking, pair) }
  @sent += batch.size
  if not @has_more() { reply.finish(@revision, "pairs={@pairs.size}") }
  reply
}
