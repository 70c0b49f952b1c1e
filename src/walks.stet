// The shortest walks between places. They ignore one-ways, since they only say how near two places
// are.
import graph { ShortestPaths }
import ./passages { Passage, Passages, can_walk }
import ./place { Along, Place }

// Whether some route between a junction and a place is exactly that long, ignoring one-ways. It has
// to come in by one end of the place's corridor.
spec fn can_reach(passages: [Passage], junction: Int, place: Place, distance: Int) -> Bool {
  can_walk(passages, junction, place.corridor.from, distance - place.along)
    or can_walk(
      passages,
      junction,
      place.corridor.to,
      distance - (place.corridor.length - place.along),
    )
}

// Whether some route between two places is exactly that long.
pub spec fn can_go(passages: [Passage], start: Place, end: Place, distance: Int) -> Bool {
  (start.corridor == end.corridor and distance == (end.along - start.along).abs())
    or can_reach(passages, start.corridor.from, end, distance - start.along)
    or can_reach(passages, start.corridor.to, end, distance - (start.corridor.length - start.along))
}

spec fn is_shortest(passages: [Passage], start: Place, end: Place, walk: Int?) -> Bool {
  (if walk is some(length) { can_go(passages, start, end, length) }) and every distance: u32 {
    if can_go(passages, start, end, distance) { is_at_most(walk, distance) }
  }
}

pub spec fn is_at_most(walk: Int?, limit: Int) -> Bool { walk is some(length) and length <= limit }

// The shortest walk from `start` to each of `places`, or none where there's no way.
pub fn shortest_walks(passages: Passages, start: Place, places: [Place]) -> List<Int?> {
  claim result.size == places.size
  claim every i, place in places { is_shortest(passages.all, start, place, result[i]) }

  var walks = places.map(place => {
    if place.corridor == start.corridor { some((place.along - start.along).abs()) } else { none }
  })

  [back, ahead] = start.ends()
  shorten_through(passages, back.0, back.1, places, edit walks)
  shorten_through(passages, ahead.0, ahead.1, places, edit walks)
  walks
}

// Shortens each of `walks` that's quicker by way of a junction, which is `walk_there` away.
fn shorten_through(
  passages: Passages,
  junction: Size,
  walk_there: Along,
  places: [Place],
  edit walks: List<Int?>,
) {
  require walks.size == places.size
  claim walks.size == places.size
  claim every i, place in places {
    is_shortened(passages.all, junction, walk_there, place, (old walks)[i], walks[i])
  }

  // The search is costly, and can't help if every place is nearer than the junction is.
  if walks.all(walk => walk is some(known) and known <= walk_there) { return }

  paths = passages.search(junction)
  for index, place in places {
    walk = walk_there + (walk_on(passages, junction, paths, place) else continue)
    walks[index] = min(walks[index] else walk, walk)
  }
}

spec fn is_shortened(
  passages: [Passage],
  junction: Size,
  walk_there: Along,
  place: Place,
  before: Int?,
  after: Int?,
) -> Bool {
  (after == before
      or (after is some(walk) and can_reach(passages, junction, place, walk - walk_there)))
    and (if before is some(walk) { is_at_most(after, walk) })
    and every distance: u32 {
      if can_reach(passages, junction, place, distance - walk_there) { is_at_most(after, distance) }
    }
}

// The shortest walk to a place from the junction that `paths` start at.
fn walk_on(passages: Passages, junction: Size, paths: ShortestPaths, place: Place) -> Int? {
  proved require passages.is_search_from(junction, paths)
  claim if result is some(walk) { can_reach(passages.all, junction, place, walk) }
  claim every distance in 0..=0xffff_ffff {
    if can_reach(passages.all, junction, place, distance) { is_at_most(result, distance) }
  }

  // A walk may come in by either end of the corridor.
  proof passages.costs_are_shortest(junction, paths, place.corridor.from)
  proof passages.costs_are_shortest(junction, paths, place.corridor.to)
  [back, ahead] = place.ends()
  by_back = paths.cost(back.0).map(cost => cost + back.1)
  by_ahead = paths.cost(ahead.0).map(cost => cost + ahead.1)
  if by_back is some(a) and by_ahead is some(b) { min(a, b) } else { by_back else by_ahead }
}
