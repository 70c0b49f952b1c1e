// What's within a short walk of a place, ignoring one-ways.
import ./passages { Passage, Passages, Start, can_walk }
import ./place { Along, Corridor, Place }
import ./walks { can_go }

// `walks` has the shortest walk from `centre` to each junction that's within `radius`.
pub type Vicinity { centre: Place, radius: Along, walks: Map<Size, Int> }

pub fn Vicinity.new(passages: Passages, centre: Place, radius: Along) -> Vicinity {
  claim every place: Place {
    result.has(place)
      == any distance in 0..=radius { can_go(passages.all, centre, place, distance) }
  }

  claim every corridor: Corridor {
    result.has_part_of(corridor) == is_corridor_within(passages.all, centre, radius, corridor)
  }

  [back, ahead] = centre.ends()
  starts = [Start { junction: back.0, walk: back.1 }, Start { junction: ahead.0, walk: ahead.1 }]
  found = Vicinity { centre, radius, walks: passages.search_within(starts, radius) }
  prove every place: Place {
    if found.has(place) {
      any distance in 0..=radius { can_go(passages.all, centre, place, distance) }
    }
  } by {
    prove if place.corridor == centre.corridor {
      can_go(passages.all, centre, place, (place.along - centre.along).abs())
    }
  }

  found
}

pub fn Vicinity.has(self, place: Place) -> Bool {
  [back, ahead] = place.ends()
  (place.corridor == @centre.corridor and (place.along - @centre.along).abs() <= @radius)
    or (@walks.get(back.0) is some(walk) and walk <= @radius - back.1)
    or (@walks.get(ahead.0) is some(walk) and walk <= @radius - ahead.1)
}

pub fn Vicinity.has_part_of(self, corridor: Corridor) -> Bool {
  corridor == @centre.corridor or @walks.has(corridor.from) or @walks.has(corridor.to)
}

// Whether it has the other's own corridor and all of its junctions.
pub fn Vicinity.spans(self, other: Vicinity) -> Bool {
  claim every corridor: Corridor {
    if result and other.has_part_of(corridor) { @has_part_of(corridor) }
  }

  @centre.corridor == other.centre.corridor
    and other.walks.all((junction, _) => @walks.has(junction))
}

// A walk to any other corridor than the place's own has to come in by one of its ends.
pub spec fn is_corridor_within(
  passages: [Passage],
  place: Place,
  radius: Int,
  corridor: Corridor,
) -> Bool {
  corridor == place.corridor
    or is_junction_within(passages, place, radius, corridor.from)
    or is_junction_within(passages, place, radius, corridor.to)
}

spec fn is_junction_within(passages: [Passage], place: Place, radius: Int, junction: Size) -> Bool {
  corridor = place.corridor
  any walk in 0..=radius - place.along { can_walk(passages, corridor.from, junction, walk) }
    or any walk in 0..=radius - (corridor.length - place.along) {
      can_walk(passages, corridor.to, junction, walk)
    }
}
