// What's within a short walk of a place, ignoring one-ways.
import ./passages { Passages }
import ./place { Along, Place }
import ./walks { can_go }

// The places that are within a walk of `radius` from `centre`. The maps have the walks on from the
// two ends of its corridor, to the junctions that are near enough.
pub type Vicinity {
  centre: Place,
  radius: Along,
  by_back: Map<Size, Int>,
  by_ahead: Map<Size, Int>,
}

pub fn Vicinity.new(passages: Passages, centre: Place, radius: Along) -> Vicinity {
  claim every place: Place {
    result.has(place)
      == any distance in 0..=radius { can_go(passages.all, centre, place, distance) }
  }

  [back, ahead] = centre.ends()
  by_back = passages.search_within(back.0, radius - back.1)
  by_ahead = passages.search_within(ahead.0, radius - ahead.1)
  found = Vicinity { centre, radius, by_back, by_ahead }
  prove every place: Place {
    if found.has(place) {
      any distance in 0..=radius { can_go(passages.all, centre, place, distance) }
    }
  } by {
    prove if place.corridor == centre.corridor {
      can_go(passages.all, centre, place, (place.along - centre.along).abs())
    }
  }

  found
}

pub fn Vicinity.has(self, place: Place) -> Bool {
  [back, ahead] = @centre.ends()
  (place.corridor == @centre.corridor and (place.along - @centre.along).abs() <= @radius)
    or reaches(@by_back, place, @radius - back.1)
    or reaches(@by_ahead, place, @radius - ahead.1)
}

// Whether one of these walks to junctions can go on to the place within `limit`.
fn reaches(walks: Map<Size, Int>, place: Place, limit: Int) -> Bool {
  [back, ahead] = place.ends()
  (walks.get(back.0) is some(walk) and walk <= limit - back.1)
    or (walks.get(ahead.0) is some(walk) and walk <= limit - ahead.1)
}
