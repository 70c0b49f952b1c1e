// Whether a shopper may really be on the other side of some steps from where they were placed. A
// route that's step-free from that place may not be step-free for them.
import ./passages { Passage, Passages, can_walk }
import ./place { Along, Corridor, Place }
import ./walkways { Walkways }

// Whether a corridor on the place's floor is within `radius`, but only by stairs or an escalator.
// A passage goes both ways, so these walks ignore one-ways.
pub spec fn is_near_only_by_steps(walkways: Walkways, place: Place, radius: Int) -> Bool {
  step_free =
    walkways.links.filter(it => it.kind is :corridor | :lift | :ramp).map(it => it.passage)
  any corridor in walkways.corridors.values() {
    corridor.floor == place.corridor.floor
      and is_corridor_within(walkways.passages.all, place, radius, corridor)
      and not is_corridor_within(step_free, place, radius, corridor)
  }
}

// A walk to any other corridor than the place's own has to come in by one of its ends.
spec fn is_corridor_within(
  passages: [Passage],
  place: Place,
  radius: Int,
  corridor: Corridor,
) -> Bool {
  corridor == place.corridor
    or is_junction_within(passages, place, radius, corridor.from)
    or is_junction_within(passages, place, radius, corridor.to)
}

spec fn is_junction_within(passages: [Passage], place: Place, radius: Int, junction: Size) -> Bool {
  corridor = place.corridor
  any walk in 0..=radius - place.along { can_walk(passages, corridor.from, junction, walk) }
    or any walk in 0..=radius - (corridor.length - place.along) {
      can_walk(passages, corridor.to, junction, walk)
    }
}

pub fn is_too_near_steps(walkways: Walkways, place: Place, radius: Along) -> Bool {
  claim result == is_near_only_by_steps(walkways, place, radius)

  near = junctions_within(walkways.passages, place, radius)
  step_free = junctions_within(walkways.step_free_passages, place, radius)

  // This keeps the claim's proof quick.
  prove every corridor in walkways.corridors.values() {
    corridor == place.corridor
      or (has_an_end(near, corridor)
          == is_corridor_within(walkways.passages.all, place, radius, corridor)
        and has_an_end(step_free, corridor)
          == is_corridor_within(walkways.step_free_passages.all, place, radius, corridor))
  }

  // Most shoppers are near no steps at all, and this saves a pass over every corridor.
  if step_free.has_all(near) { return false }

  walkways.corridors.any((_, corridor) => {
    corridor.floor == place.corridor.floor
      and corridor != place.corridor
      and has_an_end(near, corridor)
      and not has_an_end(step_free, corridor)
  })
}

fn has_an_end(junctions: Set<Size>, corridor: Corridor) -> Bool {
  junctions.has(corridor.from) or junctions.has(corridor.to)
}

fn junctions_within(passages: Passages, place: Place, radius: Along) -> Set<Size> {
  claim every junction: Size {
    result.has(junction) == is_junction_within(passages.all, place, radius, junction)
  }

  back = junctions_past(passages, place.corridor.from, radius - place.along)
  ahead =
    junctions_past(passages, place.corridor.to, radius - (place.corridor.length - place.along))
  back.union(ahead)
}

fn junctions_past(passages: Passages, start: Size, limit: Int) -> Set<Size> {
  claim every junction: Size {
    result.has(junction) == any walk in 0..=limit { can_walk(passages.all, start, junction, walk) }
  }

  Set.of(passages.search_within(start, limit).filter((_, walk) => walk <= limit).keys())
}
