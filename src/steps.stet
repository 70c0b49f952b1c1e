// Whether a shopper may really be on the other side of some steps from where they were placed. A
// route that's step-free from that place may not be step-free for them.
import ./place { Along, Place }
import ./vicinity { Vicinity, is_corridor_within }
import ./walkways { Walkways }

// Whether a corridor on the place's floor is within `radius`, but only by stairs or an escalator.
// A passage goes both ways, so these walks ignore one-ways.
pub spec fn is_near_only_by_steps(walkways: Walkways, place: Place, radius: Int) -> Bool {
  step_free =
    walkways.links.filter(it => it.kind is :corridor | :lift | :ramp).map(it => it.passage)
  any corridor in walkways.corridors.values() {
    corridor.floor == place.corridor.floor
      and is_corridor_within(walkways.passages.all, place, radius, corridor)
      and not is_corridor_within(step_free, place, radius, corridor)
  }
}

pub fn is_too_near_steps(walkways: Walkways, place: Place, radius: Along) -> Bool {
  claim result == is_near_only_by_steps(walkways, place, radius)

  near = Vicinity(walkways.passages, place, radius)
  step_free = Vicinity(walkways.step_free_passages, place, radius)

  // Most shoppers are near no steps at all, and this saves a pass over every corridor.
  if step_free.spans(near) { return false }

  walkways.corridors.any((_, corridor) => {
    corridor.floor == place.corridor.floor
      and near.has_part_of(corridor)
      and not step_free.has_part_of(corridor)
  })
}
