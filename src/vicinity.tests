import ./helpers { place_in }
import ./plans { Junction, Link, Short, chain, plan_of }
import ./walks { shortest_walks }
import ./walkways { Walkways }

type Radius = Int where 0 <= it <= 60

test "a vicinity has just the places that are within its radius" (
  lengths: [Short; 4],
  more: List<Link>,
  centre_along: Short,
  radius: Radius,
) {
  walkways = Walkways.of(plan_of(chain(lengths) + more, Set.of([Junction(0)])))
  places = walkways.corridors.values().flat_map(it => {
    List.filled_by(it.length + 1, along => place_in(walkways, it.id, along))
  })

  for id, corridor in walkways.corridors {
    centre = place_in(walkways, id, centre_along % (corridor.length + 1))
    nearby = Vicinity(walkways.passages, centre, radius)
    expect places.map(place => nearby.has(place))
      == shortest_walks(walkways.passages, centre, places)
        .map(walk => walk is some(length) and length <= radius)
    for _, other in walkways.corridors {
      expect nearby.has_part_of(other) == places.any(it => it.corridor == other and nearby.has(it))
    }
  }
}
