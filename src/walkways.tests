import json
import ./helpers { place_in }
import ./plan { ExitEntry }
import ./plans {
  Junction, Link, Short, chain, changed, longest_corridors, plain_walks, plan_of, small_plan,
  unreachable,
}

test "a plan that makes no sense is refused" {
  expect changed(`"name": "end"`, `"name": "west"`) fails PlanError.repeated_junction("west")
  expect changed(`"id": 3`, `"id": 1`) fails PlanError.repeated_corridor(1)
  expect changed(`"id": 2, "at"`, `"id": 1, "at"`) fails PlanError.repeated_exit(1)
  expect changed(`"to": "end"`, `"to": "x"`) fails PlanError.unknown_junction("x")
  expect changed(`"to": "below"`, `"to": "x"`) fails PlanError.unknown_junction("x")
  expect changed(`"at": "east"`, `"at": "x"`) fails PlanError.unknown_junction("x")
  expect changed(`"to": "end"`, `"to": "east"`) fails PlanError.corridor_changes_floor(3)
  expect changed(`"to": "below"`, `"to": "east"`) fails PlanError.no_way_out("below")
}

test "a plan is refused if a junction's only way out is against a one-way" {
  expect changed("1500", `1500, "one_way": true`) fails PlanError.no_way_out("below")
}

test "stairs have one of four kinds, and are plain stairs if they don't say" {
  expect json.decode_strict<Plan>(small_plan).stairs[0].kind == :stairs
  for kind in ["stairs", "escalator", "lift", "ramp"] {
    plan = json.decode_strict<Plan>(small_plan.replace("1500", "1500, \"kind\": \"{kind}\""))
    expect plan.stairs[0].kind.name == kind
  }

  expect changed(
    "1500",
    each(`1500, "kind": "slide"`, `1500, "kind": "corridor"`),
  ) fails json.Error { .. }
}

test "an exit is step-free only if it says so" {
  walkways = changed(`"at": "east"`, `"at": "east", "step_free": true`)
  expect walkways.exits.map(it => it.is_step_free) == [false, true]
}

test "a plan may have 65,535 stairs, and no more" {
  var plan = json.decode_strict<Plan>(small_plan)
  plan.stairs = List.filled(65_535, plan.stairs[0])
  _ = Walkways.of(plan)
  plan.stairs.push(plan.stairs[0])
  expect Walkways.of(plan) fails PlanError.too_many_stairs
}

test "a walk that wouldn't fit in a reply is refused" {
  expect Walkways.of(longest_corridors([
    ExitEntry { id: 1, at: "0" },
  ])) fails PlanError.too_far_from_exit("4294")
}

test "a walk between two places is the shortest there is, even against a one-way" (
  lengths: [Short; 4],
  more: List<Link>,
  start_along: Short,
  end_along: Short,
) {
  passages = chain(lengths) + more
  walkways = Walkways.of(plan_of(passages, Set.of([Junction(0)])))
  for start_id, start_corridor in walkways.corridors {
    start = place_in(walkways, start_id, start_along % (start_corridor.length + 1))
    to_junctions = plain_walks(passages, passages[start_id], start.along, obeys_one_ways: false)
    ends = walkways.corridors.map((id, it) => place_in(walkways, id, end_along % (it.length + 1)))
    for index, walk in walkways.walks(start, ends) {
      end = ends[index]
      passage = passages[end.corridor.id]
      direct = if end.corridor.id == start_id {
        (end.along - start.along).abs()
      } else {
        unreachable
      }

      by_from = to_junctions[passage.from] + end.along
      by_to = to_junctions[passage.to] + passage.length - end.along
      expect walk == min(direct, min(by_from, by_to))
      expect walkways.walks(start, [end]) == [walk]  // Alone, it may need no search.
    }
  }
}

type Radius = Int where 0 <= it <= 60

test "a vicinity has just the places that are within its radius" (
  lengths: [Short; 4],
  more: List<Link>,
  centre_along: Short,
  radius: Radius,
) {
  walkways = Walkways.of(plan_of(chain(lengths) + more, Set.of([Junction(0)])))
  places = walkways.corridors.values().flat_map(it => {
    List.filled_by(it.length + 1, along => place_in(walkways, it.id, along))
  })

  for id, corridor in walkways.corridors {
    centre = place_in(walkways, id, centre_along % (corridor.length + 1))
    nearby = walkways.vicinity(centre, radius)
    expect places.map(place => nearby.has(place))
      == walkways.walks(centre, places).map(walk => walk is some(length) and length <= radius)
  }
}

test "there's no walk between passages that aren't joined" {
  passages = [Link { from: 0, to: 2, length: 9 }, Link { from: 1, to: 3, length: 9 }]
  walkways = Walkways.of(plan_of(passages, Set.of([Junction(0), 1, 4])))
  expect walkways.walks(place_in(walkways, 0, 1), [
    place_in(walkways, 1, 1),
    place_in(walkways, 0, 9),
  ]) == [none, 8]
  expect not walkways.vicinity(place_in(walkways, 0, 1), max_length).has(place_in(walkways, 1, 1))
}
