import json
import ./helpers { place_in }
import ./plan { CorridorEntry, ExitEntry, JunctionEntry, StairsEntry }

// On floor -1, exit 1 -- 100 m -- middle -- 30 m -- exit 2. Stairs of 15 m go down from the middle
// to a dead end of 50 m on floor -2.
const small_plan = """
  \{
    "junctions": [
      \{"name": "west", "floor": -1}, \{"name": "middle", "floor": -1},
      \{"name": "east", "floor": -1}, \{"name": "below", "floor": -2},
      \{"name": "end", "floor": -2}
    ],
    "corridors": [
      \{"id": 1, "from": "west", "to": "middle", "length_cm": 10000},
      \{"id": 2, "from": "middle", "to": "east", "length_cm": 3000},
      \{"id": 3, "from": "below", "to": "end", "length_cm": 5000}
    ],
    "stairs": [\{"from": "middle", "to": "below", "length_cm": 1500}],
    "exits": [\{"id": 1, "at": "west"}, \{"id": 2, "at": "east"}]
  }
  """

fn changed(from: Str, to: Str) -> Walkways {
  Walkways.of(json.decode_strict<Plan>(small_plan.replace(from, to)))
}

test "the nearest exit may be behind, ahead or up the stairs" {
  walkways = Walkways.of(json.decode_strict<Plan>(small_plan))
  expect walkways.nearest_exit(place_in(walkways, 1, 0)) == WayOut { exit: 1, walk: 0 }
  expect walkways.nearest_exit(place_in(walkways, 1, 6400)) == WayOut { exit: 1, walk: 6400 }
  expect walkways.nearest_exit(place_in(walkways, 1, 6600)) == WayOut { exit: 2, walk: 6400 }
  expect walkways.nearest_exit(place_in(walkways, 3, 5000)) == WayOut { exit: 2, walk: 9500 }
}

test "a plan that makes no sense is refused" {
  expect changed(`"name": "end"`, `"name": "west"`) fails PlanError.repeated_junction("west")
  expect changed(`"id": 3`, `"id": 1`) fails PlanError.repeated_corridor(1)
  expect changed(`"id": 2, "at"`, `"id": 1, "at"`) fails PlanError.repeated_exit(1)
  expect changed(`"to": "end"`, `"to": "x"`) fails PlanError.unknown_junction("x")
  expect changed(`"to": "below"`, `"to": "x"`) fails PlanError.unknown_junction("x")
  expect changed(`"at": "east"`, `"at": "x"`) fails PlanError.unknown_junction("x")
  expect changed(`"to": "end"`, `"to": "east"`) fails PlanError.corridor_changes_floor(3)
  expect changed(`"to": "below"`, `"to": "east"`) fails PlanError.no_way_out("below")
}

test "the nearest exit is never against a one-way" {
  shortcut = `"stairs": [{"from": "west", "to": "end", "length_cm": 100, "one_way": true}, `
  down = changed(`"stairs": [`, shortcut)
  expect down.nearest_exit(place_in(down, 3, 5000)) == WayOut { exit: 2, walk: 9500 }

  up = changed(`"stairs": [`, shortcut.replace(`"west", "to": "end"`, `"end", "to": "west"`))
  expect up.nearest_exit(place_in(up, 3, 5000)) == WayOut { exit: 1, walk: 100 }
}

test "a plan is refused if a junction's only way out is against a one-way" {
  expect changed("1500", `1500, "one_way": true`) fails PlanError.no_way_out("below")
}

test "stairs have one of four kinds, and are plain stairs if they don't say" {
  expect json.decode_strict<Plan>(small_plan).stairs[0].kind == :stairs
  for kind in ["stairs", "escalator", "lift", "ramp"] {
    plan = json.decode_strict<Plan>(small_plan.replace("1500", "1500, \"kind\": \"{kind}\""))
    expect plan.stairs[0].kind.name == kind
  }

  expect changed(
    "1500",
    each(`1500, "kind": "slide"`, `1500, "kind": "corridor"`),
  ) fails json.Error { .. }
}

test "an exit is step-free only if it says so" {
  walkways = changed(`"at": "east"`, `"at": "east", "step_free": true`)
  expect walkways.exits.map(it => it.is_step_free) == [false, true]
}

test "a plan may have 65,535 stairs, and no more" {
  var plan = json.decode_strict<Plan>(small_plan)
  plan.stairs = List.filled(65_535, plan.stairs[0])
  _ = Walkways.of(plan)
  plan.stairs.push(plan.stairs[0])
  expect Walkways.of(plan) fails PlanError.too_many_stairs
}

test "a walk that wouldn't fit in a reply is refused" {
  plan = Plan {
    junctions: List.filled_by(4296, i => JunctionEntry { name: "{i}", floor: 0 }),
    corridors: List.filled_by(4295, i => {
      CorridorEntry { id: u16(i), from: "{i}", to: "{i + 1}", length_cm: max_length }
    }),
    exits: [ExitEntry { id: 1, at: "0" }],
  }

  expect Walkways.of(plan) fails PlanError.too_far_from_exit("4294")
}

// Generated plans are small, so that they often have loops, parallel corridors and ties.
const junction_count = 5
type Junction = Int where 0 <= it < junction_count
type Short = Int where 1 <= it <= 20
data Link { from: Junction, to: Junction, length: Short, one_way: Bool = false }

// Even junctions are on one floor and odd ones on another, so a passage between them is stairs, as
// is one that's one-way. An exit's id is its junction's number.
fn plan_of(passages: [Link], exits: Set<Junction>) -> Plan {
  var plan = Plan {
    junctions: List.filled_by(junction_count, i => JunctionEntry { name: "{i}", floor: i8(i % 2) }),
    corridors: [],
    exits: exits.keys().map(at => ExitEntry { id: u16(at), at: "{at}" }),
  }

  for id, passage in passages {
    (from, to, length_cm) = ("{passage.from}", "{passage.to}", passage.length)
    if passage.from % 2 == passage.to % 2 and not passage.one_way {
      plan.corridors.push(CorridorEntry { id: u16(id), from, to, length_cm })
    } else {
      plan.stairs.push(StairsEntry { from, to, length_cm, one_way: passage.one_way })
    }
  }

  plan
}

const unreachable = 1_000_000

// The plain version: shortens the walk to each junction by every passage, again and again.
fn plain_walks(passages: [Link], start: Link, along: Int, obeys_one_ways: Bool) -> List<Int> {
  var walks = List.filled(junction_count, unreachable)
  walks[start.from] = along
  walks[start.to] = min(walks[start.to], start.length - along)
  for _ in 0..junction_count {
    for passage in passages {
      walks[passage.to] = min(walks[passage.to], walks[passage.from] + passage.length)
      if passage.one_way and obeys_one_ways { continue }
      walks[passage.from] = min(walks[passage.from], walks[passage.to] + passage.length)
    }
  }

  walks
}

// A chain through all the junctions, so that any exit can be reached.
fn chain(lengths: [Short; 4]) -> List<Link> {
  List.filled_by(4, i => Link { from: i, to: i + 1, length: lengths[i] })
}

test "no exit is a shorter walk than the one given" (
  lengths: [Short; 4],
  more: List<Link>,
  exit: Junction,
  more_exits: List<Junction>,
) {
  passages = chain(lengths) + more
  exits = Set.of(more_exits + [exit])
  walkways = Walkways.of(plan_of(passages, exits))
  for id, corridor in walkways.corridors {
    for along in 0..=corridor.length {
      walks = plain_walks(passages, passages[id], along, obeys_one_ways: true)
      given = walkways.nearest_exit(place_in(walkways, id, along))
      expect exits.has(Int(given.exit)) and walks[given.exit] == given.walk
      expect exits.all(other => walks[other] >= given.walk)
    }
  }
}

test "a walk between two places is the shortest there is, even against a one-way" (
  lengths: [Short; 4],
  more: List<Link>,
  start_along: Short,
  end_along: Short,
) {
  passages = chain(lengths) + more
  walkways = Walkways.of(plan_of(passages, Set.of([Junction(0)])))
  for start_id, start_corridor in walkways.corridors {
    start = place_in(walkways, start_id, start_along % (start_corridor.length + 1))
    to_junctions = plain_walks(passages, passages[start_id], start.along, obeys_one_ways: false)
    ends = walkways.corridors.map((id, it) => place_in(walkways, id, end_along % (it.length + 1)))
    for index, walk in walkways.walks(start, ends) {
      end = ends[index]
      passage = passages[end.corridor.id]
      direct = if end.corridor.id == start_id {
        (end.along - start.along).abs()
      } else {
        unreachable
      }

      by_from = to_junctions[passage.from] + end.along
      by_to = to_junctions[passage.to] + passage.length - end.along
      expect walk == min(direct, min(by_from, by_to))
      expect walkways.walks(start, [end]) == [walk]  // Alone, it may need no search.
    }
  }
}

type Radius = Int where 0 <= it <= 60

test "a vicinity has just the places that are within its radius" (
  lengths: [Short; 4],
  more: List<Link>,
  centre_along: Short,
  radius: Radius,
) {
  walkways = Walkways.of(plan_of(chain(lengths) + more, Set.of([Junction(0)])))
  places = walkways.corridors.values().flat_map(it => {
    List.filled_by(it.length + 1, along => place_in(walkways, it.id, along))
  })

  for id, corridor in walkways.corridors {
    centre = place_in(walkways, id, centre_along % (corridor.length + 1))
    nearby = walkways.vicinity(centre, radius)
    expect places.map(place => nearby.has(place))
      == walkways.walks(centre, places).map(walk => walk is some(length) and length <= radius)
  }
}

test "there's no walk between passages that aren't joined" {
  passages = [Link { from: 0, to: 2, length: 9 }, Link { from: 1, to: 3, length: 9 }]
  walkways = Walkways.of(plan_of(passages, Set.of([Junction(0), 1, 4])))
  expect walkways.walks(place_in(walkways, 0, 1), [
    place_in(walkways, 1, 1),
    place_in(walkways, 0, 9),
  ]) == [none, 8]
  expect not walkways.vicinity(place_in(walkways, 0, 1), max_length).has(place_in(walkways, 1, 1))
}
