import json
import ./helpers { place_in }
import ./plan { Plan }
import ./plans { Junction, Link, Short, chain, changed, plain_walks, plan_of, small_plan }
import ./walkways { Walkways }

test "the nearest exit may be behind, ahead or up the stairs" {
  walkways = Walkways.of(json.decode_strict<Plan>(small_plan))
  expect walkways.nearest_exit(place_in(walkways, 1, 0)) == WayOut { exit: 1, walk: 0 }
  expect walkways.nearest_exit(place_in(walkways, 1, 6400)) == WayOut { exit: 1, walk: 6400 }
  expect walkways.nearest_exit(place_in(walkways, 1, 6600)) == WayOut { exit: 2, walk: 6400 }
  expect walkways.nearest_exit(place_in(walkways, 3, 5000)) == WayOut { exit: 2, walk: 9500 }
}

test "the nearest exit is never against a one-way" {
  shortcut = `"stairs": [{"from": "west", "to": "end", "length_cm": 100, "one_way": true}, `
  down = changed(`"stairs": [`, shortcut)
  expect down.nearest_exit(place_in(down, 3, 5000)) == WayOut { exit: 2, walk: 9500 }

  up = changed(`"stairs": [`, shortcut.replace(`"west", "to": "end"`, `"end", "to": "west"`))
  expect up.nearest_exit(place_in(up, 3, 5000)) == WayOut { exit: 1, walk: 100 }
}

test "no exit is a shorter walk than the one given" (
  lengths: [Short; 4],
  more: List<Link>,
  exit: Junction,
  more_exits: List<Junction>,
) {
  passages = chain(lengths) + more
  exits = Set.of(more_exits + [exit])
  walkways = Walkways.of(plan_of(passages, exits))
  for id, corridor in walkways.corridors {
    for along in 0..=corridor.length {
      walks = plain_walks(passages, passages[id], along, obeys_one_ways: true)
      given = walkways.nearest_exit(place_in(walkways, id, along))
      expect exits.has(Int(given.exit)) and walks[given.exit] == given.walk
      expect exits.all(other => walks[other] >= given.walk)
    }
  }
}
