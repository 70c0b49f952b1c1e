// Plans for the tests of the walkways: one by hand, generated ones, and one that's very long.
import json
import ./passages { max_length }
import ./plan { CorridorEntry, ExitEntry, JunctionEntry, Plan, StairsEntry }
import ./walkways { Walkways }

// On floor -1, exit 1 -- 100 m -- middle -- 30 m -- exit 2. Stairs of 15 m go down from the middle
// to a dead end of 50 m on floor -2.
pub const small_plan = """
  \{
    "junctions": [
      \{"name": "west", "floor": -1}, \{"name": "middle", "floor": -1},
      \{"name": "east", "floor": -1}, \{"name": "below", "floor": -2},
      \{"name": "end", "floor": -2}
    ],
    "corridors": [
      \{"id": 1, "from": "west", "to": "middle", "length_cm": 10000},
      \{"id": 2, "from": "middle", "to": "east", "length_cm": 3000},
      \{"id": 3, "from": "below", "to": "end", "length_cm": 5000}
    ],
    "stairs": [\{"from": "middle", "to": "below", "length_cm": 1500}],
    "exits": [\{"id": 1, "at": "west"}, \{"id": 2, "at": "east"}]
  }
  """

pub fn changed(from: Str, to: Str) -> Walkways {
  Walkways.of(json.decode_strict<Plan>(small_plan.replace(from, to)))
}

// Generated plans are small, so that they often have loops, parallel corridors and ties.
const junction_count = 5
pub type Junction = Int where 0 <= it < junction_count
pub type Short = Int where 1 <= it <= 20
pub data Link { from: Junction, to: Junction, length: Short, one_way: Bool = false }

// Even junctions are on one floor and odd ones on another, so a passage between them is stairs, as
// is one that's one-way. An exit's id is its junction's number.
pub fn plan_of(passages: [Link], exits: Set<Junction>) -> Plan {
  var plan = Plan {
    junctions: List.filled_by(junction_count, i => JunctionEntry { name: "{i}", floor: i8(i % 2) }),
    corridors: [],
    exits: exits.keys().map(at => ExitEntry { id: u16(at), at: "{at}" }),
  }

  for id, passage in passages {
    (from, to, length_cm) = ("{passage.from}", "{passage.to}", passage.length)
    if passage.from % 2 == passage.to % 2 and not passage.one_way {
      plan.corridors.push(CorridorEntry { id: u16(id), from, to, length_cm })
    } else {
      plan.stairs.push(StairsEntry { from, to, length_cm, one_way: passage.one_way })
    }
  }

  plan
}

// A chain through all the junctions, so that any exit can be reached.
pub fn chain(lengths: [Short; 4]) -> List<Link> {
  List.filled_by(4, i => Link { from: i, to: i + 1, length: lengths[i] })
}

pub const unreachable = 1_000_000

// The plain version: shortens the walk to each junction by every passage, again and again.
pub fn plain_walks(passages: [Link], start: Link, along: Int, obeys_one_ways: Bool) -> List<Int> {
  var walks = List.filled(junction_count, unreachable)
  walks[start.from] = along
  walks[start.to] = min(walks[start.to], start.length - along)
  for _ in 0..junction_count {
    for passage in passages {
      walks[passage.to] = min(walks[passage.to], walks[passage.from] + passage.length)
      if passage.one_way and obeys_one_ways { continue }
      walks[passage.from] = min(walks[passage.from], walks[passage.to] + passage.length)
    }
  }

  walks
}

// Junctions "0" to "4295" in a row, 10 km apart, which is further than a reply can say.
pub fn longest_corridors(take exits: List<ExitEntry>) -> Plan {
  Plan {
    junctions: List.filled_by(4296, i => JunctionEntry { name: "{i}", floor: 0 }),
    corridors: List.filled_by(4295, i => {
      CorridorEntry { id: u16(i), from: "{i}", to: "{i + 1}", length_cm: max_length }
    }),
    exits,
  }
}
