import ./helpers { place_in }
import ./plan { CorridorEntry, ExitEntry, JunctionEntry, Plan, StairsEntry, StairsKind }
import ./plans { longest_corridors }
import ./signposts { LegKind }

// Generated plans are small, so that they often have loops, parallel passages and ties.
const junction_count = 6
type Junction = Int where 0 <= it < junction_count
type Short = Int where 1 <= it <= 6
data Hall { from: Junction, to: Junction, length: Short }
data Flight { from: Junction, to: Junction, length: Short, kind: StairsKind, one_way: Bool }
data Door { at: Junction, step_free: Bool }

// Even junctions are on one floor and odd ones on another, so a corridor's `to` may be moved by
// one. So that the plan loads, long one-way stairs lead from each junction to the first exit.
fn plan_of(halls: [Hall], flights: [Flight], doors: [Door]) -> Plan {
  Plan {
    junctions: List.filled_by(junction_count, i => JunctionEntry {
      name: "{i}",
      floor: i8(-1 - i % 2),
    }),
    corridors: List.filled_by(halls.size, i => {
      Hall { from, to, length } = halls[i]
      CorridorEntry {
        id: u16(100 + i),
        from: "{from}",
        to: "{to / 2 * 2 + from % 2}",
        length_cm: length,
      }
    }),
    stairs: flights.map(it => {
      StairsEntry {
        from: "{it.from}",
        to: "{it.to}",
        length_cm: it.length,
        kind: it.kind,
        one_way: it.one_way,
      }
    })
      + List.filled_by(junction_count, i => {
        StairsEntry { from: "{i}", to: "{doors[0].at}", length_cm: 15, one_way: true }
      }),
    exits: List.filled_by(doors.size, i => {
      ExitEntry { id: u16(200 + i), at: "{doors[i].at}", step_free: doors[i].step_free }
    }),
  }
}

fn is_allowed(stairs: StairsEntry, wishes: Wishes) -> Bool {
  not wishes.is_step_free or stairs.kind is :lift | :ramp
}

fn allowed_exits_of(plan: Plan, wishes: Wishes) -> List<ExitEntry> {
  plan.exits
    .filter(it => wishes.exit is none or wishes.exit == it.id)
    .filter(it => it.step_free or not wishes.is_step_free)
}

// The plain version: shortens the walk to each junction by every allowed passage, again and again.
fn plain_walk(plan: Plan, start: CorridorEntry, along: Int, wishes: Wishes) -> Int? {
  var steps =
    plan.corridors.flat_map(it => [(it.from, it.to, it.length_cm), (it.to, it.from, it.length_cm)])
  for it in plan.stairs.filter(stairs => is_allowed(stairs, wishes)) {
    steps.push((it.from, it.to, it.length_cm))
    if not it.one_way { steps.push((it.to, it.from, it.length_cm)) }
  }

  var walks = Map<Text, Int>()
  walks[start.from] = along
  walks[start.to] = min(walks.get(start.to) else start.length_cm, start.length_cm - along)
  for _ in 0..junction_count {
    for (from, to, length) in steps {
      further = (walks.get(from) else continue) + length
      walks[to] = min(walks.get(to) else further, further)
    }
  }

  allowed_exits_of(plan, wishes).filter_map(it => walks.get(it.at)).min()
}

// Follows the legs as a shopper would, with only the plan, and returns the junction where they end.
fn walk_along(plan: Plan, start: CorridorEntry, along: Int, wishes: Wishes, legs: [Leg]) -> Text {
  var at: Text? = if along == 0 {
    start.from
  } else if along == start.length_cm {
    start.to
  } else {
    none
  }

  for leg in legs {
    var (from, to, length) = passage_of(plan, wishes, leg)
    if leg.direction == :towards_from { swap(edit from, edit to) }
    if at is some(junction) {
      expect from == junction and leg.length == length
    } else {
      expect leg.kind == :corridor and leg.number == start.id
      expect leg.length == if leg.direction == :towards_from { along } else { length - along }
    }

    expect plan.junctions.has(JunctionEntry { name: to, floor: leg.floor })
    at = to
  }

  at else panic("the shopper never left their corridor")
}

// The ends and length of the corridor or stairs that a leg names, which it has to be allowed to
// take.
fn passage_of(plan: Plan, wishes: Wishes, leg: Leg) -> (Text, Text, Int) {
  if leg.kind == :corridor {
    corridor = plan.corridors.first_where(it => it.id == leg.number) else panic("no such corridor")
    return (corridor.from, corridor.to, corridor.length_cm)
  }

  stairs = plan.stairs[Int(leg.number) - 1]
  expect leg.kind.name == stairs.kind.name and is_allowed(stairs, wishes)
  expect leg.direction == :towards_to or not stairs.one_way
  (stairs.from, stairs.to, stairs.length_cm)
}

test "a route can be followed to an allowed exit, and none is shorter" (
  hall: Hall,
  more_halls: List<Hall>,
  flights: List<Flight>,
  door: Door,
  more_doors: List<Door>,
) {
  plan = plan_of(
    [hall] + more_halls.first_items(5),
    flights.first_items(12),
    [door] + more_doors.first_items(3),
  )
  walkways = Walkways.of(plan)
  choices = [none] + plan.exits.map(it => some(it.id))
  for start in plan.corridors {
    for along in 0..=start.length_cm {
      place = place_in(walkways, start.id, along)
      expect route(walkways, place, Wishes {})?.way_out == walkways.nearest_exit(place)
      for wishes in choices.flat_map(exit => [
        Wishes { exit },
        Wishes { exit, is_step_free: true },
      ]) {
        found = route(walkways, place, wishes)
        expect found.map(it => Int(it.way_out.walk)) == plain_walk(plan, start, along, wishes)
        Route { way_out, legs } = found else continue
        expect legs.sum(it => it.length) == way_out.walk
        end = walk_along(plan, start, along, wishes, legs)
        expect allowed_exits_of(plan, wishes).any(it => it.id == way_out.exit and it.at == end)
      }
    }
  }
}

test "a shopper who's at an exit has no legs to walk" {
  plan = plan_of([Hall { from: 0, to: 2, length: 5 }], [], [Door { at: 2, step_free: false }])
  walkways = Walkways.of(plan)
  expect route(walkways, place_in(walkways, 100, 5), Wishes { exit: each(none, 200) })
    == Route { way_out: WayOut { exit: 200, walk: 0 }, legs: [] }
}

test "a step-free route ends at the step-free one of two exits that share a junction" {
  doors = [Door { at: 2, step_free: false }, Door { at: 2, step_free: true }]
  walkways = Walkways.of(plan_of([Hall { from: 0, to: 2, length: 5 }], [], doors))
  expect route(walkways, place_in(walkways, 100, 1), Wishes { is_step_free: true })?.way_out
    == WayOut { exit: 201, walk: 4 }
}

test "the longest walk that fits a reply is given, and one that's 1 cm longer isn't" {
  walkways =
    Walkways.of(longest_corridors([ExitEntry { id: 1, at: "0" }, ExitEntry { id: 2, at: "4295" }]))
  expect route(walkways, place_in(walkways, 4294, 967_295), Wishes { exit: 1 }) is some(longest)
    and longest.way_out.walk == 0xffff_ffff
    and longest.legs.size == 4295
  expect route(walkways, place_in(walkways, 4294, 967_296), Wishes { exit: 1 }) is none
}
