// Where a shopper can walk: corridors that run between junctions, stairs between floors, and exits.
import ./passages { Length, Passage, Passages, max_length }
import ./place { Corridor, CorridorId, Place }
import ./plan { Plan, PlanError, max_stairs }
import ./signposts { Exit, ExitId, Leg, LegKind, Move, Moves, Signposts, can_follow }
import ./way_out { WayOut, best_way, is_nearest }

// A reply has 32 bits for the walk to an exit, which may begin with a whole corridor.
const max_walk_from_junction = 0xffff_ffff - max_length

// Positions are judged by `passages`, which all go both ways. Ways out are found by `moves`.
pub type Walkways {
  pub readonly corridors: Map<CorridorId, Corridor>,
  pub readonly passages: Passages,            // the corridors, and then the stairs
  pub readonly step_free_passages: Passages,  // `step_free_moves`, ignoring one-ways
  pub readonly moves: Moves,
  pub readonly step_free_moves: Moves,
  pub readonly exits: List<Exit>,
  pub readonly signposts: Signposts,  // to the nearest exit, from each junction
}
  claim every id, corridor in @corridors { corridor.id == id }
  claim @step_free_moves.all == @moves.all.filter(it => it.leg.kind is :corridor | :lift | :ramp)
  claim @step_free_passages.all == @step_free_moves.all.map(it => it.passage())
  claim @signposts.moves == @moves.all and @signposts.exits == @exits

// Whether these are the plan's corridors, stairs and exits, with none added, lost or changed.
pub spec fn Walkways.is_loaded_from(self, plan: Plan) -> Bool {
  plan.junctions.all_distinct(it => it.name)
    and plan.has_corridors(@corridors.values())
    and @passages.all.size == @corridors.size + plan.stairs.size
    and every i, it in @corridors.values() {
      @passages.all[i] == Passage { from: it.from, to: it.to, length: it.length }
    }
    and every i, entry in plan.stairs { plan.is_stairs(entry, @passages.all[@corridors.size + i]) }
    and plan.has_exits(@exits)
    and every move: Move { @moves.all.has(move) == plan.allows(move) }
}

spec fn can_get_out(moves: [Move], exits: [Exit], junction: Int) -> Bool {
  any exit in exits {
    any walk: u32 { can_follow(moves, junction, exit.junction, walk) }
  }
}

pub fn Walkways.of(plan: Plan) -> Walkways fails PlanError {
  claim if succeeds { result.is_loaded_from(plan) and plan.stairs.size <= 65_535 }
  claim if succeeds {
    every junction in 0..plan.junctions.size {
      can_get_out(result.moves.all, result.exits, junction)
    }
  }

  if plan.stairs.size > max_stairs { fail :too_many_stairs }
  junctions = number_junctions(plan)
  corridors = check_corridors(plan, junctions)
  var all = corridors.values().map(it => Passage { from: it.from, to: it.to, length: it.length })
  spec level = all
  for done, stairs in plan.stairs {
    invariant all.size == level.size + done and all[..level.size] == level
    invariant every i in 0..done { plan.is_stairs(plan.stairs[i], all[level.size + i]) }

    (from, to) = (junctions.find(stairs.from), junctions.find(stairs.to))
    all.push(Passage { from, to, length: stairs.length_cm })
  }

  passages = Passages(plan.junctions.size, all)
  exits = check_exits(plan, junctions)
  moves = Moves(plan.junctions.size, list_moves(plan, junctions))
  posts = moves.signposts_to(exits)
  for number, junction in plan.junctions {
    invariant every earlier in 0..number { can_get_out(moves.all, exits, earlier) }

    post = posts.at(number) else fail :no_way_out(junction.name)
    if post.walk > max_walk_from_junction { fail :too_far_from_exit(junction.name) }
  }

  step_free_moves = Moves(plan.junctions.size, moves.all.filter(it => it.leg.kind.is_step_free))
  step_free_passages = Passages(plan.junctions.size, step_free_moves.all.map(it => it.passage()))
  Walkways {
    corridors,
    passages,
    step_free_passages,
    moves,
    step_free_moves,
    exits,
    signposts: posts,
  }
}

type JunctionNumbers { by_name: Map<Text, Size> }

fn JunctionNumbers.find(self, name: Str) -> Size fails PlanError {
  @by_name.get(name) else fail :unknown_junction(name)
}

spec fn JunctionNumbers.are_of(self, plan: Plan) -> Bool {
  every name, number in @by_name { plan.is_named(number, name) }
}

fn number_junctions(plan: Plan) -> JunctionNumbers fails PlanError {
  claim if succeeds {
    result.are_of(plan) and plan.junctions.all_distinct(it => it.name)
  }

  var by_name = Map<Text, Size>()
  for number, junction in plan.junctions {
    if by_name.has(junction.name) { fail :repeated_junction(junction.name) }
    by_name[junction.name] = number
  }

  JunctionNumbers { by_name }
}

fn check_corridors(plan: Plan, junctions: JunctionNumbers) -> Map<CorridorId, Corridor>
    fails PlanError {
  proved require junctions.are_of(plan)
  claim if succeeds { plan.has_corridors(result.values()) }
  claim if succeeds {
    every id, corridor in result { corridor.id == id }
  }

  var corridors = Map<CorridorId, Corridor>()
  for done, entry in plan.corridors {
    invariant corridors.size == done
    invariant every i, it in corridors.values() { plan.is_corridor(plan.corridors[i], it) }

    if corridors.has(entry.id) { fail :repeated_corridor(entry.id) }
    from = junctions.find(entry.from)
    to = junctions.find(entry.to)
    floor = plan.junctions[from].floor
    if plan.junctions[to].floor != floor { fail :corridor_changes_floor(entry.id) }
    corridors[entry.id] = Corridor { id: entry.id, floor, from, to, length: entry.length_cm }
  }

  corridors
}

fn check_exits(plan: Plan, junctions: JunctionNumbers) -> List<Exit> fails PlanError {
  proved require junctions.are_of(plan)
  claim if succeeds { plan.has_exits(result) }

  var ids = Set<ExitId>(), exits = List<Exit>()
  for done, entry in plan.exits {
    invariant exits.size == done and exits.all_distinct(it => it.id)
    invariant every i, it in exits { ids.has(it.id) and plan.is_exit(plan.exits[i], it) }

    if not ids.add(entry.id) { fail :repeated_exit(entry.id) }
    exits.push(Exit {
      id: entry.id,
      junction: junctions.find(entry.at),
      is_step_free: entry.step_free,
    })
  }

  exits
}

fn list_moves(plan: Plan, junctions: JunctionNumbers) -> List<Move> fails PlanError {
  proved require junctions.are_of(plan) and plan.junctions.all_distinct(it => it.name)
  claim if succeeds {
    every move: Move { result.has(move) == plan.allows(move) }
  }

  var moves = List<Move>()
  for entry in plan.corridors {
    (from, to) = (junctions.find(entry.from), junctions.find(entry.to))
    moves.extend(both_ways(plan, from, to, entry.length_cm, :corridor, entry.id))
  }

  for index, entry in plan.stairs {
    (from, to) = (junctions.find(entry.from), junctions.find(entry.to))
    [ahead, back] = both_ways(plan, from, to, entry.length_cm, entry.kind.leg_kind, u16(index + 1))
    moves.push(ahead)
    if not entry.one_way { moves.push(back) }
  }

  moves
}

fn both_ways(
  plan: Plan,
  from: Size,
  to: Size,
  length: Length,
  kind: LegKind,
  number: u16,
) -> [Move; 2] {
  ahead = Leg { kind, number, direction: :towards_to, floor: plan.junctions[to].floor, length }
  back = Leg { ..ahead, direction: :towards_from, floor: plan.junctions[from].floor }
  [Move { from, to, leg: ahead }, Move { from: to, to: from, leg: back }]
}

pub spec fn Walkways.is_nearest_exit(self, place: Place, id: ExitId, walk: Int) -> Bool {
  is_nearest(@moves.all, @exits, place, id, walk)
}

pub fn Walkways.nearest_exit(self, place: Place) -> WayOut {
  claim @is_nearest_exit(place, result.exit, result.walk)

  (_, found) = best_way(place, @signposts) else panic("every place has a way out that fits")
  found
}

// Whether the place is on one of these corridors, between its ends.
pub spec fn Walkways.contains(self, place: Place) -> Bool {
  @corridors.values().has(place.corridor) and 0 <= place.along <= place.corridor.length
}
