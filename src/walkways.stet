// Where a shopper can walk: corridors that run between junctions, stairs between floors, and exits.
import graph { ShortestPaths }
import ./passages { Length, Passage, Passages, can_walk, max_length }
import ./place { Along, Corridor, CorridorId, Place }
import ./plan { Plan, PlanError, max_stairs }
import ./signposts { Exit, ExitId, Leg, LegKind, Move, Moves, Signposts, can_follow }
import ./way_out { WayOut, best_way, is_nearest }

// A reply has 32 bits for the walk to an exit, which may begin with a whole corridor.
const max_walk_from_junction = 0xffff_ffff - max_length

// Positions are judged by `passages`, which all go both ways. Ways out are found by `moves`.
pub type Walkways {
  pub readonly corridors: Map<CorridorId, Corridor>,
  pub readonly passages: Passages,            // the corridors, and then the stairs
  pub readonly step_free_passages: Passages,  // `step_free_moves`, ignoring one-ways
  pub readonly moves: Moves,
  pub readonly step_free_moves: Moves,
  pub readonly exits: List<Exit>,
  pub readonly signposts: Signposts,  // to the nearest exit, from each junction
}
  claim every id, corridor in @corridors { corridor.id == id }
  claim @step_free_moves.all == @moves.all.filter(it => it.leg.kind is :corridor | :lift | :ramp)
  claim @step_free_passages.all == @step_free_moves.all.map(it => it.passage())
  claim @signposts.moves == @moves.all and @signposts.exits == @exits

// Whether these are the plan's corridors, stairs and exits, with none added, lost or changed.
pub spec fn Walkways.is_loaded_from(self, plan: Plan) -> Bool {
  plan.junctions.all_distinct(it => it.name)
    and plan.has_corridors(@corridors.values())
    and @passages.all.size == @corridors.size + plan.stairs.size
    and every i, it in @corridors.values() {
      @passages.all[i] == Passage { from: it.from, to: it.to, length: it.length }
    }
    and every i, entry in plan.stairs { plan.is_stairs(entry, @passages.all[@corridors.size + i]) }
    and plan.has_exits(@exits)
    and every move: Move { @moves.all.has(move) == plan.allows(move) }
}

spec fn can_get_out(moves: [Move], exits: [Exit], junction: Int) -> Bool {
  any exit in exits {
    any walk: u32 { can_follow(moves, junction, exit.junction, walk) }
  }
}

pub fn Walkways.of(plan: Plan) -> Walkways fails PlanError {
  claim if succeeds { result.is_loaded_from(plan) and plan.stairs.size <= 65_535 }
  claim if succeeds {
    every junction in 0..plan.junctions.size {
      can_get_out(result.moves.all, result.exits, junction)
    }
  }

  if plan.stairs.size > max_stairs { fail :too_many_stairs }
  junctions = number_junctions(plan)
  corridors = check_corridors(plan, junctions)
  var all = corridors.values().map(it => Passage { from: it.from, to: it.to, length: it.length })
  spec level = all
  for done, stairs in plan.stairs {
    invariant all.size == level.size + done and all[..level.size] == level
    invariant every i in 0..done { plan.is_stairs(plan.stairs[i], all[level.size + i]) }

    (from, to) = (junctions.find(stairs.from), junctions.find(stairs.to))
    all.push(Passage { from, to, length: stairs.length_cm })
  }

  passages = Passages(plan.junctions.size, all)
  exits = check_exits(plan, junctions)
  moves = Moves(plan.junctions.size, list_moves(plan, junctions))
  posts = moves.signposts_to(exits)
  for number, junction in plan.junctions {
    invariant every earlier in 0..number { can_get_out(moves.all, exits, earlier) }

    post = posts.at(number) else fail :no_way_out(junction.name)
    if post.walk > max_walk_from_junction { fail :too_far_from_exit(junction.name) }
  }

  step_free_moves = Moves(plan.junctions.size, moves.all.filter(it => it.leg.kind.is_step_free))
  step_free_passages = Passages(plan.junctions.size, step_free_moves.all.map(it => it.passage()))
  Walkways {
    corridors,
    passages,
    step_free_passages,
    moves,
    step_free_moves,
    exits,
    signposts: posts,
  }
}

type JunctionNumbers { by_name: Map<Text, Size> }

fn JunctionNumbers.find(self, name: Str) -> Size fails PlanError {
  @by_name.get(name) else fail :unknown_junction(name)
}

spec fn JunctionNumbers.are_of(self, plan: Plan) -> Bool {
  every name, number in @by_name { plan.is_named(number, name) }
}

fn number_junctions(plan: Plan) -> JunctionNumbers fails PlanError {
  claim if succeeds {
    result.are_of(plan) and plan.junctions.all_distinct(it => it.name)
  }

  var by_name = Map<Text, Size>()
  for number, junction in plan.junctions {
    if by_name.has(junction.name) { fail :repeated_junction(junction.name) }
    by_name[junction.name] = number
  }

  JunctionNumbers { by_name }
}

fn check_corridors(plan: Plan, junctions: JunctionNumbers) -> Map<CorridorId, Corridor>
    fails PlanError {
  proved require junctions.are_of(plan)
  claim if succeeds { plan.has_corridors(result.values()) }
  claim if succeeds {
    every id, corridor in result { corridor.id == id }
  }

  var corridors = Map<CorridorId, Corridor>()
  for done, entry in plan.corridors {
    invariant corridors.size == done
    invariant every i, it in corridors.values() { plan.is_corridor(plan.corridors[i], it) }

    if corridors.has(entry.id) { fail :repeated_corridor(entry.id) }
    from = junctions.find(entry.from)
    to = junctions.find(entry.to)
    floor = plan.junctions[from].floor
    if plan.junctions[to].floor != floor { fail :corridor_changes_floor(entry.id) }
    corridors[entry.id] = Corridor { id: entry.id, floor, from, to, length: entry.length_cm }
  }

  corridors
}

fn check_exits(plan: Plan, junctions: JunctionNumbers) -> List<Exit> fails PlanError {
  proved require junctions.are_of(plan)
  claim if succeeds { plan.has_exits(result) }

  var ids = Set<ExitId>(), exits = List<Exit>()
  for done, entry in plan.exits {
    invariant exits.size == done and exits.all_distinct(it => it.id)
    invariant every i, it in exits { ids.has(it.id) and plan.is_exit(plan.exits[i], it) }

    if not ids.add(entry.id) { fail :repeated_exit(entry.id) }
    exits.push(Exit {
      id: entry.id,
      junction: junctions.find(entry.at),
      is_step_free: entry.step_free,
    })
  }

  exits
}

fn list_moves(plan: Plan, junctions: JunctionNumbers) -> List<Move> fails PlanError {
  proved require junctions.are_of(plan) and plan.junctions.all_distinct(it => it.name)
  claim if succeeds {
    every move: Move { result.has(move) == plan.allows(move) }
  }

  var moves = List<Move>()
  for entry in plan.corridors {
    (from, to) = (junctions.find(entry.from), junctions.find(entry.to))
    moves.extend(both_ways(plan, from, to, entry.length_cm, :corridor, entry.id))
  }

  for index, entry in plan.stairs {
    (from, to) = (junctions.find(entry.from), junctions.find(entry.to))
    [ahead, back] = both_ways(plan, from, to, entry.length_cm, entry.kind.leg_kind, u16(index + 1))
    moves.push(ahead)
    if not entry.one_way { moves.push(back) }
  }

  moves
}

fn both_ways(
  plan: Plan,
  from: Size,
  to: Size,
  length: Length,
  kind: LegKind,
  number: u16,
) -> [Move; 2] {
  ahead = Leg { kind, number, direction: :towards_to, floor: plan.junctions[to].floor, length }
  back = Leg { ..ahead, direction: :towards_from, floor: plan.junctions[from].floor }
  [Move { from, to, leg: ahead }, Move { from: to, to: from, leg: back }]
}

pub spec fn Walkways.is_nearest_exit(self, place: Place, id: ExitId, walk: Int) -> Bool {
  is_nearest(@moves.all, @exits, place, id, walk)
}

pub fn Walkways.nearest_exit(self, place: Place) -> WayOut {
  claim @is_nearest_exit(place, result.exit, result.walk)

  (_, found) = best_way(place, @signposts) else panic("every place has a way out that fits")
  found
}

// Whether some route between a junction and a place is exactly that long, ignoring one-ways. It has
// to come in by one end of the place's corridor.
pub spec fn Walkways.can_reach(self, junction: Int, place: Place, distance: Int) -> Bool {
  can_walk(@passages.all, junction, place.corridor.from, distance - place.along)
    or can_walk(
      @passages.all,
      junction,
      place.corridor.to,
      distance - (place.corridor.length - place.along),
    )
}

// Whether some route between two places is exactly that long.
pub spec fn Walkways.can_go(self, start: Place, end: Place, distance: Int) -> Bool {
  (start.corridor == end.corridor and distance == (end.along - start.along).abs())
    or @can_reach(start.corridor.from, end, distance - start.along)
    or @can_reach(start.corridor.to, end, distance - (start.corridor.length - start.along))
}

pub spec fn Walkways.is_shortest(self, start: Place, end: Place, walk: Int?) -> Bool {
  (if walk is some(length) { @can_go(start, end, length) }) and every distance: u32 {
    if @can_go(start, end, distance) { is_at_most(walk, distance) }
  }
}

pub spec fn is_at_most(walk: Int?, limit: Int) -> Bool { walk is some(length) and length <= limit }

// The shortest walk from `start` to each of `places`, or none where there's no way.
pub fn Walkways.walks(self, start: Place, places: [Place]) -> List<Int?> {
  claim result.size == places.size
  claim every i, place in places { @is_shortest(start, place, result[i]) }

  var walks = places.map(place => {
    if place.corridor == start.corridor { some((place.along - start.along).abs()) } else { none }
  })

  [back, ahead] = start.ends()
  @shorten_through(back.0, back.1, places, edit walks)
  @shorten_through(ahead.0, ahead.1, places, edit walks)
  walks
}

// Shortens each of `walks` that's quicker by way of a junction, which is `walk_there` away.
fn Walkways.shorten_through(
  self,
  junction: Size,
  walk_there: Along,
  places: [Place],
  edit walks: List<Int?>,
) {
  require walks.size == places.size
  claim walks.size == places.size
  claim every i, place in places {
    @is_shortened(junction, walk_there, place, (old walks)[i], walks[i])
  }

  // The search is costly, and can't help if every place is nearer than the junction is.
  if walks.all(walk => walk is some(known) and known <= walk_there) { return }

  paths = @passages.search([junction])
  for index, place in places {
    walk = walk_there + (@walk_on(junction, paths, place) else continue)
    walks[index] = min(walks[index] else walk, walk)
  }
}

spec fn Walkways.is_shortened(
  self,
  junction: Size,
  walk_there: Along,
  place: Place,
  before: Int?,
  after: Int?,
) -> Bool {
  (after == before or (after is some(walk) and @can_reach(junction, place, walk - walk_there)))
    and (if before is some(walk) { is_at_most(after, walk) })
    and every distance: u32 {
      if @can_reach(junction, place, distance - walk_there) { is_at_most(after, distance) }
    }
}

// The shortest walk to a place from the junction that `paths` start at.
fn Walkways.walk_on(self, junction: Size, paths: ShortestPaths, place: Place) -> Int? {
  proved require @passages.is_search_from([junction], paths)
  claim if result is some(walk) { @can_reach(junction, place, walk) }
  claim every distance in 0..=0xffff_ffff {
    if @can_reach(junction, place, distance) { is_at_most(result, distance) }
  }

  proof @passages.costs_are_shortest(junction, paths, place.corridor.from)
  proof @passages.costs_are_shortest(junction, paths, place.corridor.to)
  [back, ahead] = place.ends()
  by_back = paths.cost(back.0).map(cost => cost + back.1)
  by_ahead = paths.cost(ahead.0).map(cost => cost + ahead.1)
  if by_back is some(a) and by_ahead is some(b) { min(a, b) } else { by_back else by_ahead }
}

// The places that are within a walk of `radius` from `centre`. The maps have the walks on from the
// two ends of its corridor, to the junctions that are near enough.
pub type Vicinity {
  centre: Place,
  radius: Along,
  by_back: Map<Size, Int>,
  by_ahead: Map<Size, Int>,
}

pub fn Walkways.vicinity(self, centre: Place, radius: Along) -> Vicinity {
  claim every place: Place {
    result.has(place) == any distance in 0..=radius { @can_go(centre, place, distance) }
  }

  [back, ahead] = centre.ends()
  by_back = @passages.search_within(back.0, radius - back.1)
  by_ahead = @passages.search_within(ahead.0, radius - ahead.1)
  found = Vicinity { centre, radius, by_back, by_ahead }
  prove every place: Place {
    if found.has(place) {
      any distance in 0..=radius { @can_go(centre, place, distance) }
    }
  } by {
    prove if place.corridor == centre.corridor {
      @can_go(centre, place, (place.along - centre.along).abs())
    }
  }

  found
}

pub fn Vicinity.has(self, place: Place) -> Bool {
  [back, ahead] = @centre.ends()
  (place.corridor == @centre.corridor and (place.along - @centre.along).abs() <= @radius)
    or reaches(@by_back, place, @radius - back.1)
    or reaches(@by_ahead, place, @radius - ahead.1)
}

// Whether one of these walks to junctions can go on to the place within `limit`.
fn reaches(walks: Map<Size, Int>, place: Place, limit: Int) -> Bool {
  [back, ahead] = place.ends()
  (walks.get(back.0) is some(walk) and walk <= limit - back.1)
    or (walks.get(ahead.0) is some(walk) and walk <= limit - ahead.1)
}

// Whether the place is on one of these corridors, between its ends.
pub spec fn Walkways.contains(self, place: Place) -> Bool {
  @corridors.values().has(place.corridor) and 0 <= place.along <= place.corridor.length
}
