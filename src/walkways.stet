// Where a shopper can walk: corridors that run between junctions, stairs between floors, and exits.
// Distances are in centimetres, and are always measured along the walkways.
import graph
import json { Json }

pub type CorridorId = u16
pub type ExitId = u16
pub type Floor = i8

const max_length = 1_000_000  // 10 km
pub type Length = Int where 1 <= it <= max_length
pub type Along = Int where 0 <= it <= max_length

// A reply has 32 bits for the walk to an exit, which may begin with a whole corridor.
type WalkFromJunction = Int where 0 <= it <= 0xffff_ffff - max_length

pub data JunctionEntry { name: Text, floor: Floor }
pub data CorridorEntry { id: CorridorId, from: Text, to: Text, length_cm: Length }
pub data StairsEntry { from: Text, to: Text, length_cm: Length }
pub data ExitEntry { id: ExitId, at: Text }

// The walkways as a survey file gives them, before they've been checked.
pub data Plan is Json {
  junctions: List<JunctionEntry>,
  corridors: List<CorridorEntry>,
  stairs: List<StairsEntry> = [],
  exits: List<ExitEntry>,
}

pub type PlanError =
  | repeated_junction(Text)
  | repeated_corridor(CorridorId)
  | repeated_exit(ExitId)
  | unknown_junction(Text)
  | corridor_changes_floor(CorridorId)
  | no_way_out(Text)
  | too_far_from_exit(Text)

PlanError is Shown {
  fn text(self) -> LogLine {
    match self {
      :repeated_junction(name) => "two junctions are named {name}"
      :repeated_corridor(id) => "two corridors have the id {id}"
      :repeated_exit(id) => "two exits have the id {id}"
      :unknown_junction(name) => "there's no junction named {name}"
      :corridor_changes_floor(id) => "the ends of corridor {id} are on different floors"
      :no_way_out(name) => "no exit can be reached from junction {name}"
      :too_far_from_exit(name) => "junction {name} is too far from an exit for a reply to say"
    }
  }
}

// `from` and `to` are positions in the plan's list of junctions.
pub data Corridor { id: CorridorId, floor: Floor, from: Size, to: Size, length: Length }

// `along` is measured from the corridor's `from` end.
pub type Place { pub readonly corridor: Corridor, pub readonly along: Along }
  claim @along <= @corridor.length

pub fn Place.new(corridor: Corridor, along: Along) -> Place {
  proved require along <= corridor.length

  Place { corridor, along }
}

// The corridor's two junctions, each with the walk to it.
fn Place.ends(self) -> [(Size, Along); 2] {
  [(@corridor.from, @along), (@corridor.to, @corridor.length - @along)]
}

pub data WayOut { exit: ExitId, walk: u32 }

pub type Walkways {
  pub readonly corridors: Map<CorridorId, Corridor>,
  network: graph.Network,
  lengths: List<u32>,                          // of the network's edges
  ways_out: List<(ExitId, WalkFromJunction)>,  // the nearest exit to each junction
}
  claim every id, corridor in @corridors { corridor.id == id }

pub fn Walkways.of(plan: Plan) -> Walkways fails PlanError {
  junctions = number_junctions(plan)
  corridors = check_corridors(plan, junctions)

  var edges = List<(Int, Int)>(), lengths = List<u32>()
  for _, corridor in corridors {
    edges.push((corridor.from, corridor.to))
    lengths.push(u32(corridor.length))
  }

  for stairs in plan.stairs {
    edges.push((junctions.find(stairs.from), junctions.find(stairs.to)))
    lengths.push(u32(stairs.length_cm))
  }

  network = graph.Network.undirected(plan.junctions.size, edges)
    else panic("every edge joins two of the plan's junctions")
  ways_out = find_ways_out(plan, junctions, network, lengths)
  Walkways { corridors, network, lengths, ways_out }
}

type JunctionNumbers { by_name: Map<Text, Size> }

fn JunctionNumbers.find(self, name: Str) -> Size fails PlanError {
  @by_name.get(name) else fail :unknown_junction(name)
}

fn number_junctions(plan: Plan) -> JunctionNumbers fails PlanError {
  var by_name = Map<Text, Size>()
  for number, junction in plan.junctions {
    if by_name.has(junction.name) { fail :repeated_junction(junction.name) }
    by_name[junction.name] = number
  }

  JunctionNumbers { by_name }
}

fn check_corridors(plan: Plan, junctions: JunctionNumbers) -> Map<CorridorId, Corridor>
    fails PlanError {
  var corridors = Map<CorridorId, Corridor>()
  for entry in plan.corridors {
    if corridors.has(entry.id) { fail :repeated_corridor(entry.id) }
    from = junctions.find(entry.from)
    to = junctions.find(entry.to)
    floor = plan.junctions[from].floor
    if plan.junctions[to].floor != floor { fail :corridor_changes_floor(entry.id) }
    corridors[entry.id] = Corridor { id: entry.id, floor, from, to, length: entry.length_cm }
  }

  corridors
}

fn find_ways_out(
  plan: Plan,
  junctions: JunctionNumbers,
  network: graph.Network,
  lengths: [u32],
) -> List<(ExitId, WalkFromJunction)> fails PlanError {
  var ids = Set<ExitId>(), exit_at = Map<Int, ExitId>()
  for exit in plan.exits {
    if not ids.add(exit.id) { fail :repeated_exit(exit.id) }
    _ = exit_at.get_or_insert(junctions.find(exit.at), exit.id)
  }

  // allow(slow-guard): It checks the exits once, as the server starts.
  paths = network.shortest_paths(exit_at.keys(), lengths)
  starts = paths.starts()
  var ways_out = List<(ExitId, WalkFromJunction)>()
  for number, junction in plan.junctions {
    cost = paths.cost(number) else fail :no_way_out(junction.name)
    walk = WalkFromJunction.of(cost) else fail :too_far_from_exit(junction.name)
    start = starts[number] else panic("a path has a start")
    ways_out.push((exit_at.get(start) else panic("every path starts at an exit"), walk))
  }

  ways_out
}

pub fn Walkways.nearest_exit(self, place: Place) -> WayOut {
  [back, ahead] = place.ends()
  going_back = @way_out_through(back.0, back.1)
  going_ahead = @way_out_through(ahead.0, ahead.1)
  if going_ahead.walk < going_back.walk { going_ahead } else { going_back }
}

fn Walkways.way_out_through(self, junction: Size, walk_there: Along) -> WayOut {
  (exit, walk_on) = @ways_out[junction]
  WayOut { exit, walk: u32(walk_there + walk_on) }
}

// The shortest walk from `start` to each of `places`, or none where there's no way.
pub fn Walkways.walks(self, start: Place, places: [Place]) -> List<Int?> {
  var walks = places.map(place => {
    if place.corridor == start.corridor { some((place.along - start.along).abs()) } else { none }
  })

  for (first_junction, walk_out) in start.ends() {
    // The search is costly, and can't help if every place is nearer than the junction is.
    if walks.all(walk => walk is some(known) and known <= walk_out) { continue }

    // allow(slow-guard): The loop checks a list of one junction.
    paths = @network.shortest_paths([first_junction], @lengths)
    for index, place in places {
      for (last_junction, walk_in) in place.ends() {
        walk = walk_out + (paths.cost(last_junction) else continue) + walk_in
        walks[index] = min(walks[index] else walk, walk)
      }
    }
  }

  walks
}

// Whether the place is on one of these corridors, between its ends.
pub spec fn Walkways.contains(self, place: Place) -> Bool {
  @corridors.values().has(place.corridor) and 0 <= place.along <= place.corridor.length
}
