// Checks a plan, and replaces its junctions' names with their positions in its list.
import ./passages { Passage }
import ./place { Corridor, CorridorId }
import ./plan { CorridorEntry, Plan, PlanError, StairsEntry, max_stairs }
import ./signposts { Exit, ExitId, Leg, LegKind, Move }

// A corridor or stairs. `number` is as in a Leg.
pub data Link { passage: Passage, kind: LegKind, number: u16, is_one_way: Bool }

pub data Layout { corridors: Map<CorridorId, Corridor>, links: List<Link>, exits: List<Exit> }

pub fn Layout.of(plan: Plan) -> Layout fails PlanError {
  claim if succeeds {
    plan.stairs.size <= 65_535
      and plan.junctions.all_distinct(it => it.name)
      and plan.has_corridors(result.corridors.values())
      and are_links_of(plan, result.links)
      and plan.has_exits(result.exits)
      and every id, corridor in result.corridors { corridor.id == id }
  }

  if plan.stairs.size > max_stairs { fail :too_many_stairs }
  junctions = number_junctions(plan)
  corridors = check_corridors(plan, junctions)
  links = check_links(plan, junctions, corridors.values())
  Layout { corridors, links, exits: check_exits(plan, junctions) }
}

// Whether the links are the plan's corridors and then its stairs, each of them once.
pub spec fn are_links_of(plan: Plan, links: [Link]) -> Bool {
  links.size == plan.corridors.size + plan.stairs.size
    and every i, entry in plan.corridors { is_corridor_link(plan, entry, links[i]) }
    and every i, entry in plan.stairs {
      is_stairs_link(plan, entry, i + 1, links[plan.corridors.size + i])
    }
}

spec fn is_corridor_link(plan: Plan, entry: CorridorEntry, link: Link) -> Bool {
  link.kind == :corridor
    and link.number == entry.id
    and not link.is_one_way
    and plan.is_passage(link.passage, entry.from, entry.to, entry.length_cm)
}

spec fn is_stairs_link(plan: Plan, entry: StairsEntry, number: Int, link: Link) -> Bool {
  entry.is_of_kind(link.kind)
    and link.number == number
    and link.is_one_way == entry.one_way
    and plan.is_passage(link.passage, entry.from, entry.to, entry.length_cm)
}

type JunctionNumbers { by_name: Map<Text, Size> }

fn JunctionNumbers.find(self, name: Str) -> Size fails PlanError {
  @by_name.get(name) else fail :unknown_junction(name)
}

spec fn JunctionNumbers.are_of(self, plan: Plan) -> Bool {
  every name, number in @by_name { plan.is_named(number, name) }
}

fn number_junctions(plan: Plan) -> JunctionNumbers fails PlanError {
  claim if succeeds {
    result.are_of(plan) and plan.junctions.all_distinct(it => it.name)
  }

  var by_name = Map<Text, Size>()
  for number, junction in plan.junctions {
    if by_name.has(junction.name) { fail :repeated_junction(junction.name) }
    by_name[junction.name] = number
  }

  JunctionNumbers { by_name }
}

fn check_corridors(plan: Plan, junctions: JunctionNumbers) -> Map<CorridorId, Corridor>
    fails PlanError {
  proved require junctions.are_of(plan)
  claim if succeeds { plan.has_corridors(result.values()) }
  claim if succeeds {
    every id, corridor in result { corridor.id == id }
  }

  var corridors = Map<CorridorId, Corridor>()
  for done, entry in plan.corridors {
    invariant corridors.size == done
    invariant every i, it in corridors.values() { plan.is_corridor(plan.corridors[i], it) }

    if corridors.has(entry.id) { fail :repeated_corridor(entry.id) }
    from = junctions.find(entry.from)
    to = junctions.find(entry.to)
    floor = plan.junctions[from].floor
    if plan.junctions[to].floor != floor { fail :corridor_changes_floor(entry.id) }
    corridors[entry.id] = Corridor { id: entry.id, floor, from, to, length: entry.length_cm }
  }

  corridors
}

fn check_links(plan: Plan, junctions: JunctionNumbers, corridors: [Corridor]) -> List<Link>
    fails PlanError {
  proved require junctions.are_of(plan) and plan.has_corridors(corridors)
  claim if succeeds { are_links_of(plan, result) }

  var links = corridors.map(it => {
    passage = Passage { from: it.from, to: it.to, length: it.length }
    Link { passage, kind: :corridor, number: it.id, is_one_way: false }
  })

  for done, entry in plan.stairs {
    invariant links.size == corridors.size + done
    invariant every i in 0..done {
      is_stairs_link(plan, plan.stairs[i], i + 1, links[corridors.size + i])
    }

    (from, to) = (junctions.find(entry.from), junctions.find(entry.to))
    links.push(Link {
      passage: Passage { from, to, length: entry.length_cm },
      kind: entry.kind.leg_kind,
      number: u16(done + 1),
      is_one_way: entry.one_way,
    })
  }

  links
}

fn check_exits(plan: Plan, junctions: JunctionNumbers) -> List<Exit> fails PlanError {
  proved require junctions.are_of(plan)
  claim if succeeds { plan.has_exits(result) }

  var ids = Set<ExitId>(), exits = List<Exit>()
  for done, entry in plan.exits {
    invariant exits.size == done and exits.all_distinct(it => it.id)
    invariant every i, it in exits { ids.has(it.id) and plan.is_exit(plan.exits[i], it) }

    if not ids.add(entry.id) { fail :repeated_exit(entry.id) }
    exits.push(Exit {
      id: entry.id,
      junction: junctions.find(entry.at),
      is_step_free: entry.step_free,
    })
  }

  exits
}

// Each link gives a move ahead, and then one back unless it's one-way. That order settles ties
// between routes.
pub fn moves_along(links: [Link], plan: Plan) -> List<Move> {
  proved require are_links_of(plan, links) and plan.junctions.all_distinct(it => it.name)
  claim every move: Move { result.has(move) == plan.allows(move) }

  var moves = List<Move>()
  for done, link in links {
    invariant every move: Move {
      moves.has(move) == any i in 0..done { links[i].gives(plan, move) }
    }

    [ahead, back] = link.both_ways(plan)
    moves.push(ahead)
    if not link.is_one_way { moves.push(back) }
  }

  moves
}

fn Link.both_ways(self, plan: Plan) -> [Move; 2] {
  Passage { from, to, length } = @passage
  floor = plan.junctions[to].floor
  ahead = Leg { kind: @kind, number: @number, direction: :towards_to, floor, length }
  back = Leg { ..ahead, direction: :towards_from, floor: plan.junctions[from].floor }
  [Move { from, to, leg: ahead }, Move { from: to, to: from, leg: back }]
}

// Whether a move takes the link, and not against a one-way, and its leg describes that truly.
spec fn Link.gives(self, plan: Plan, move: Move) -> Bool {
  (from, to) = match move.leg.direction {
    :towards_to => (@passage.from, @passage.to)
    :towards_from => (@passage.to, @passage.from)
  }

  move.from == from
    and move.to == to
    and to < plan.junctions.size
    and move.leg.floor == plan.junctions[to].floor
    and move.leg.kind == @kind
    and move.leg.number == @number
    and move.leg.length == @passage.length
    and not (@is_one_way and move.leg.direction == :towards_from)
}
