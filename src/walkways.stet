// Where a shopper can walk: corridors that run between junctions, stairs between floors, and exits.
import ./layout { Layout, Link, are_links_of, moves_along }
import ./passages { Passages, max_length }
import ./place { Corridor, CorridorId, Place }
import ./plan { Plan, PlanError }
import ./signposts { Exit, ExitId, Move, Moves, Signposts, can_follow }
import ./way_out { WayOut, best_way, is_nearest }

// A reply has 32 bits for the walk to an exit, which may begin with a whole corridor.
const max_walk_from_junction = 0xffff_ffff - max_length

// Positions are judged by `passages`, which all go both ways. Ways out are found by `moves`, which
// obey one-ways. The step-free ones leave out stairs and escalators.
pub type Walkways {
  pub readonly corridors: Map<CorridorId, Corridor>,
  pub readonly links: ProofOnly<List<Link>>,
  pub readonly passages: Passages,
  pub readonly step_free_passages: Passages,
  pub readonly moves: Moves,
  pub readonly step_free_moves: Moves,
  pub readonly exits: List<Exit>,
  pub readonly signposts: Signposts,  // to the nearest exit, from each junction
}
  claim every id, corridor in @corridors { corridor.id == id }
  claim @passages.all == @links.map(it => it.passage)
  claim @step_free_passages.all
    == @links.filter(it => it.kind is :corridor | :lift | :ramp).map(it => it.passage)
  claim @step_free_moves.all == @moves.all.filter(it => it.leg.kind is :corridor | :lift | :ramp)
  claim @signposts.moves == @moves.all and @signposts.exits == @exits

// Whether these are the plan's corridors, stairs and exits, with none added, lost or changed.
pub spec fn Walkways.is_loaded_from(self, plan: Plan) -> Bool {
  plan.junctions.all_distinct(it => it.name)
    and plan.has_corridors(@corridors.values())
    and are_links_of(plan, @links)
    and plan.has_exits(@exits)
    and every move: Move { @moves.all.has(move) == plan.allows(move) }
}

spec fn can_get_out(moves: [Move], exits: [Exit], junction: Int) -> Bool {
  any exit in exits {
    any walk: u32 { can_follow(moves, junction, exit.junction, walk) }
  }
}

pub fn Walkways.of(plan: Plan) -> Walkways fails PlanError {
  claim if succeeds { result.is_loaded_from(plan) and plan.stairs.size <= 65_535 }
  claim if succeeds {
    every junction in 0..plan.junctions.size {
      can_get_out(result.moves.all, result.exits, junction)
    }
  }

  Layout { corridors, links, exits } = Layout.of(plan)
  count = plan.junctions.size
  moves = Moves(count, moves_along(links, plan))
  posts = moves.signposts_to(exits)
  for number, junction in plan.junctions {
    invariant every earlier in 0..number { can_get_out(moves.all, exits, earlier) }

    post = posts.at(number) else fail :no_way_out(junction.name)
    if post.walk > max_walk_from_junction { fail :too_far_from_exit(junction.name) }
  }

  step_free_links = links.filter(it => it.kind.is_step_free)
  Walkways {
    corridors,
    links: proof_only(links),
    passages: Passages(count, links.map(it => it.passage)),
    step_free_passages: Passages(count, step_free_links.map(it => it.passage)),
    step_free_moves: Moves(count, moves.all.filter(it => it.leg.kind.is_step_free)),
    moves,
    exits,
    signposts: posts,
  }
}

pub spec fn Walkways.is_nearest_exit(self, place: Place, id: ExitId, walk: Int) -> Bool {
  is_nearest(@moves.all, @exits, place, id, walk)
}

pub fn Walkways.nearest_exit(self, place: Place) -> WayOut {
  claim @is_nearest_exit(place, result.exit, result.walk)

  (_, found) = best_way(place, @signposts) else panic("every place has a way out that fits")
  found
}

// Whether the place is on one of these corridors, between its ends.
pub spec fn Walkways.contains(self, place: Place) -> Bool {
  @corridors.values().has(place.corridor) and 0 <= place.along <= place.corridor.length
}
