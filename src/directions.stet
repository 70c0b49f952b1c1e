// The shortest route that a shopper allows, from their place to an exit.
import ./passages { Length }
import ./place { Place }
import ./signposts { Direction, Exit, ExitId, Leg, Move, Signposts, leads }
import ./walkways { Walkways }
import ./way_out { WayOut, best_way, has_no_way_out, is_nearest }

// `exit` is none if any will do.
pub data Wishes { exit: ExitId? = none, is_step_free: Bool = false }

pub data Route { way_out: WayOut, legs: List<Leg> }

spec fn Wishes.allowed_moves(self, walkways: Walkways) -> [Move] {
  if not @is_step_free { return walkways.moves.all }
  walkways.moves.all.filter(it => it.leg.kind is :corridor | :lift | :ramp)
}

spec fn Wishes.allowed_exits(self, walkways: Walkways) -> [Exit] {
  walkways.exits.filter(
    it => (@exit is none or @exit == it.id) and (it.is_step_free or not @is_step_free)
  )
}

// Whether `found` is the shortest allowed route, or is none because there's none that fits a reply.
pub spec fn is_best_route(walkways: Walkways, place: Place, wishes: Wishes, found: Route?) -> Bool {
  is_best_by(wishes.allowed_moves(walkways), wishes.allowed_exits(walkways), place, found)
}

spec fn is_best_by(moves: [Move], exits: [Exit], place: Place, found: Route?) -> Bool {
  Route { way_out, legs } = found else return has_no_way_out(moves, exits, place)
  is_nearest(moves, exits, place, way_out.exit, way_out.walk)
    and legs.sum(it => it.length) == way_out.walk
    and any exit in exits {
      exit.id == way_out.exit
        and (sets_off(moves, place, :towards_to, legs, exit.junction)
          or sets_off(moves, place, :towards_from, legs, exit.junction))
    }
}

// Whether the legs run from a place to an end of its corridor, unless it's there already, and then
// by whole moves to a junction, without a gap.
spec fn sets_off(moves: [Move], place: Place, direction: Direction, legs: [Leg], to: Int) -> Bool {
  corridor = place.corridor
  (end, length) = match direction {
    :towards_to => (corridor.to, corridor.length - place.along)
    :towards_from => (corridor.from, Int(place.along))
  }

  if length == 0 { return leads(moves, end, legs, to) }
  first = legs.first() else return false
  first.kind == :corridor
    and first.number == corridor.id
    and first.direction == direction
    and first.floor == corridor.floor
    and first.length == length
    and leads(moves, end, legs[1..], to)
}

pub fn route(walkways: Walkways, place: Place, wishes: Wishes) -> Route? {
  claim is_best_route(walkways, place, wishes, result)
  claim if result is some(found) and wishes == Wishes {} {
    found.way_out == walkways.nearest_exit(place)
  }

  // Nobody is sent to an exit that they didn't choose, or by steps that they can't take.
  claim if result is some(found) and wishes.exit is some(chosen) { found.way_out.exit == chosen }
  claim if result is some(found) and wishes.is_step_free {
    every leg in found.legs { leg.kind != :stairs and leg.kind != :escalator }
      and any exit in walkways.exits { exit.id == found.way_out.exit and exit.is_step_free }
  }

  if wishes == Wishes {} { return route_by(walkways.signposts, place) }

  // Signposts to every exit would take memory for each pair of an exit and a junction, so these are
  // found for each request.
  moves = if wishes.is_step_free { walkways.step_free_moves } else { walkways.moves }
  route_by(moves.signposts_to(walkways.exits.filter(exit => wishes.accepts(exit))), place)
}

fn Wishes.accepts(self, exit: Exit) -> Bool {
  (@exit else exit.id) == exit.id and (exit.is_step_free or not @is_step_free)
}

fn route_by(posts: Signposts, place: Place) -> Route? {
  claim is_best_by(posts.moves, posts.exits, place, result)
  claim result?.way_out == best_way(place, posts)?.1
  claim if result is some(found) {
    every leg in found.legs {
      leg.kind == :corridor or any move in posts.moves { move.leg == leg }
    }
  }

  (direction, way_out) = try best_way(place, posts)
  (junction, walk_there) = place.end(direction)
  rest = posts.follow(junction)
  length = Length.of(walk_there) else return Route { way_out, legs: rest }
  first = Leg {
    kind: :corridor,
    number: place.corridor.id,
    direction,
    floor: place.corridor.floor,
    length,
  }

  Route { way_out, legs: [first] + rest }
}
