// The shortest way from a place to an exit, by the signposts at the ends of its corridor.
import ./place { Place }
import ./signposts { Direction, Exit, ExitId, Move, Signposts, can_follow }

pub data WayOut { exit: ExitId, walk: u32 }

// Whether some route by these moves, from a place to a junction, is exactly that long. It has to
// leave by one end of the place's corridor.
pub spec fn can_leave(moves: [Move], place: Place, junction: Int, distance: Int) -> Bool {
  can_follow(moves, place.corridor.from, junction, distance - place.along)
    or can_follow(
      moves,
      place.corridor.to,
      junction,
      distance - (place.corridor.length - place.along),
    )
}

// Whether these moves lead to the exit by that walk, and to none of the exits by any less.
pub spec fn is_nearest(moves: [Move], exits: [Exit], place: Place, id: ExitId, walk: Int) -> Bool {
  any exit in exits {
    exit.id == id and can_leave(moves, place, exit.junction, walk)
  }
    and every exit in exits {
      every distance in 0..walk { not can_leave(moves, place, exit.junction, distance) }
    }
}

// Whether these moves lead to none of the exits, by any walk that fits in a reply.
pub spec fn has_no_way_out(moves: [Move], exits: [Exit], place: Place) -> Bool {
  every exit in exits {
    every distance: u32 { not can_leave(moves, place, exit.junction, distance) }
  }
}

// The direction in which the signposts give the shorter walk, and where that leads. Returns none if
// they give none that fits in a reply.
pub fn best_way(place: Place, posts: Signposts) -> (Direction, WayOut)? {
  claim if result is some((direction, WayOut { exit, walk })) {
    is_nearest(posts.moves, posts.exits, place, exit, walk)
      and way_out_towards(place, direction, posts) == WayOut { exit, walk }
  }

  claim if result is none { has_no_way_out(posts.moves, posts.exits, place) }

  ahead = way_out_towards(place, :towards_to, posts)
  back = way_out_towards(place, :towards_from, posts) else return (:towards_to, try ahead)
  if ahead is some(way) and way.walk < back.walk {
    (:towards_to, way)
  } else {
    (:towards_from, back)
  }
}

fn way_out_towards(place: Place, direction: Direction, posts: Signposts) -> WayOut? {
  (junction, walk_there) = place.end(direction)
  post = try posts.at(junction)
  WayOut { exit: post.exit, walk: try u32.of(walk_there + post.walk) }
}
