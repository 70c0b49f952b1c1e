// Which way to go from each junction, to reach the nearest of some exits by some moves. Unlike a
// passage, a move has a direction, so this is where one-ways are obeyed.
import graph { ShortestPaths }
import ./passages { Floor, Length }

pub type ExitId = u16
pub data Exit { id: ExitId, junction: Size, is_step_free: Bool }

pub table LegKind | is_step_free: Bool {
  corridor        | true
  stairs          | false
  escalator       | false
  lift            | true
  ramp            | true
}

pub type Direction = towards_to | towards_from

// `number` is a corridor's id, or the stairs' place in the survey's list, from 1. `floor` is the
// one at the leg's end.
pub data Leg { kind: LegKind, number: u16, direction: Direction, floor: Floor, length: Length }

// A leg that takes a whole corridor or stairs, starting at junction `from`.
pub data Move { from: Size, to: Size, leg: Leg }

// Whether some route by these moves, which needn't be a good one, is exactly that long.
pub spec fn can_follow(moves: [Move], from: Int, to: Int, distance: Int) -> Bool {
  decreases max(distance, 0)
  claim if result { distance >= 0 }

  (from == to and distance == 0) or any first in moves {
    first.from == from
      and first.leg.length <= distance
      and can_follow(moves, first.to, to, distance - first.leg.length)
  }
}

pub type Moves {
  pub readonly all: List<Move>,
  network: graph.Network,  // Its edges run backwards, since a search starts at the exits.
  lengths: List<u32>,      // of the network's edges
}
  claim @lengths == @all.map(it => u32(it.leg.length))
  claim @network.has_only_edges(@all.map(it => (Int(it.to), Int(it.from))), false)
  claim every edge, it in @all { @network.has_numbered_edge(it.to, it.from, edge) }

pub fn Moves.new(junction_count: Size, take all: List<Move>) -> Moves {
  claim result.all == all

  network = graph.Network.from_edges(junction_count, all.map(it => (Int(it.to), Int(it.from))))
    else panic("every move joins two of the junctions")
  Moves { network, lengths: all.map(it => u32(it.leg.length)), all }
}

// A junction's nearest exit, the walk to it, and the first move of that walk, unless it's there.
pub data Signpost { exit: ExitId, walk: Size, next: Move? }

// Whether each junction has a true signpost to its nearest exit, if it can reach one.
pub spec fn are_signposts(moves: [Move], exits: [Exit], posts: [Signpost?]) -> Bool {
  are_true(moves, exits, posts)
    and every exit in exits { is_within(posts, exit.junction, 0) }
    and every move in moves { is_no_shortcut(posts, move) }
}

// Whether each signpost is at its exit, or is one move short of another for the same exit.
spec fn are_true(moves: [Move], exits: [Exit], posts: [Signpost?]) -> Bool {
  every junction, it in posts {
    if it is some(post) { is_true(moves, exits, posts, junction, post) }
  }
}

spec fn is_true(
  moves: [Move],
  exits: [Exit],
  posts: [Signpost?],
  junction: Int,
  post: Signpost,
) -> Bool {
  move = post.next
    else return post.walk == 0
      and any exit in exits { exit.id == post.exit and exit.junction == junction }

  moves.has(move)
    and move.from == junction
    and move.to < posts.size
    and posts[move.to] is some(later)
    and later.exit == post.exit
    and post.walk == move.leg.length + later.walk
}

pub spec fn is_within(posts: [Signpost?], junction: Int, limit: Int) -> Bool {
  0 <= junction < posts.size and posts[junction] is some(post) and post.walk <= limit
}

// Walks that are too long for a reply don't matter.
spec fn is_no_shortcut(posts: [Signpost?], move: Move) -> Bool {
  if move.to < posts.size and posts[move.to] is some(later) and later.walk <= 0xffff_ffff {
    is_within(posts, move.from, move.leg.length + later.walk)
  }
}

// Each junction's signpost, or none if it can't reach any of the exits. Where exits share a
// junction, the first is taken.
pub fn Moves.signposts_to(self, exits: [Exit]) -> List<Signpost?> {
  claim are_signposts(@all, exits, result)

  var posts = List<Signpost?>.filled(@network.graph.node_count, none), starts = List<Int>()
  for exit in exits {
    if posts[exit.junction] is not none { continue }
    posts[exit.junction] = Signpost { exit: exit.id, walk: 0, next: none }
    starts.push(exit.junction)
  }

  paths = @network.shortest_paths(starts, @lengths)

  // In this order, a junction comes after the one that its signpost points to.
  var junctions = List.filled_by(posts.size, junction => junction)
  junctions.sort_by_int(it => paths.cost(it) else 0)
  for junction in junctions {
    if posts[junction] is not none or paths.cost(junction) is none { continue }
    (_, edge) = paths.last_step(junction) else panic("only a start has no step before it")
    move = @all[edge]
    later = posts[move.to] else panic("a nearer junction has its signpost")
    posts[junction] = Signpost { exit: later.exit, walk: move.leg.length + later.walk, next: move }
  }

  posts
}

// Whether the legs are those of moves that lead from one junction to the other, without a gap.
pub spec fn leads(moves: [Move], from: Int, legs: [Leg], to: Int) -> Bool {
  last = legs.last() else return from == to
  any move in moves {
    move.leg == last and move.to == to and leads(moves, from, legs[..legs.size - 1], move.from)
  }
}

// The legs that the signposts give, from a junction that has one to its exit.
pub fn follow(posts: [Signpost?], from: Size) -> List<Leg> {
  var legs = List<Leg>(), at = from
  while (posts[at] else panic("a signpost only points to another")).next is some(move) {
    legs.push(move.leg)
    at = move.to
  }

  legs
}
