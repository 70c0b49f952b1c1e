// The shortest walks between numbered junctions, and the proof that they are the shortest.
import graph { ShortestPaths }

pub type Floor = i8

pub const max_length = 1_000_000  // 10 km
pub type Length = Int where 1 <= it <= max_length

// A corridor or a flight of stairs. Here it can be walked both ways, even if it's one-way, since
// these walks only say how near two places are.
pub data Passage { from: Size, to: Size, length: Length }

// Whether some route between the junctions, which needn't be a good one, is exactly that long.
pub spec fn can_walk(passages: [Passage], from: Int, to: Int, distance: Int) -> Bool {
  decreases max(distance, 0)
  claim if result { distance >= 0 }

  (from == to and distance == 0) or any last in passages {
    last.length <= distance
      and ((last.to == to and can_walk(passages, from, last.from, distance - last.length))
        or (last.from == to and can_walk(passages, from, last.to, distance - last.length)))
  }
}

pub type Passages {
  pub readonly junction_count: Size,
  pub readonly all: List<Passage>,
  network: graph.Network,
  lengths: List<u32>,  // of the network's edges
}
  claim @network.graph.node_count == @junction_count
  claim @lengths == @all.map(it => u32(it.length))
  claim @network.has_only_edges(@all.map(it => (Int(it.from), Int(it.to))), true)
  claim every edge, it in @all {
    @network.has_numbered_edge(it.from, it.to, edge)
      and @network.has_numbered_edge(it.to, it.from, edge)
  }

pub fn Passages.new(junction_count: Size, take all: List<Passage>) -> Passages {
  claim result.junction_count == junction_count and result.all == all

  network = graph.Network.undirected(junction_count, all.map(it => (Int(it.from), Int(it.to))))
    else panic("every passage joins two of the junctions")
  Passages { junction_count, network, lengths: all.map(it => u32(it.length)), all }
}

// The shortest walk to each junction from `start`.
pub fn Passages.search(self, start: Size) -> ShortestPaths {
  claim @is_search_from(start, result)

  // allow(slow-guard): It checks one junction.
  paths = @network.shortest_paths([start], @lengths)
  prove every it in @all {
    is_no_shortcut(paths, it.from, it.to, it.length)
      and is_no_shortcut(paths, it.to, it.from, it.length)
  }

  paths
}

// A junction where a search starts, and how far it was to get there.
pub data Start { junction: Size, walk: Size }

// Whether `walks` has only real walks of up to `limit` from either start, including the shortest to
// each junction that's so near.
pub spec fn Passages.are_walks_within(
  self,
  starts: [Start; 2],
  limit: Int,
  walks: Map<Size, Int>,
) -> Bool {
  every to, walk in walks { walk <= limit and @is_walk(starts, to, walk) } and every to: Size {
    every distance in 0..=limit {
      if @is_walk(starts, to, distance) { walks.get(to) is some(walk) and walk <= distance }
    }
  }
}

pub spec fn Passages.is_walk(self, starts: [Start; 2], to: Int, distance: Int) -> Bool {
  can_walk(@all, starts[0].junction, to, distance - starts[0].walk)
    or can_walk(@all, starts[1].junction, to, distance - starts[1].walk)
}

// The shortest walk to each junction from either start, which are the ends of a corridor. It stops
// at `limit`, so its work doesn't grow with the size of the station.
pub fn Passages.search_within(self, starts: [Start; 2], limit: Int) -> Map<Size, Int> {
  claim @are_walks_within(starts, limit, result)

  var walks = Map<Size, Int>(), queue = Heap<(Int, Size)>()
  for done, Start { junction, walk } in starts {
    invariant every it in starts[..done] { is_covered(walks, it.junction, it.walk, limit) }
    invariant every to, known in walks { known <= limit and @is_walk(starts, to, known) }
    invariant every at, known in walks { queue.items().has((known, at)) }

    if not is_worth_following(walks, junction, walk, limit) { continue }
    walks[junction] = walk
    queue.push((walk, junction), (a, b) => a < b)
  }

  while queue.pop((a, b) => a < b) is some((walk, from)) {
    invariant every it in starts { is_covered(walks, it.junction, it.walk, limit) }
    invariant every to, known in walks { known <= limit and @is_walk(starts, to, known) }
    invariant every at, known in walks {
      queue.items().has((known, at)) or @leads_no_nearer(walks, at, known, limit)
    }

    if walks.get(from) != walk { continue }  // A shorter walk there has been found since.
    edges = @network.out_edges(from)
    prove every edge, it in @all {
      if it.from == from or it.to == from { edges.has(u32(edge)) }
    }

    for done, edge in edges {
      invariant walks.get(from) == walk
      invariant every at, known in walks {
        at == from or queue.items().has((known, at)) or @leads_no_nearer(walks, at, known, limit)
      }

      invariant every earlier in edges[..done] {
        is_followed(@all[earlier], walks, from, walk, limit)
      }

      passage = @all[edge]
      to = if passage.from == from { passage.to } else { passage.from }
      further = walk + passage.length
      if not is_worth_following(walks, to, further, limit) { continue }
      prove @is_walk(starts, to, further) by {
        prove @is_walk(starts, from, walk)
        @walk_goes_on(starts[0].junction, from, walk - starts[0].walk, passage)
        @walk_goes_on(starts[1].junction, from, walk - starts[1].walk, passage)
      }

      walks[to] = further
      queue.push((further, to), (a, b) => a < b)
    }
  }

  prove every to: Size {
    every distance in 0..=limit {
      if @is_walk(starts, to, distance) { walks.get(to) is some(walk) and walk <= distance }
    }
  } by {
    @no_walk_is_missed(starts[0], limit, walks, to, distance - starts[0].walk)
    @no_walk_is_missed(starts[1], limit, walks, to, distance - starts[1].walk)
  }

  walks
}

fn is_worth_following(walks: Map<Size, Int>, to: Size, walk: Int, limit: Int) -> Bool {
  walk <= limit and not (walks.get(to) is some(known) and known <= walk)
}

// What the graph library proves of a search, in terms of passages.
pub spec fn Passages.is_search_from(self, start: Int, paths: ShortestPaths) -> Bool {
  paths.node_count == @junction_count
    and 0 <= start < @junction_count
    and paths.cost_spec(start) == 0
    and every it in @all {
      is_no_shortcut(paths, it.from, it.to, it.length)
        and is_no_shortcut(paths, it.to, it.from, it.length)
    }
    and every junction in 0..@junction_count {
      not paths.has_path(junction) or junction == start or @has_last_step(paths, junction)
    }
}

spec fn is_no_shortcut(paths: ShortestPaths, from: Size, to: Size, length: Int) -> Bool {
  not paths.has_path(from) or paths.cost_spec(to) <= paths.cost_spec(from) + length
}

spec fn Passages.has_last_step(self, paths: ShortestPaths, junction: Size) -> Bool {
  paths.last_step(junction) is some((previous, edge))
    and previous < @junction_count
    and edge < @all.size
    and paths.has_path(previous)
    and paths.cost_spec(junction) == paths.cost_spec(previous) + @all[edge].length
    and ((@all[edge].from == previous and @all[edge].to == junction)
      or (@all[edge].to == previous and @all[edge].from == junction))
}

proof fn Passages.no_walk_is_shorter(
  self,
  start: Int,
  paths: ShortestPaths,
  to: Size,
  distance: u32,
) {
  require @is_search_from(start, paths), can_walk(@all, start, to, distance)
  decreases distance
  claim paths.has_path(to) and paths.cost_spec(to) <= distance

  prove every last in @all {
    if last.length <= distance
        and last.to == to
        and can_walk(@all, start, last.from, distance - last.length) {
      paths.cost_spec(to) <= distance
    }
  } by {
    @no_walk_is_shorter(start, paths, last.from, u32(distance - last.length))
  }

  prove every last in @all {
    if last.length <= distance
        and last.from == to
        and can_walk(@all, start, last.to, distance - last.length) {
      paths.cost_spec(to) <= distance
    }
  } by {
    @no_walk_is_shorter(start, paths, last.to, u32(distance - last.length))
  }
}

// A junction's cost is the length of a route to it, and no route is shorter.
pub proof fn Passages.costs_are_shortest(self, start: Int, paths: ShortestPaths, to: Size) {
  require @is_search_from(start, paths)
  claim if paths.has_path(to) { can_walk(@all, start, to, paths.cost_spec(to)) }
  claim every distance in 0..=0xffff_ffff {
    if can_walk(@all, start, to, distance) {
      paths.has_path(to) and paths.cost_spec(to) <= distance
    }
  } by {
    @no_walk_is_shorter(start, paths, to, u32(distance))
  }

  if paths.has_path(to) { @cost_is_a_walk(start, paths, to) }
}

proof fn Passages.cost_is_a_walk(self, start: Int, paths: ShortestPaths, to: Size) {
  require @is_search_from(start, paths), to < @junction_count, paths.has_path(to)
  decreases max(paths.cost_spec(to), 0)
  claim can_walk(@all, start, to, paths.cost_spec(to))

  @no_cost_is_negative(start, paths)
  if to != start and paths.last_step(to) is some((previous, _)) {
    @cost_is_a_walk(start, paths, Int(previous))
  }
}

proof fn Passages.no_cost_is_negative(self, start: Int, paths: ShortestPaths) {
  require @is_search_from(start, paths)
  claim every junction in 0..@junction_count { paths.cost_spec(junction) >= 0 }

  // The junction that costs least has no step before it, so it's the start.
  costs = range_list(0, @junction_count).map(junction => paths.cost_spec(junction))
  if costs.min() is some(least) and costs.find(least) is some(junction) {
    prove every other in 0..@junction_count {
      costs[other] >= least and costs[other] == paths.cost_spec(other)
    }
  }
}

proof fn Passages.walk_goes_on(self, start: Size, from: Size, walk: Int, next: Passage) {
  require @all.has(next), next.from == from or next.to == from
  claim if can_walk(@all, start, from, walk) {
    can_walk(@all, start, if next.from == from { next.to } else { next.from }, walk + next.length)
  }
}

// Whether a walk to a junction is over the limit, or `walks` has one that's no longer.
spec fn is_covered(walks: Map<Size, Int>, to: Size, distance: Int, limit: Int) -> Bool {
  distance > limit or (walks.get(to) is some(walk) and walk <= distance)
}

// Whether no passage from a junction, which is `walk` away, would add to `walks` or shorten one.
spec fn Passages.leads_no_nearer(
  self,
  walks: Map<Size, Int>,
  from: Size,
  walk: Int,
  limit: Int,
) -> Bool {
  every it in @all { is_followed(it, walks, from, walk, limit) }
}

spec fn is_followed(it: Passage, walks: Map<Size, Int>, from: Size, walk: Int, limit: Int) -> Bool {
  (it.from != from or is_covered(walks, it.to, walk + it.length, limit))
    and (it.to != from or is_covered(walks, it.from, walk + it.length, limit))
}

proof fn Passages.no_walk_is_missed(
  self,
  start: Start,
  limit: Int,
  walks: Map<Size, Int>,
  to: Size,
  distance: Int,
) {
  require is_covered(walks, start.junction, start.walk, limit),
    every at, known in walks { @leads_no_nearer(walks, at, known, limit) }
  decreases max(distance, 0)
  claim if can_walk(@all, start.junction, to, distance) {
    is_covered(walks, to, start.walk + distance, limit)
  }

  prove every last in @all {
    if last.length <= distance
        and last.to == to
        and can_walk(@all, start.junction, last.from, distance - last.length) {
      is_covered(walks, to, start.walk + distance, limit)
    }
  } by {
    @no_walk_is_missed(start, limit, walks, last.from, distance - last.length)
  }

  prove every last in @all {
    if last.length <= distance
        and last.from == to
        and can_walk(@all, start.junction, last.to, distance - last.length) {
      is_covered(walks, to, start.walk + distance, limit)
    }
  } by {
    @no_walk_is_missed(start, limit, walks, last.to, distance - last.length)
  }
}
