// Lemmas for the claims about the floor and the uncertainty.
part of estimate

proof fn weight_is_here_or_elsewhere(best: Candidate, candidates: [Candidate]) {
  spec here = candidates.filter(each => each.place.corridor.floor == best.place.corridor.floor)
  spec elsewhere = candidates.filter(each => each.place.corridor.floor != best.place.corridor.floor)
  claim here.sum(each => each.weight) + elsewhere.sum(each => each.weight)
    == candidates.sum(each => each.weight)

  if candidates.size > 0 {
    weight_is_here_or_elsewhere(best, candidates[..candidates.size - 1])
  }
}

spec fn is_met_by_first(goal: Goal, count: Int, radii: [(Int, Weight)]) -> Bool {
  0 <= count <= radii.size and goal.is_met_by(radii[..count].map(each => each.1))
}

// In a sorted list, the radii up to a limit are its first few.
proof fn prefixes_bound_a_radius(goal: Goal, radius: Int, radii: [(Int, Weight)]) {
  require radii.sorted((a, b) => a.0 < b.0)
  claim every count in 1..=radii.size {
    if radii[count - 1].0 <= radius and is_met_by_first(goal, count, radii) {
      goal.is_met_by(up_to(radius, radii))
    }
  } by {
    filter_all(radii[..count], each => each.0 <= radius)
    prove up_to(radius, radii) == radii[..count].map(each => each.1) + up_to(radius, radii[count..])
  }

  claim every count in 0..=radii.size {
    if (count == radii.size or radii[count].0 > radius) and goal.is_met_by(up_to(radius, radii)) {
      is_met_by_first(goal, count, radii)
    }
  } by {
    filter_none(radii[count..], each => each.0 <= radius)
    fewer_weigh_less(goal, radius, radii[..count])
  }
}

proof fn fewer_weigh_less(goal: Goal, radius: Int, radii: [(Int, Weight)]) {
  claim up_to(radius, radii).sum() <= radii.map(each => each.1).sum()
  claim up_to(radius, radii).count(it => is_contender(it, goal.best))
    <= radii.map(each => each.1).count(it => is_contender(it, goal.best))

  if radii.size > 0 { fewer_weigh_less(goal, radius, radii[..radii.size - 1]) }
}

proof fn order_is_ignored(goal: Goal, radius: Int, a: [(Int, Weight)], b: [(Int, Weight)]) {
  require is_permutation(a, b)
  claim goal.is_met_by(up_to(radius, a)) == goal.is_met_by(up_to(radius, b))
}

proof fn all_contenders_are_in(
  best: Weight,
  candidates: [Candidate],
  is_in: fn(Candidate) -> Bool,
) {
  spec inside =
    candidates.filter(is_in).map(each => each.weight).count(it => is_contender(it, best))
  spec all = candidates.count(each => is_contender(each.weight, best))
  claim inside <= all
  claim (inside == all) == every each in candidates {
    if 4 * each.weight >= best { is_in(each) }
  }

  if candidates.size > 0 {
    all_contenders_are_in(best, candidates[..candidates.size - 1], is_in)
  }
}
