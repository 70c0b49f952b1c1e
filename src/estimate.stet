// Turns the survey points that a phone might be at into one place and its uncertainty.
part proofs/estimate

import ./place { Along, Place }
import ./walks { can_go, is_at_most, shortest_walks }
import ./walkways { Walkways }

// The percentage of the candidates' weight that has to be on the reported floor, and that has to be
// within the reported uncertainty.
const confidence = 95

// A candidate that's further than this from the best is a rival to it, and not a refinement of it.
const blend_radius = 1000

// A vaguer position than this wouldn't help a shopper.
const max_uncertainty = 2500
pub type Uncertainty = Int where 0 <= it <= max_uncertainty

// How likely a candidate is, where the best has `full_weight`.
pub const full_weight = 100_000
pub type Weight = Int where 1 <= it <= full_weight

pub data Candidate { place: Place, reach: Along, weight: Weight }

// The spec functions here restate README.md with its numbers, so that the claims share no slip with
// the code. This one is whether the best's floor has 95% of the weight, and no candidate on another
// floor has a quarter of the best's.
pub spec fn wins_its_floor(best: Candidate, candidates: [Candidate]) -> Bool {
  floor = best.place.corridor.floor
  here = candidates.filter(each => each.place.corridor.floor == floor)
  100 * here.sum(each => each.weight) >= 95 * candidates.sum(each => each.weight)
    and every each in candidates {
      each.place.corridor.floor == floor or 4 * each.weight < best.weight
    }
}

pub fn is_floor_clear(best: Candidate, candidates: [Candidate]) -> Bool {
  claim result == wins_its_floor(best, candidates)

  proof weight_is_here_or_elsewhere(best, candidates)
  elsewhere = candidates.filter(each => each.place.corridor.floor != best.place.corridor.floor)
  total = candidates.sum(each => each.weight)
  is_confident(total - elsewhere.sum(each => each.weight), total)
    and not elsewhere.any(each => is_contender(each.weight, best.weight))
}

// A candidate that's this close to the best is never left out, whatever its share of the weight.
// Otherwise a place with many survey points would outvote one that fits as well and has few.
fn is_contender(weight: Weight, best: Weight) -> Bool { 4 * weight >= best }

fn is_confident(weight: Int, total: Int) -> Bool { 100 * weight >= confidence * total }

// Whether a place is the weighted mean, rounded down, of just those candidates that are on its own
// floor and corridor, and within 10 m of the best.
pub spec fn is_mean(place: Place, best: Candidate, candidates: [Candidate]) -> Bool {
  near = candidates.filter(each => {
    each.place.corridor == place.corridor and (each.place.along - best.place.along).abs() <= 1000
  })

  weight = near.sum(each => each.weight)
  place.corridor == best.place.corridor
    and weight > 0
    and place.along == near.sum(each => each.weight * each.place.along) / weight
}

// The weighted mean of the candidates that are near the best, on its corridor. A mean that went
// around a corner would be inside a shop, and one that took in another floor would be nowhere.
pub fn blend(best: Candidate, candidates: [Candidate]) -> Place {
  require candidates.has(best)
  claim result.corridor == best.place.corridor
  claim (result.along - best.place.along).abs() <= blend_radius
  claim is_mean(result, best, candidates)

  near = candidates.filter(each => is_near(each.place, best.place))
  spec low = max(best.place.along - blend_radius, 0)
  spec high = min(best.place.along + blend_radius, best.place.corridor.length)
  proof mean_is_between(near, low, high)
  along = near.sum(each => each.weight * each.place.along) / near.sum(each => each.weight)
  Place(best.place.corridor, along)
}

proof fn mean_is_between(near: [Candidate], low: Int, high: Int) {
  require every each in near { low <= each.place.along <= high }
  claim near.sum(each => each.weight) >= near.size
  claim low * near.sum(each => each.weight) <= near.sum(each => each.weight * each.place.along)
  claim near.sum(each => each.weight * each.place.along) <= high * near.sum(each => each.weight)

  if near.size > 0 { mean_is_between(near[..near.size - 1], low, high) }
}

fn is_near(place: Place, best: Place) -> Bool {
  place.corridor == best.corridor and (place.along - best.along).abs() <= blend_radius
}

// Candidates on other floors can be added, removed or moved, and the place stays exactly the same.
pub proof fn other_floors_are_never_averaged(best: Candidate, a: [Candidate], b: [Candidate]) {
  require a.has(best), b.has(best)
  require a.filter(each => each.place.corridor.floor == best.place.corridor.floor)
    == b.filter(each => each.place.corridor.floor == best.place.corridor.floor)

  claim blend(best, a) == blend(best, b)

  near_is_on_floor(best, a)
  near_is_on_floor(best, b)
}

proof fn near_is_on_floor(best: Candidate, candidates: [Candidate]) {
  claim candidates.filter(each => is_near(each.place, best.place))
    == candidates
      .filter(each => each.place.corridor.floor == best.place.corridor.floor)
      .filter(each => is_near(each.place, best.place))

  if candidates.size > 0 { near_is_on_floor(best, candidates[..candidates.size - 1]) }
}

// Whether a walk of `radius` from the place takes in a candidate, and its reach beyond that.
spec fn is_within(walkways: Walkways, place: Place, radius: Int, candidate: Candidate) -> Bool {
  any distance in 0..=radius - candidate.reach {
    can_go(walkways.passages.all, place, candidate.place, distance)
  }
}

// Whether that walk reaches 95% of the weight, and each candidate that has a quarter of the most.
pub spec fn covers(walkways: Walkways, place: Place, radius: Int, candidates: [Candidate]) -> Bool {
  inside = candidates.filter(each => is_within(walkways, place, radius, each))
  candidates.map(each => each.weight).max() is some(most)
    and 100 * inside.sum(each => each.weight) >= 95 * candidates.sum(each => each.weight)
    and every each in candidates {
      if 4 * each.weight >= most { is_within(walkways, place, radius, each) }
    }
}

// The shortest walk from `place` that covers every contender and nearly all of the weight, along
// with those candidates' reaches. Returns none if that's too far to be of use.
pub fn uncertainty(walkways: Walkways, place: Place, candidates: [Candidate]) -> Uncertainty? {
  claim every radius in 0..=2500 {
    covers(walkways, place, radius, candidates) == is_at_most(result, radius)
  }

  best = try candidates.map(each => each.weight).max()
  total = candidates.sum(each => each.weight)
  goal = Goal { best, total, contenders: candidates.count(each => is_contender(each.weight, best)) }
  reachable = radii(walkways, place, candidates)
  spec unsorted = reachable
  nearest_first = reachable.sorted()
  proof mean_is_between(candidates, 0, 1_000_000)
  prove every radius in 0..=2500 {
    covers(walkways, place, radius, candidates) == goal.is_met_by(up_to(radius, nearest_first))
  } by {
    spec inside = candidates.filter(each => is_within(walkways, place, radius, each))
    prove up_to(radius, unsorted) == inside.map(each => each.weight)
    order_is_ignored(goal, radius, nearest_first, unsorted)
    all_contenders_are_in(best, candidates, each => is_within(walkways, place, radius, each))
  }

  Uncertainty.of(try least_radius(goal, nearest_first))
}

// The radius that each candidate needs, with its weight. Those that can't be walked to are left
// out.
fn radii(walkways: Walkways, place: Place, candidates: [Candidate]) -> List<(Int, Weight)> {
  claim every each in result { each.0 >= 0 }
  claim every radius in 0..=2500 {
    up_to(radius, result)
      == candidates
        .filter(each => is_within(walkways, place, radius, each))
        .map(each => each.weight)
  }

  walks = shortest_walks(walkways.passages, place, candidates.map(each => each.place))
  var reachable = List<(Int, Weight)>()
  for index, candidate in candidates {
    invariant every each in reachable { each.0 >= 0 }

    reachable.push(((walks[index] else continue) + candidate.reach, candidate.weight))
  }

  reachable
}

// The greatest weight, the sum of the weights, and the number of contenders.
data Goal { best: Weight, total: Int, contenders: Size }

spec fn Goal.is_met_by(self, weights: [Weight]) -> Bool {
  weights.count(weight => is_contender(weight, @best)) >= @contenders
    and 100 * weights.sum() >= 95 * @total
}

spec fn up_to(radius: Int, radii: [(Int, Weight)]) -> [Weight] {
  radii.filter(each => each.0 <= radius).map(each => each.1)
}

fn least_radius(goal: Goal, nearest_first: [(Int, Weight)]) -> Int? {
  proved require goal.total > 0 and nearest_first.sorted((a, b) => a.0 < b.0)
  claim if result is some(radius) {
    any each in nearest_first { each.0 == radius }
  }

  claim every radius in 0..=2500 {
    goal.is_met_by(up_to(radius, nearest_first)) == is_at_most(result, radius)
  } by {
    prefixes_bound_a_radius(goal, radius, nearest_first)
  }

  var covered = 0, contenders = 0
  for done, (radius, weight) in nearest_first {
    invariant not is_met_by_first(goal, done, nearest_first)

    covered += weight
    if is_contender(weight, goal.best) { contenders += 1 }
    prove is_met_by_first(goal, done + 1, nearest_first)
      == (contenders >= goal.contenders and 100 * covered >= 95 * goal.total)
    if contenders >= goal.contenders and is_confident(covered, goal.total) { return radius }
  }

  none
}
