// Turns the survey points that a phone might be at into one place and its uncertainty.
import ./walkways { Along, Place, Walkways }

// The percentage of the candidates' weight that has to be on the reported floor, and that has to be
// within the reported uncertainty.
const confidence = 95

// A candidate that's further than this from the best is a rival to it, and not a refinement of it.
const blend_radius = 1000

// A vaguer position than this wouldn't help a shopper.
const max_uncertainty = 2500
pub type Uncertainty = Int where 0 <= it <= max_uncertainty

// How likely a candidate is, where the best has `full_weight`.
pub const full_weight = 100_000
pub type Weight = Int where 1 <= it <= full_weight

pub data Candidate { place: Place, reach: Along, weight: Weight }

pub fn is_floor_clear(best: Candidate, candidates: [Candidate]) -> Bool {
  elsewhere = candidates.filter(each => each.place.corridor.floor != best.place.corridor.floor)
  total = candidates.sum(each => each.weight)
  is_confident(total - elsewhere.sum(each => each.weight), total)
    and not elsewhere.any(each => is_contender(each.weight, best.weight))
}

// A candidate that's this close to the best is never left out, whatever its share of the weight.
// Otherwise a place with many survey points would outvote one that fits as well and has few.
fn is_contender(weight: Weight, best: Weight) -> Bool { 4 * weight >= best }

fn is_confident(weight: Int, total: Int) -> Bool { 100 * weight >= confidence * total }

// The weighted mean of the candidates that are near the best, on its corridor. A mean that went
// around a corner would be inside a shop, and one that took in another floor would be nowhere.
pub fn blend(best: Candidate, candidates: [Candidate]) -> Place {
  require candidates.has(best)
  claim result.corridor == best.place.corridor
  claim (result.along - best.place.along).abs() <= blend_radius

  near = candidates.filter(each => is_near(each.place, best.place))
  spec low = max(best.place.along - blend_radius, 0)
  spec high = min(best.place.along + blend_radius, best.place.corridor.length)
  proof mean_is_between(near, low, high)
  along = near.sum(each => each.weight * each.place.along) / near.sum(each => each.weight)
  Place(best.place.corridor, along)
}

proof fn mean_is_between(near: [Candidate], low: Int, high: Int) {
  require every each in near { low <= each.place.along <= high }
  claim near.sum(each => each.weight) >= near.size
  claim low * near.sum(each => each.weight) <= near.sum(each => each.weight * each.place.along)
  claim near.sum(each => each.weight * each.place.along) <= high * near.sum(each => each.weight)

  if near.size > 0 { mean_is_between(near[..near.size - 1], low, high) }
}

fn is_near(place: Place, best: Place) -> Bool {
  place.corridor == best.corridor and (place.along - best.along).abs() <= blend_radius
}

// Candidates on other floors can be added, removed or moved, and the place stays exactly the same.
pub proof fn other_floors_are_never_averaged(best: Candidate, a: [Candidate], b: [Candidate]) {
  require a.has(best), b.has(best)
  require a.filter(each => each.place.corridor.floor == best.place.corridor.floor)
    == b.filter(each => each.place.corridor.floor == best.place.corridor.floor)

  claim blend(best, a) == blend(best, b)

  near_is_on_floor(best, a)
  near_is_on_floor(best, b)
}

proof fn near_is_on_floor(best: Candidate, candidates: [Candidate]) {
  claim candidates.filter(each => is_near(each.place, best.place))
    == candidates
      .filter(each => each.place.corridor.floor == best.place.corridor.floor)
      .filter(each => is_near(each.place, best.place))

  if candidates.size > 0 { near_is_on_floor(best, candidates[..candidates.size - 1]) }
}

// The shortest walk from `place` that covers every contender and nearly all of the weight, along
// with the stretches that those candidates stand for. Returns none if that's too far to be of use.
pub fn uncertainty(walkways: Walkways, place: Place, candidates: [Candidate]) -> Uncertainty? {
  best = try candidates.map(each => each.weight).max()
  var reachable = List<(Int, Weight)>()
  for index, walk in walkways.walks(place, candidates.map(each => each.place)) {
    reachable.push(((walk else continue) + candidates[index].reach, candidates[index].weight))
  }

  total = candidates.sum(each => each.weight)
  var covered = 0, contenders_left = candidates.count(each => is_contender(each.weight, best))
  for (radius, weight) in reachable.sorted() {
    covered += weight
    if is_contender(weight, best) { contenders_left -= 1 }
    if contenders_left == 0 and is_confident(covered, total) { return Uncertainty.of(radius) }
  }

  none
}
