// Decides where a phone is, or why that can't be told.
import ./estimate { Candidate, Uncertainty, Weight, full_weight }
import ./matching { Fit }
import ./pattern { Pattern }
import ./survey { Survey }
import ./walkways { Place, WayOut }

// One beacon is spent on the phone's gain and one on the place, which leaves two to confirm them.
const min_beacons = 4

// Fainter beacons add little, and leaving them out bounds the work that one request can cause.
const max_beacons = 20

pub data Position { place: Place, uncertainty: Uncertainty, way_out: WayOut }
pub type Doubt = too_few_beacons | no_match | floor_unclear | place_unclear
pub type Answer = located(Position) | cant_tell(Doubt)

// `point` is a position in the survey's points.
data Match { point: Size, fit: Fit }

pub fn locate(survey: Survey, heard: Pattern) -> Answer {
  claim if result is :located(position) { survey.walkways.contains(position.place) }
  claim if result is :located(position) { is_near_a_point(position.place, survey) }
  claim (result == :cant_tell(:too_few_beacons))
    == (heard.signals.count(signal => survey.has(signal.beacon)) < 4)

  evidence = heard.loudest(max_beacons, beacon => survey.knows(beacon))
  if evidence.signals.size < min_beacons { return :cant_tell(:too_few_beacons) }

  matches = match_points(survey, evidence)
  winner = matches.min_by(each => each.fit.cost) else return :cant_tell(:no_match)
  if not is_convincing(winner.fit, evidence) { return :cant_tell(:no_match) }

  candidates = matches.filter_map(each => weigh(survey, each, winner.fit.cost))
  best = weigh(survey, winner, winner.fit.cost) else panic("the winner has full weight")
  if not estimate.is_floor_clear(best, candidates) { return :cant_tell(:floor_unclear) }

  place = estimate.blend(best, candidates)
  uncertainty =
    estimate.uncertainty(survey.walkways, place, candidates) else return :cant_tell(:place_unclear)
  :located(Position { place, uncertainty, way_out: survey.walkways.nearest_exit(place) })
}

// Whether the surveyor stood within 10 m of the place, on the same corridor and so the same floor.
spec fn is_near_a_point(place: Place, survey: Survey) -> Bool {
  any point in survey.points {
    point.place.corridor == place.corridor and (point.place.along - place.along).abs() <= 1000
  }
}

// A point that heard too few of the beacons can't be the answer, but it can still be a rival to it.
fn match_points(survey: Survey, evidence: Pattern) -> List<Match> {
  survey.points_sharing(evidence).map(point => {
    fit = matching.fit(evidence, survey.points[point].pattern) else panic("they share beacons")
    Match { point, fit }
  })
}

// Some point always fits best, even if it fits badly.
fn is_convincing(fit: Fit, evidence: Pattern) -> Bool {
  fit.agreeing >= min_beacons
    and fit.agreeing >= 3 * fit.disagreeing
    and fit.cost <= matching.max_plausible_cost(evidence)
}

// Returns none for a match that's too unlikely to matter.
fn weigh(survey: Survey, found: Match, least_cost: F64) -> Candidate? {
  likelihood = (least_cost - found.fit.cost).exp()
  weight: Weight = try (likelihood * F64(full_weight)).to_int(1, full_weight)
  point = survey.points[found.point]
  Candidate { place: point.place, reach: point.reach, weight }
}
