// Decides where a phone is, or why that can't be told. The shortlist gives each survey point that
// may be the place a cost. Here those become weights, and estimate.stet makes one position of them.
import ./estimate { Candidate, Uncertainty, Weight, full_weight }
import ./matching { Fit }
import ./pattern { Pattern }
import ./place { Place }
import ./shortlist { Match, final_fit, is_convincing, shortlist }
import ./survey { Survey, min_beacons }
import ./walkways { Walkways }
import ./way_out { WayOut }

// Fainter beacons add little, and leaving them out bounds the work that one request can cause.
const max_beacons = 20

pub data Position { place: Place, uncertainty: Uncertainty, way_out: WayOut }
pub type Doubt = too_few_beacons | no_match | floor_unclear | place_unclear
pub type Answer = located(Position) | cant_tell(Doubt)

// The point that fits best, how well it fits, and all the points that are likely enough to matter.
data Ranking { fit: Fit, best: Candidate, candidates: List<Candidate> }

pub fn locate(survey: Survey, heard: Pattern) -> Answer {
  claim if result is :located(position) { survey.walkways.contains(position.place) }
  claim if result is :located(position) { is_near_a_point(position.place, survey, heard) }
  claim if result is :located(Position { place, way_out, .. }) {
    survey.walkways.is_nearest_exit(place, way_out.exit, way_out.walk)
  }

  claim (result == :cant_tell(:too_few_beacons))
    == (heard.signals.count(signal => survey.has(signal.beacon)) < 4)
  claim if result != :cant_tell(:too_few_beacons) {
    evidence = evidence_in(survey, heard)
    follows_from(
      survey.walkways,
      rank(survey, evidence),
      matching.max_plausible_cost(evidence),
      result,
    )
  }

  evidence = evidence_in(survey, heard)
  if evidence.signals.size < min_beacons { return :cant_tell(:too_few_beacons) }

  Ranking { fit, best, candidates } = rank(survey, evidence) else return :cant_tell(:no_match)
  if not is_convincing(fit, evidence) { return :cant_tell(:no_match) }
  if not estimate.is_floor_clear(best, candidates) { return :cant_tell(:floor_unclear) }

  place = estimate.blend(best, candidates)
  uncertainty =
    estimate.uncertainty(survey.walkways, place, candidates) else return :cant_tell(:place_unclear)
  :located(Position { place, uncertainty, way_out: survey.walkways.nearest_exit(place) })
}

// README.md's rules for the answer, once the points have their costs. Only one answer meets them,
// apart from its exit, so a position can't be withheld any more than it can be guessed.
spec fn follows_from(walkways: Walkways, ranking: Ranking?, max_cost: F64, answer: Answer) -> Bool {
  Ranking { fit, best, candidates } = ranking else return answer == :cant_tell(:no_match)
  if not (fit.agreeing >= 4 and fit.agreeing >= 3 * fit.disagreeing.size and fit.cost <= max_cost) {
    return answer == :cant_tell(:no_match)
  }

  if not estimate.wins_its_floor(best, candidates) { return answer == :cant_tell(:floor_unclear) }
  if answer is :located(Position { place, uncertainty, .. }) {
    return estimate.is_mean(place, best, candidates)
      and uncertainty <= 2500
      and every radius in 0..=2500 {
        estimate.covers(walkways, place, radius, candidates) == (radius >= uncertainty)
      }
  }

  answer == :cant_tell(:place_unclear) and any place: Place {
    estimate.is_mean(place, best, candidates)
      and not estimate.covers(walkways, place, 2500, candidates)
  }
}

// Whether the surveyor heard four of the phone's beacons at a point within 10 m of the place, on
// the same corridor and so the same floor.
spec fn is_near_a_point(place: Place, survey: Survey, heard: Pattern) -> Bool {
  any point in survey.points {
    point.place.corridor == place.corridor
      and (point.place.along - place.along).abs() <= 1000
      and heard.shared_with(point.pattern) >= 4
  }
}

fn evidence_in(survey: Survey, heard: Pattern) -> Pattern {
  heard.loudest(max_beacons, beacon => survey.knows(beacon))
}

// Returns none if no point heard any of the beacons.
fn rank(survey: Survey, evidence: Pattern) -> Ranking? {
  claim if result is some(Ranking { best, candidates, .. }) {
    candidates.has(best) and every each in candidates {
      any point in survey.points { each.place == point.place and each.reach == point.reach }
    }
  }

  claim if result is some(Ranking { fit, best, .. }) {
    any point in survey.points {
      point.place == best.place
        and identical(final_fit(survey, evidence, point), some(fit))
        and fit.agreeing <= evidence.shared_with(point.pattern)
    }
  }

  // No point fits better than the best.
  claim if result is some(ranking) {
    every point in survey.points {
      not (final_fit(survey, evidence, point) is some(fit) and fit.cost < ranking.fit.cost)
    }
  }

  // No point on the shortlist that is likely enough to matter is overlooked.
  claim every index, point in survey.points {
    if final_fit(survey, evidence, point) is some(fit) {
      result is some(ranking)
        and if weigh(survey, Match { point: index, fit }, ranking.fit.cost) is some(rival) {
          ranking.candidates.has(rival)
        }
    }
  }

  // Whatever is set aside, a phone is never ranked as if a place where three of its beacons agree
  // hadn't been surveyed.
  claim every index, point in survey.points {
    if matching.fit(evidence, point.pattern) is some(fit) and fit.agreeing >= 3 {
      result is some(ranking)
        and not (fit.cost < ranking.fit.cost)
        and if weigh(survey, Match { point: index, fit }, ranking.fit.cost) is some(rival) {
          ranking.candidates.has(rival)
        }
    }
  }

  // Every candidate has the weight of its own point's cost.
  claim if result is some(ranking) {
    every rival in ranking.candidates {
      any index, point in survey.points {
        final_fit(survey, evidence, point) is some(fit)
          and weigh(survey, Match { point: index, fit }, ranking.fit.cost) == rival
      }
    }
  }

  matches = shortlist(survey, evidence)
  winner = try matches.min_by(each => each.fit.cost)
  candidates = matches.filter_map(each => weigh(survey, each, winner.fit.cost))
  best = weigh(survey, winner, winner.fit.cost) else panic("the winner has full weight")
  Ranking { fit: winner.fit, best, candidates }
}

// Returns none for a match that's too unlikely to matter.
fn weigh(survey: Survey, found: Match, least_cost: F64) -> Candidate? {
  likelihood = (least_cost - found.fit.cost).exp()
  weight: Weight = try (likelihood * F64(full_weight)).to_int(1, full_weight)
  point = survey.points[found.point]
  Candidate { place: point.place, reach: point.reach, weight }
}
