// Decides where a phone is, or why that can't be told.
import ./estimate { Candidate, Uncertainty, Weight, full_weight }
import ./matching { Fit }
import ./pattern { BeaconId, Pattern }
import ./place { Place }
import ./survey { Point, Survey, min_beacons }
import ./vicinity { Vicinity }
import ./walks { can_go }
import ./walkways { Walkways }
import ./way_out { WayOut }

// A point where fewer than this many beacons agree has none to confirm it.
const min_confirmed = 3

// Fainter beacons add little, and leaving them out bounds the work that one request can cause.
const max_beacons = 20

// A point that's within this walk of the leader is a rival, however few of the beacons it heard.
const rival_radius = 2500

pub data Position { place: Place, uncertainty: Uncertainty, way_out: WayOut }
pub type Doubt = too_few_beacons | no_match | floor_unclear | place_unclear
pub type Answer = located(Position) | cant_tell(Doubt)

// `point` is a position in the survey's points.
data Match { point: Size, fit: Fit }

// The beacons that disagree with the rest, and the pattern of that rest.
data Discount { odd: List<BeaconId>, rest: Pattern }

// The point that fits best, how well it fits, and all the points that are likely enough to matter.
data Ranking { fit: Fit, best: Candidate, candidates: List<Candidate> }

pub fn locate(survey: Survey, heard: Pattern) -> Answer {
  claim if result is :located(position) { survey.walkways.contains(position.place) }
  claim if result is :located(position) { is_near_a_point(position.place, survey, heard) }
  claim if result is :located(Position { place, way_out, .. }) {
    survey.walkways.is_nearest_exit(place, way_out.exit, way_out.walk)
  }

  claim (result == :cant_tell(:too_few_beacons))
    == (heard.signals.count(signal => survey.has(signal.beacon)) < 4)
  claim if result != :cant_tell(:too_few_beacons) {
    evidence = evidence_in(survey, heard)
    follows_from(
      survey.walkways,
      rank(survey, evidence),
      matching.max_plausible_cost(evidence),
      result,
    )
  }

  evidence = evidence_in(survey, heard)
  if evidence.signals.size < min_beacons { return :cant_tell(:too_few_beacons) }

  Ranking { fit, best, candidates } = rank(survey, evidence) else return :cant_tell(:no_match)
  if not is_convincing(fit, evidence) { return :cant_tell(:no_match) }
  if not estimate.is_floor_clear(best, candidates) { return :cant_tell(:floor_unclear) }

  place = estimate.blend(best, candidates)
  uncertainty =
    estimate.uncertainty(survey.walkways, place, candidates) else return :cant_tell(:place_unclear)
  :located(Position { place, uncertainty, way_out: survey.walkways.nearest_exit(place) })
}

// NOTES.md's rules for the answer, once the points have been scored. Only one answer meets them,
// apart from its exit, so a position can't be withheld any more than it can be guessed.
spec fn follows_from(walkways: Walkways, ranking: Ranking?, max_cost: F64, answer: Answer) -> Bool {
  Ranking { fit, best, candidates } = ranking else return answer == :cant_tell(:no_match)
  if not (fit.agreeing >= 4 and fit.agreeing >= 3 * fit.disagreeing.size and fit.cost <= max_cost) {
    return answer == :cant_tell(:no_match)
  }

  if not estimate.wins_its_floor(best, candidates) { return answer == :cant_tell(:floor_unclear) }
  if answer is :located(Position { place, uncertainty, .. }) {
    return estimate.is_mean(place, best, candidates)
      and uncertainty <= 2500
      and every radius in 0..=2500 {
        estimate.covers(walkways, place, radius, candidates) == (radius >= uncertainty)
      }
  }

  answer == :cant_tell(:place_unclear) and any place: Place {
    estimate.is_mean(place, best, candidates)
      and not estimate.covers(walkways, place, 2500, candidates)
  }
}

// Whether the surveyor heard four of the phone's beacons at a point within 10 m of the place, on
// the same corridor and so the same floor.
spec fn is_near_a_point(place: Place, survey: Survey, heard: Pattern) -> Bool {
  any point in survey.points {
    point.place.corridor == place.corridor
      and (point.place.along - place.along).abs() <= 1000
      and heard.shared_with(point.pattern) >= 4
  }
}

fn evidence_in(survey: Survey, heard: Pattern) -> Pattern {
  heard.loudest(max_beacons, beacon => survey.knows(beacon))
}

// Returns none if no point heard any of the beacons.
fn rank(survey: Survey, evidence: Pattern) -> Ranking? {
  claim if result is some(Ranking { best, candidates, .. }) {
    candidates.has(best) and every each in candidates {
      any point in survey.points { each.place == point.place and each.reach == point.reach }
    }
  }

  claim if result is some(Ranking { fit, best, .. }) {
    any point in survey.points {
      point.place == best.place
        and identical(score(survey, evidence, point), some(fit))
        and fit.agreeing <= evidence.shared_with(point.pattern)
    }
  }

  // No point fits better than the best.
  claim if result is some(ranking) {
    every point in survey.points {
      not (score(survey, evidence, point) is some(fit) and fit.cost < ranking.fit.cost)
    }
  }

  // No point that has a score and is likely enough to matter is overlooked.
  claim every index, point in survey.points {
    if score(survey, evidence, point) is some(fit) {
      result is some(ranking)
        and if weigh(survey, Match { point: index, fit }, ranking.fit.cost) is some(rival) {
          ranking.candidates.has(rival)
        }
    }
  }

  // Whatever is set aside, a phone is never ranked as if a place where three of its beacons agree
  // hadn't been surveyed.
  claim every index, point in survey.points {
    if matching.fit(evidence, point.pattern) is some(fit) and fit.agreeing >= 3 {
      result is some(ranking)
        and not (fit.cost < ranking.fit.cost)
        and if weigh(survey, Match { point: index, fit }, ranking.fit.cost) is some(rival) {
          ranking.candidates.has(rival)
        }
    }
  }

  // Every candidate has the weight of its own point's score.
  claim if result is some(ranking) {
    every rival in ranking.candidates {
      any index, point in survey.points {
        score(survey, evidence, point) is some(fit)
          and weigh(survey, Match { point: index, fit }, ranking.fit.cost) == rival
      }
    }
  }

  matches = score_points(survey, evidence)
  winner = try matches.min_by(each => each.fit.cost)
  candidates = matches.filter_map(each => weigh(survey, each, winner.fit.cost))
  best = weigh(survey, winner, winner.fit.cost) else panic("the winner has full weight")
  Ranking { fit: winner.fit, best, candidates }
}

// A point's fit, once the odd beacons have been discounted. One that's ruled out has none.
spec fn score(survey: Survey, evidence: Pattern, point: Point) -> Fit? {
  fit = try matching.fit(evidence, point.pattern)
  leader = leader_of(match_points(survey, evidence)) else return fit
  if is_ruled_out(survey, evidence, leader, point) { return none }
  discount_in(evidence, leader).apply(fit, point.pattern)
}

// README.md's rule for a far-off point that heard little, with its numbers.
spec fn is_ruled_out(survey: Survey, evidence: Pattern, leader: Match, point: Point) -> Bool {
  lead = survey.points.get(leader.point) else return false
  agreeing = evidence.signals
    .filter(it => lead.pattern.has(it.beacon))
    .map(it => it.beacon)
    .filter(beacon => not leader.fit.disagreeing.has(beacon))

  evidence.shared_with(point.pattern) <= 2
    and leader.fit.agreeing >= 3 * leader.fit.disagreeing.size
    and leader.fit.cost <= matching.max_plausible_cost(evidence)
    and agreeing.count(beacon => not point.pattern.has(beacon)) >= 4
    and not any distance in 0..=2500 {
      can_go(survey.walkways.passages.all, lead.place, point.place, distance)
    }
}

fn score_points(survey: Survey, evidence: Pattern) -> List<Match> {
  claim every each in result {
    each.point < survey.points.size
      and identical(score(survey, evidence, survey.points[each.point]), some(each.fit))
      and each.fit.agreeing <= evidence.shared_with(survey.points[each.point].pattern)
  }

  claim every index, point in survey.points {
    if score(survey, evidence, point) is some(fit) {
      any each in result { identical(each, Match { point: index, fit }) }
    }
  }

  matches = match_points(survey, evidence)
  leader = leader_of(matches) else return matches
  discount = discount_in(evidence, leader)
  rivals_of(survey, evidence, leader, matches).filter_map(each => {
    Match { ..each, fit: try discount.apply(each.fit, survey.points[each.point].pattern) }
  })
}

// The leader is the best of the points where enough beacons agree.
fn leader_of(matches: [Match]) -> Match? {
  claim (result is none) == matches.all(each => each.fit.agreeing < 4)
  claim if result is some(leader) {
    leader.fit.agreeing >= 4
      and any each in matches { identical(each, leader) }
      and not matches.any(each => each.fit.agreeing >= 4 and each.fit.cost < leader.fit.cost)
  }

  matches.filter(each => each.fit.agreeing >= min_beacons).min_by(each => each.fit.cost)
}

// The matches that still count, including the leader. A point that heard only a beacon or two fits
// nearly any phone that hears them, so it's left out if the leader makes its case without those.
// One that's near stays in, since the phone may really be there, hearing what a poor scan missed.
fn rivals_of(
  survey: Survey,
  evidence: Pattern,
  leader: Match,
  take matches: List<Match>,
) -> List<Match> {
  proved require leader.point < survey.points.size and leader.fit.agreeing >= 4
  proved require every each in matches {
    each.point < survey.points.size
      and each.fit.agreeing <= evidence.shared_with(survey.points[each.point].pattern)
  }

  claim identical(
    result,
    matches.filter(each => not is_ruled_out(survey, evidence, leader, survey.points[each.point])),
  )

  if not is_convincing(leader.fit, evidence) { return matches }

  lead = survey.points[leader.point]
  agreeing =
    evidence.in_common(lead.pattern).filter(beacon => not leader.fit.disagreeing.has(beacon))
  nearby = Vicinity(survey.walkways.passages, lead.place, rival_radius)
  prove every point in survey.points {
    is_ruled_out(survey, evidence, leader, point)
      == (heard_too_little(point.pattern, evidence, agreeing) and not nearby.has(point.place))
  }

  matches.filter(each => {
    point = survey.points[each.point]

    // The first test only saves time.
    each.fit.agreeing >= min_confirmed
      or not heard_too_little(point.pattern, evidence, agreeing)
      or nearby.has(point.place)
  })
}

// Whether a point heard too few of the beacons to confirm it, and missed enough of those that agree
// at the leader to place the phone.
fn heard_too_little(surveyed: Pattern, evidence: Pattern, agreeing: [BeaconId]) -> Bool {
  proved require every beacon in agreeing { evidence.has(beacon) }
  claim result
    == (evidence.shared_with(surveyed) <= 2
      and agreeing.count(beacon => not surveyed.has(beacon)) >= 4)

  heard = evidence.in_common(surveyed)
  prove every beacon in agreeing { heard.has(beacon) == surveyed.has(beacon) }
  heard.size < min_confirmed and agreeing.count(beacon => not heard.has(beacon)) >= min_beacons
}

// The odd beacons are those that disagree at the leader.
fn discount_in(evidence: Pattern, leader: Match) -> Discount {
  claim result.odd == leader.fit.disagreeing

  odd = leader.fit.disagreeing
  Discount { odd, rest: evidence.loudest(max_beacons, beacon => not odd.has(beacon)) }
}

// A moved beacon always fits its old place, and a point that heard few beacons has little else to
// count against it. So an unconfirmed point has to make its case without the odd beacons, and pays
// for them in full. Returns none if it heard no others. A confirmed point keeps its fit, since the
// phone may really be there, with beacons that are odd only at the wrong place.
fn Discount.apply(self, fit: Fit, surveyed: Pattern) -> Fit? {
  claim if fit.agreeing >= 3 or @odd.is_empty() { identical(result, some(fit)) }

  if fit.agreeing >= min_confirmed or @odd.is_empty() { return fit }
  (try matching.fit(@rest, surveyed)).with_disagreeing(@odd)
}

// A point that heard too few of the beacons can't be the answer, but it can still be a rival to it.
fn match_points(survey: Survey, evidence: Pattern) -> List<Match> {
  claim every each in result {
    each.point < survey.points.size
      and identical(matching.fit(evidence, survey.points[each.point].pattern), some(each.fit))
      and each.fit.agreeing <= evidence.shared_with(survey.points[each.point].pattern)
  }

  claim every index, point in survey.points {
    if matching.fit(evidence, point.pattern) is some(fit) {
      any each in result { identical(each, Match { point: index, fit }) }
    }
  }

  survey.points_sharing(evidence).map(point => {
    fit = matching.fit(evidence, survey.points[point].pattern) else panic("they share beacons")
    Match { point, fit }
  })
}

// Some point always fits best, even if it fits badly.
fn is_convincing(fit: Fit, evidence: Pattern) -> Bool {
  fit.agreeing >= min_beacons
    and fit.agreeing >= 3 * fit.disagreeing.size
    and fit.cost <= matching.max_plausible_cost(evidence)
}

// Returns none for a match that's too unlikely to matter.
fn weigh(survey: Survey, found: Match, least_cost: F64) -> Candidate? {
  likelihood = (least_cost - found.fit.cost).exp()
  weight: Weight = try (likelihood * F64(full_weight)).to_int(1, full_weight)
  point = survey.points[found.point]
  Candidate { place: point.place, reach: point.reach, weight }
}
