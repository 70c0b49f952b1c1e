// The survey points that a phone may be at, and how well each fits. It takes four stages, which the
// rest of this file follows in order:
// 1. Fit the phone's beacons to every point that heard any of them.
// 2. Find the leader, which is the best of the points where enough beacons agree.
// 3. Leave out the points that heard little and are far from the leader.
// 4. Discount the beacons that disagree at the leader, which are taken to have been moved.
//
// A point that heard few beacons has little to count against it, so it fits too many phones. The
// last two stages correct for that, and neither touches a point where three beacons agree.
import ./matching { Fit }
import ./pattern { BeaconId, Pattern }
import ./survey { Point, Survey, min_beacons }
import ./vicinity { Vicinity }
import ./walks { can_go }

// A point where fewer than this many beacons agree has none to confirm it.
const min_confirmed = 3

// A point that's within this walk of the leader is a rival, however few of the beacons it heard.
const rival_radius = 2500

// A convincing fit has at least this many beacons that agree for each that doesn't.
const agreeing_per_disagreeing = 3

// `point` is a position in the survey's points.
pub data Match { point: Size, fit: Fit }

pub fn shortlist(survey: Survey, evidence: Pattern) -> List<Match> {
  claim every each in result {
    each.point < survey.points.size
      and identical(final_fit(survey, evidence, survey.points[each.point]), some(each.fit))
      and each.fit.agreeing <= evidence.shared_with(survey.points[each.point].pattern)
  }

  claim every index, point in survey.points {
    if final_fit(survey, evidence, point) is some(fit) {
      any each in result { identical(each, Match { point: index, fit }) }
    }
  }

  matches = match_points(survey, evidence)
  leader = leader_of(matches) else return matches
  rivals = without_far_off(survey, evidence, leader, matches)
  with_moved_discounted(survey, evidence, leader, rivals)
}

// A point's fit after all of the stages. It has none if it's left out.
pub spec fn final_fit(survey: Survey, evidence: Pattern, point: Point) -> Fit? {
  fit = try matching.fit(evidence, point.pattern)
  leader = leader_of(match_points(survey, evidence)) else return fit
  if is_far_off(survey, evidence, leader, point) { return none }
  discount_in(evidence, leader).apply(fit, point.pattern)
}

// Some point always fits best, even if it fits badly.
pub fn is_convincing(fit: Fit, evidence: Pattern) -> Bool {
  fit.agreeing >= min_beacons
    and fit.agreeing >= agreeing_per_disagreeing * fit.disagreeing.size
    and fit.cost <= matching.max_plausible_cost(evidence)
}

// Stage 1. A point that heard too few of the beacons can't be the answer, but it can be a rival.
fn match_points(survey: Survey, evidence: Pattern) -> List<Match> {
  claim every each in result {
    each.point < survey.points.size
      and identical(matching.fit(evidence, survey.points[each.point].pattern), some(each.fit))
      and each.fit.agreeing <= evidence.shared_with(survey.points[each.point].pattern)
  }

  claim every index, point in survey.points {
    if matching.fit(evidence, point.pattern) is some(fit) {
      any each in result { identical(each, Match { point: index, fit }) }
    }
  }

  survey.points_sharing(evidence).map(point => {
    fit = matching.fit(evidence, survey.points[point].pattern) else panic("they share beacons")
    Match { point, fit }
  })
}

// Stage 2. Returns none if there's no point where enough beacons agree.
fn leader_of(matches: [Match]) -> Match? {
  claim (result is none) == matches.all(each => each.fit.agreeing < 4)
  claim if result is some(leader) {
    leader.fit.agreeing >= 4
      and any each in matches { identical(each, leader) }
      and not matches.any(each => each.fit.agreeing >= 4 and each.fit.cost < leader.fit.cost)
  }

  matches.filter(each => each.fit.agreeing >= min_beacons).min_by(each => each.fit.cost)
}

// Stage 3. A point that heard only a beacon or two is left out if the leader makes its case without
// those. One that's near stays in, since the phone may really be there, hearing what a poor scan
// missed.
fn without_far_off(
  survey: Survey,
  evidence: Pattern,
  leader: Match,
  take matches: List<Match>,
) -> List<Match> {
  proved require leader.point < survey.points.size and leader.fit.agreeing >= 4
  proved require every each in matches {
    each.point < survey.points.size
      and each.fit.agreeing <= evidence.shared_with(survey.points[each.point].pattern)
  }

  claim identical(
    result,
    matches.filter(each => not is_far_off(survey, evidence, leader, survey.points[each.point])),
  )

  if not is_convincing(leader.fit, evidence) { return matches }

  lead = survey.points[leader.point]
  agreeing =
    evidence.in_common(lead.pattern).filter(beacon => not leader.fit.disagreeing.has(beacon))
  nearby = Vicinity(survey.walkways.passages, lead.place, rival_radius)
  prove every point in survey.points {
    is_far_off(survey, evidence, leader, point)
      == (heard_too_little(point.pattern, evidence, agreeing) and not nearby.has(point.place))
  }

  matches.filter(each => {
    point = survey.points[each.point]

    // The first test only saves time.
    each.fit.agreeing >= min_confirmed
      or not heard_too_little(point.pattern, evidence, agreeing)
      or nearby.has(point.place)
  })
}

// Whether a point heard too few of the beacons to confirm it, and missed enough of those that agree
// at the leader to place the phone.
fn heard_too_little(surveyed: Pattern, evidence: Pattern, agreeing: [BeaconId]) -> Bool {
  proved require every beacon in agreeing { evidence.has(beacon) }
  claim result
    == (evidence.shared_with(surveyed) <= 2
      and agreeing.count(beacon => not surveyed.has(beacon)) >= 4)

  heard = evidence.in_common(surveyed)
  prove every beacon in agreeing { heard.has(beacon) == surveyed.has(beacon) }
  heard.size < min_confirmed and agreeing.count(beacon => not heard.has(beacon)) >= min_beacons
}

// README.md's rule for a far-off point that heard little, with its numbers.
spec fn is_far_off(survey: Survey, evidence: Pattern, leader: Match, point: Point) -> Bool {
  lead = survey.points.get(leader.point) else return false
  agreeing = evidence.signals
    .filter(it => lead.pattern.has(it.beacon))
    .map(it => it.beacon)
    .filter(beacon => not leader.fit.disagreeing.has(beacon))

  evidence.shared_with(point.pattern) <= 2
    and leader.fit.agreeing >= 3 * leader.fit.disagreeing.size
    and leader.fit.cost <= matching.max_plausible_cost(evidence)
    and agreeing.count(beacon => not point.pattern.has(beacon)) >= 4
    and not any distance in 0..=2500 {
      can_go(survey.walkways.passages.all, lead.place, point.place, distance)
    }
}

// Stage 4. A moved beacon always fits its old place, which would otherwise be a rival.
fn with_moved_discounted(
  survey: Survey,
  evidence: Pattern,
  leader: Match,
  matches: [Match],
) -> List<Match> {
  proved require every each in matches { each.point < survey.points.size }
  spec given = discount_in(evidence, leader)
  claim every each in result {
    any before in matches {
      before.point == each.point
        and identical(given.apply(before.fit, survey.points[each.point].pattern), some(each.fit))
    }
  }

  claim every before in matches {
    if given.apply(before.fit, survey.points[before.point].pattern) is some(fit) {
      any each in result { identical(each, Match { point: before.point, fit }) }
    }
  }

  discount = discount_in(evidence, leader)
  matches.filter_map(each => {
    Match { ..each, fit: try discount.apply(each.fit, survey.points[each.point].pattern) }
  })
}

// The beacons that disagree with the rest, and the pattern of that rest.
data Discount { odd: List<BeaconId>, rest: Pattern }

// The odd beacons are those that disagree at the leader.
fn discount_in(evidence: Pattern, leader: Match) -> Discount {
  claim result.odd == leader.fit.disagreeing

  odd = leader.fit.disagreeing
  Discount { odd, rest: evidence.loudest(evidence.signals.size, beacon => not odd.has(beacon)) }
}

// An unconfirmed point has to make its case without the odd beacons, and pays for them in full.
// Returns none if it heard no others. A confirmed point keeps its fit, since the phone may really
// be there, with beacons that are odd only at the wrong place.
fn Discount.apply(self, fit: Fit, surveyed: Pattern) -> Fit? {
  claim if fit.agreeing >= 3 or @odd.is_empty() { identical(result, some(fit)) }

  if fit.agreeing >= min_confirmed or @odd.is_empty() { return fit }
  (try matching.fit(@rest, surveyed)).with_disagreeing(@odd)
}
