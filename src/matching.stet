// How well what a phone hears fits what was heard at one survey point.
import ./pattern { BeaconId, Level, Pattern, Signal }

// How far, in dB, two readings of a beacon in one place typically differ.
const noise = 5.0

// A beacon that's further out than this disagrees with the rest. It costs the same however far out
// it is, so that one that has been moved can't outweigh the others.
const tolerance = 13.0

// Phones often miss a beacon, and batteries run down, so silence counts for less than a bad
// reading.
const silence_tolerance = 10.0

pub data Fit {
  cost: F64,  // the negative log of how likely the phone is to hear this there, roughly
  agreeing: Size,  // how many beacons both heard, at strengths that fit the rest
  disagreeing: List<BeaconId>,  // beacons that the phone heard, at strengths that don't
}

type Comparison = both(heard: Signal, surveyed: Level) | only_heard(Signal) | only_surveyed(Level)

// A beacon that the phone heard, and by how many dB it's out of line with the survey point.
data Deviation { signal: Signal, error: F64, is_surveyed: Bool }

// Returns none if the patterns have no beacon in common.
pub fn fit(heard: Pattern, surveyed: Pattern) -> Fit? {
  claim if result is not none { heard.shared_with(surveyed) > 0 }
  claim if result is some(found) { found.agreeing <= heard.shared_with(surveyed) }

  comparisons = compare(heard, surveyed)
  gain = try estimate_gain(comparisons)

  // A beacon that the survey lacks should be about at the surveyor's limit. But a phone may hear
  // more keenly, so the beacon is too faint only if it trails the phone's other beacons as well.
  loudest_unsurveyed = F64(surveyor_limit(surveyed)) + gain
  faintest_unsurveyed = min(gain, F64(heard.limits.last() else panic("0 is always a limit")))

  var deviations = List<Deviation>(), missed = List<F64>()
  deviations.reserve(heard.signals.size)
  missed.reserve(surveyed.signals.size)
  for done, comparison in comparisons {
    invariant deviations.count(each => each.is_surveyed)
      == comparisons[..done].count(each => each is :both(_, _))

    match comparison {
      :both(signal, expected) => {
        error = (F64(signal.level - expected) - gain).abs()
        deviations.push(Deviation { signal, error, is_surveyed: true })
      }
      :only_heard(signal) => {
        // Ordinary noise is the least that it costs, or a point would gain by not knowing a beacon.
        error = max(F64(signal.level) - loudest_unsurveyed, faintest_unsurveyed - F64(signal.level))
        deviations.push(Deviation { signal, error: max(error, noise), is_surveyed: false })
      }
      :only_surveyed(expected) => missed.push(F64(expected) + gain)
    }
  }

  // A very faint beacon shows either that the phone should have heard more, or that the beacon is
  // wrong. The cheaper of the two counts, so it never costs more than any other that disagrees.
  (limit, total) = try heard.limits
    .map(each => (each, cost_with_limit(each, deviations, missed)))
    .min_by(each => each.1)

  var agreeing = 0, disagreeing = List<BeaconId>()
  for done, deviation in deviations {
    invariant agreeing <= deviations[..done].count(each => each.is_surveyed)

    if deviation.error_with_limit(limit) > tolerance {
      disagreeing.push(deviation.signal.beacon)
    } else if deviation.is_surveyed {
      agreeing += 1
    }
  }

  Fit { cost: total, agreeing, disagreeing }
}

// The fit with more beacons, which all disagree.
pub fn Fit.with_disagreeing(self, beacons: [BeaconId]) -> Fit {
  Fit {
    cost: @cost + F64(beacons.size) * cost(tolerance, tolerance),
    agreeing: @agreeing,
    disagreeing: @disagreeing + beacons,
  }
}

// If the phone's hearing runs out at `limit`, any fainter beacon disagrees.
fn Deviation.error_with_limit(self, limit: Level) -> F64 {
  if @signal.level < limit { F64.infinity() } else { @error }
}

// `missed` has the levels at which the phone should have heard the beacons that only the survey
// has.
fn cost_with_limit(limit: Level, deviations: [Deviation], missed: [F64]) -> F64 {
  deviations.sum(each => cost(each.error_with_limit(limit), tolerance))
    + missed.sum(level => cost(max(level - F64(limit), 0.0), silence_tolerance))
}

// Where the surveyor's hearing ran out. Readings that trail the rest by more than noise are passed
// over at no cost, since a stray in the survey says nothing about where the phone is.
fn surveyor_limit(surveyed: Pattern) -> Level {
  for i in reverse 1..surveyed.limits.size {
    if F64(surveyed.limits[i] - surveyed.limits[i - 1]) > noise { return surveyed.limits[i] }
  }

  0
}

// The most that a true place should cost: one beacon that disagrees, and twice the usual cost for
// each of the others.
pub fn max_plausible_cost(heard: Pattern) -> F64 {
  cost(tolerance, tolerance) + 2.0 * cost(noise, tolerance) * F64(heard.signals.size - 1)
}

fn cost(error: F64, limit: F64) -> F64 { (min(error, limit) / noise).powi(2) / 2.0 }

// Merges the two patterns, which are both in order of their beacons.
fn compare(heard: Pattern, surveyed: Pattern) -> List<Comparison> {
  claim result.count(each => each is :both(_, _)) <= heard.shared_with(surveyed)

  var comparisons = List<Comparison>(), rest = surveyed.signals[..]
  comparisons.reserve(heard.signals.size + surveyed.signals.size)
  for done, signal in heard.signals {
    invariant every each in rest { surveyed.has(each.beacon) }

    while rest.first() is some(skipped) and skipped.beacon < signal.beacon {
      invariant comparisons.count(each => each is :both(_, _))
        <= heard.signals[..done].count(each => surveyed.has(each.beacon))

      comparisons.push(:only_surveyed(skipped.level))
      rest = rest[1..]
    }

    if rest.first() is some(same) and same.beacon == signal.beacon {
      comparisons.push(:both(signal, same.level))
      rest = rest[1..]
    } else {
      comparisons.push(:only_heard(signal))
    }
  }

  for skipped in rest { comparisons.push(:only_surveyed(skipped.level)) }
  comparisons
}

// How much higher the phone's levels are than the surveyor's. It's the mean of the differences that
// are near their median, so a beacon that disagrees has no part in it.
fn estimate_gain(comparisons: [Comparison]) -> F64? {
  var differences = comparisons.filter_map(comparison => {
    if comparison is :both(signal, expected) { signal.level - expected } else { none }
  })

  differences.sort()
  median = try differences.get(differences.size / 2)
  differences.retain(difference => F64((difference - median).abs()) <= tolerance)
  F64(differences.sum()) / F64(differences.size)
}
