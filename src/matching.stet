// How well what a phone hears fits what was heard at one survey point.
import ./pattern { Level, Pattern }

// How far, in dB, two readings of a beacon in one place typically differ.
const noise = 5.0

// A beacon that's further out than this disagrees with the rest. It costs the same however far out
// it is, so that one that has been moved can't outweigh the others.
const tolerance = 13.0

// Phones often miss a beacon, and batteries run down, so silence counts for less than a bad
// reading.
const silence_tolerance = 10.0

pub data Fit {
  cost: F64,          // the negative log of how likely the phone is to hear this there, roughly
  agreeing: Size,     // beacons that both heard, at strengths that fit the rest
  disagreeing: Size,  // beacons that the phone heard, at strengths that don't
}

type Comparison = both(heard: Level, surveyed: Level) | only_heard(Level) | only_surveyed(Level)

// Returns none if the patterns have no beacon in common.
pub fn fit(heard: Pattern, surveyed: Pattern) -> Fit? {
  comparisons = compare(heard, surveyed)
  gain = try estimate_gain(comparisons)

  var total = Fit { cost: 0.0, agreeing: 0, disagreeing: 0 }
  for comparison in comparisons {
    // A beacon that's missing from a pattern was at most as loud as its faintest, which is level 0.
    match comparison {
      :both(level, expected) => {
        error = (F64(level - expected) - gain).abs()
        total.cost += cost(error, tolerance)
        if error <= tolerance { total.agreeing += 1 } else { total.disagreeing += 1 }
      }
      :only_heard(level) => {
        // Ordinary noise is the least that it costs, or a point would gain by not knowing a beacon.
        error = max(F64(level) - gain, noise)
        total.cost += cost(error, tolerance)
        if error > tolerance { total.disagreeing += 1 }
      }
      :only_surveyed(expected) =>
        total.cost += cost(max(F64(expected) + gain, 0.0), silence_tolerance)
    }
  }

  total
}

// The most that a true place should cost: one beacon that disagrees, and twice the usual cost for
// each of the others.
pub fn max_plausible_cost(heard: Pattern) -> F64 {
  cost(tolerance, tolerance) + 2.0 * cost(noise, tolerance) * F64(heard.signals.size - 1)
}

fn cost(error: F64, limit: F64) -> F64 { (min(error, limit) / noise).powi(2) / 2.0 }

// Merges the two patterns, which are both in order of their beacons.
fn compare(heard: Pattern, surveyed: Pattern) -> List<Comparison> {
  var comparisons = List<Comparison>(), rest = surveyed.signals[..]
  for signal in heard.signals {
    while rest.first() is some(skipped) and skipped.beacon < signal.beacon {
      comparisons.push(:only_surveyed(skipped.level))
      rest = rest[1..]
    }

    if rest.first() is some(same) and same.beacon == signal.beacon {
      comparisons.push(:both(signal.level, same.level))
      rest = rest[1..]
    } else {
      comparisons.push(:only_heard(signal.level))
    }
  }

  for skipped in rest { comparisons.push(:only_surveyed(skipped.level)) }
  comparisons
}

// How much higher the phone's levels are than the surveyor's. It's the mean of the differences that
// are near their median, so a beacon that disagrees has no part in it.
fn estimate_gain(comparisons: [Comparison]) -> F64? {
  var differences = comparisons.filter_map(comparison => {
    if comparison is :both(level, expected) { level - expected } else { none }
  })

  differences.sort()
  median = try differences.get(differences.size / 2)
  differences.retain(difference => F64((difference - median).abs()) <= tolerance)
  F64(differences.sum()) / F64(differences.size)
}
