// What a phone hears in one place, in a form that doesn't depend on which phone it was or on the
// order in which it listed the beacons.

pub type BeaconId = u32

// A strength in dBm. Phones report 0 or 127 for a strength that they couldn't measure.
pub type Dbm = Int where -127 <= it <= -1

pub data Reading { beacon: BeaconId, dbm: Dbm }

// How many dB louder a beacon is than the faintest one in its pattern.
pub type Level = Int where 0 <= it <= 126

pub data Signal { beacon: BeaconId, level: Level }

pub type Pattern {
  pub readonly signals: List<Signal>,  // in order of their beacons' ids, with no beacon twice
  pub readonly limits: List<Level>,    // where hearing may have run out, in rising order
}
  claim is_in_order(@signals)

spec fn is_in_order(signals: [Signal]) -> Bool { signals.sorted((a, b) => a.beacon < b.beacon) }

pub spec fn Pattern.has(self, beacon: BeaconId) -> Bool {
  any signal in @signals { signal.beacon == beacon }
}

// How many of its beacons the other pattern has too.
pub spec fn Pattern.shared_with(self, other: Pattern) -> Int {
  @signals.count(signal => other.has(signal.beacon))
}

// Its beacons that the other pattern has too. Both are in order, so one pass finds them.
pub fn Pattern.in_common(self, other: Pattern) -> List<BeaconId> {
  claim result == @signals.filter(it => other.has(it.beacon)).map(it => it.beacon)

  var common = List<BeaconId>(), at = 0
  for done, signal in @signals {
    invariant done == @signals.size
      or every i in 0..at { other.signals[i].beacon < @signals[done].beacon }
    invariant common == @signals[..done].filter(it => other.has(it.beacon)).map(it => it.beacon)

    while at < other.signals.size and other.signals[at].beacon < signal.beacon { at += 1 }
    if other.signals.get(at)?.beacon == signal.beacon { common.push(signal.beacon) }
  }

  common
}

fn Pattern.new(take signals: List<Signal>) -> Pattern {
  proved require is_in_order(signals)

  Pattern { limits: possible_limits(signals), signals }
}

// A gap of more dB than this sets the signals below it apart from the rest.
const wide_gap = 10

// Hearing usually runs out at level 0, but the faintest signals may be strays. Those can be the
// faintest quarter, or any minority that's below a wide gap.
fn possible_limits(signals: [Signal]) -> List<Level> {
  levels = signals.map(signal => signal.level).sorted()
  var limits: List<Level> = [0]
  for strays in 1..levels.size.ceil_div(2) {
    gap = levels[strays] - levels[strays - 1]
    if gap > wide_gap or (gap > 0 and strays <= levels.size / 4) { limits.push(levels[strays]) }
  }

  limits
}

// Returns none if a beacon is listed twice. Its claims are in the lemmas below, since one here
// would hide its code from them.
pub fn Pattern.of(readings: [Reading]) -> Pattern? {
  faintest = readings.map(reading => reading.dbm).min() else return Pattern([])
  var signals = readings.map(reading => above(faintest, reading))
  signals.sort_by_int(sort_key)
  for i in 1..signals.size {
    if signals[i - 1].beacon == signals[i].beacon { return none }
  }

  Pattern(signals)
}

fn above(faintest: Dbm, reading: Reading) -> Signal {
  Signal { beacon: reading.beacon, level: reading.dbm - faintest }
}

// Different signals never tie, so they have only one sorted order.
fn sort_key(signal: Signal) -> Int { Int(signal.beacon) * 128 + signal.level }

// The pattern of just the `count` loudest beacons that pass `is_wanted`. A tie goes to the lower
// id.
pub fn Pattern.loudest(self, count: Size, is_wanted: fn(BeaconId) -> Bool) -> Pattern {
  claim result.signals.size == min(count, @signals.count(signal => is_wanted(signal.beacon)))
  claim every other: Pattern { result.shared_with(other) <= @shared_with(other) }

  var kept = @signals.filter(signal => is_wanted(signal.beacon))
  kept.sort_by_int(signal => -signal.level)
  spec loudest_first = kept
  kept.truncate(count)
  spec loudest = kept
  faintest = kept.last()?.level else return Pattern([])
  kept.sort_by_int(sort_key)
  prove every other: Pattern {
    kept.count(it => other.has(it.beacon)) <= @shared_with(other)
  } by {
    prove loudest.count(it => other.has(it.beacon))
      <= loudest_first.count(it => other.has(it.beacon))
  }

  Pattern(kept.map(signal => Signal { ..signal, level: signal.level - faintest }))
}

pub spec fn has_no_repeats(readings: [Reading]) -> Bool {
  every i in 0..readings.size {
    every j in 0..i { readings[j].beacon != readings[i].beacon }
  }
}

pub proof fn only_repeats_are_refused(readings: [Reading]) {
  claim (Pattern.of(readings) is not none) == has_no_repeats(readings)
}

pub proof fn beacons_are_kept(readings: [Reading]) {
  claim if Pattern.of(readings) is some(pattern) {
    is_permutation(pattern.signals.map(it => it.beacon), readings.map(it => it.beacon))
  }

  if readings.map(reading => reading.dbm).min() is some(faintest) {
    signals = readings.map(reading => above(faintest, reading))
    if Pattern.of(readings) is some(pattern) { prove is_permutation(pattern.signals, signals) }
  }
}

pub proof fn strengths_are_kept(readings: [Reading]) {
  claim if Pattern.of(readings) is some(pattern)
      and readings.map(it => it.dbm).min() is some(faintest) {
    every reading in readings {
      any signal in pattern.signals {
        signal.beacon == reading.beacon and signal.level == reading.dbm - faintest
      }
    }
  }
}

pub proof fn order_is_ignored(a: [Reading], b: [Reading]) {
  require is_permutation(a, b)

  claim Pattern.of(a) == Pattern.of(b)

  prove a.map(reading => reading.dbm).min() == b.map(reading => reading.dbm).min()
}

// Whether `faint` has the beacons of `loud`, each weaker by the same number of dB.
pub spec fn is_fainter_by(loss: Int, faint: [Reading], loud: [Reading]) -> Bool {
  faint.size == loud.size and every i in 0..loud.size {
    faint[i].beacon == loud[i].beacon and faint[i].dbm == loud[i].dbm - loss
  }
}

pub proof fn faintness_is_ignored(loss: Int, faint: [Reading], loud: [Reading]) {
  require is_fainter_by(loss, faint, loud)

  claim Pattern.of(faint) == Pattern.of(loud)
}
