// What a phone hears in one place, in a form that doesn't depend on which phone it was or on the
// order in which it listed the beacons.

pub type BeaconId = u32

// A strength in dBm. Phones report 0 or 127 for a strength that they couldn't measure.
pub type Dbm = Int where -127 <= it <= -1

pub data Reading { beacon: BeaconId, dbm: Dbm }

// How many dB louder a beacon is than the faintest one in its pattern.
pub type Level = Int where 0 <= it <= 126

pub data Signal { beacon: BeaconId, level: Level }

// The signals are in order of their beacons' ids, and no beacon appears twice.
pub type Pattern { pub readonly signals: List<Signal> }

// Returns none if a beacon is listed twice.
pub fn Pattern.of(readings: [Reading]) -> Pattern? {
  faintest = readings.map(reading => reading.dbm).min() else return Pattern { signals: [] }
  var signals = readings.map(reading => above(faintest, reading))
  signals.sort_by_int(sort_key)
  for i in 1..signals.size {
    if signals[i - 1].beacon == signals[i].beacon { return none }
  }

  Pattern { signals }
}

fn above(faintest: Dbm, reading: Reading) -> Signal {
  Signal { beacon: reading.beacon, level: reading.dbm - faintest }
}

// Different signals never tie, so they have only one sorted order.
fn sort_key(signal: Signal) -> Int { Int(signal.beacon) * 128 + signal.level }

// The pattern of just the `count` loudest beacons that pass `is_wanted`. A tie goes to the lower
// id.
pub fn Pattern.loudest(self, count: Size, is_wanted: fn(BeaconId) -> Bool) -> Pattern {
  var kept = @signals.filter(signal => is_wanted(signal.beacon))
  kept.sort_by_int(signal => -signal.level)
  kept.truncate(count)
  faintest = kept.last()?.level else return Pattern { signals: [] }
  kept.sort_by_int(sort_key)
  Pattern { signals: kept.map(signal => Signal { ..signal, level: signal.level - faintest }) }
}

pub proof fn order_is_ignored(a: [Reading], b: [Reading]) {
  require is_permutation(a, b)

  claim Pattern.of(a) == Pattern.of(b)
}

// Whether `faint` has the beacons of `loud`, each weaker by the same number of dB.
pub spec fn is_fainter_by(loss: Int, faint: [Reading], loud: [Reading]) -> Bool {
  faint.size == loud.size and every i in 0..loud.size {
    faint[i].beacon == loud[i].beacon and faint[i].dbm == loud[i].dbm - loss
  }
}

pub proof fn faintness_is_ignored(loss: Int, faint: [Reading], loud: [Reading]) {
  require is_fainter_by(loss, faint, loud)

  claim Pattern.of(faint) == Pattern.of(loud)
}
