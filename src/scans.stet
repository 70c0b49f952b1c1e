// Makes one reading of each beacon out of several scans.
part proofs/scans

import ./pattern { BeaconId, Dbm, Reading, has_no_repeats, is_fainter_by }

// `dbm` is the nearest to the mean of a beacon's readings, or the louder if it's halfway.
data Mean { beacon: BeaconId, dbm: Dbm, is_halfway: Bool }

// Returns each beacon once, at its mean strength to the nearest dBm.
//
// A mean that's halfway goes to an even number of dB from the phone's origin, so that it goes up as
// often as down. Counting from 0 dBm would send it the other way on a phone that's 1 dB fainter.
pub fn averaged(readings: [Reading]) -> List<Reading> {
  means = means_of(readings)
  origin = origin_of(means) else return []
  means.map(mean => rounded(mean, origin))
}

// They're in order of their beacons' ids, so the order of the readings leaves no trace.
fn means_of(readings: [Reading]) -> List<Mean> {
  claim are_means_of(readings, result)

  groups = readings.group_by(it => it.beacon)
  var means = groups.map((beacon, own) => mean_of(beacon, own))
  prove every reading in readings {
    any mean in means { mean.beacon == reading.beacon }
  } by {
    prove groups.has(reading.beacon)
    prove groups.keys().has(reading.beacon)
    prove means.map(it => it.beacon) == groups.keys()
  }

  prove every mean in means { is_mean_of(readings_of(mean.beacon, readings), mean) }
  prove means.all_distinct(it => it.beacon)
  means.sort_by_int(it => Int(it.beacon))
  prove means.all_distinct(it => it.beacon)
  means
}

fn mean_of(beacon: BeaconId, own: [Reading]) -> Mean {
  claim result.beacon == beacon and is_mean_of(own, result)

  // That's the mean plus half a dB, as a fraction.
  (numerator, denominator) = (2 * own.sum(it => it.dbm) + own.size, 2 * own.size)
  Mean {
    beacon,
    dbm: numerator.floor_div(denominator),
    is_halfway: numerator.floor_mod(denominator) == 0,
  }
}

// The strength of the loudest beacon. One that's halfway is the last resort, as it always goes up.
fn origin_of(means: [Mean]) -> Dbm? {
  means.filter(it => not it.is_halfway).map(it => it.dbm).max() else means.map(it => it.dbm).max()
}

fn rounded(mean: Mean, origin: Dbm) -> Reading {
  goes_down = mean.is_halfway and (mean.dbm - origin) % 2 != 0
  Reading { beacon: mean.beacon, dbm: if goes_down { mean.dbm - 1 } else { mean.dbm } }
}

pub spec fn lists(readings: [Reading], beacon: BeaconId) -> Bool {
  any reading in readings { reading.beacon == beacon }
}

spec fn readings_of(beacon: BeaconId, readings: [Reading]) -> [Reading] {
  readings.filter(it => it.beacon == beacon)
}

// Whether the beacon is listed, and `dbm` is within half a dB of the mean of its readings.
pub spec fn is_near_the_mean(dbm: Int, beacon: BeaconId, readings: [Reading]) -> Bool {
  own = readings_of(beacon, readings)
  own.size > 0 and 2 * (dbm * own.size - own.sum(it => it.dbm)).abs() <= own.size
}

pub proof fn each_beacon_has_one_mean(readings: [Reading]) {
  claim has_no_repeats(averaged(readings))
  claim every reading in readings { lists(averaged(readings), reading.beacon) }
  claim every mean in averaged(readings) { is_near_the_mean(mean.dbm, mean.beacon, readings) }
}

pub proof fn other_beacons_are_ignored(
  readings: [Reading],
  is_kept: fn(BeaconId) -> Bool,
  mean: Reading,
) {
  require is_near_the_mean(mean.dbm, mean.beacon, readings.filter(it => is_kept(it.beacon)))

  claim is_near_the_mean(mean.dbm, mean.beacon, readings)

  prove is_kept(mean.beacon)
}

pub proof fn order_is_ignored(a: [Reading], b: [Reading]) {
  require is_permutation(a, b)

  claim averaged(a) == averaged(b)

  means_ignore_order(a, b, means_of(a), means_of(b))
}

pub proof fn faintness_is_kept(loss: Int, faint: [Reading], loud: [Reading]) {
  require is_fainter_by(loss, faint, loud)

  claim is_fainter_by(loss, averaged(faint), averaged(loud))

  means_are_fainter(loss, faint, loud, means_of(faint), means_of(loud))
  origin_is_fainter(loss, means_of(faint), means_of(loud))
}
