// Makes one reading of each beacon out of several scans.
import ./pattern { BeaconId, Dbm, Reading }

// `dbm` is the nearest to the mean of a beacon's readings, or the louder if it's halfway.
data Mean { beacon: BeaconId, dbm: Dbm, is_halfway: Bool }

// Returns each beacon once, at its mean strength to the nearest dBm.
//
// A mean that's halfway goes to an even number of dB from the phone's origin, so that it goes up as
// often as down. Counting from 0 dBm would send it the other way on a phone that's 1 dB fainter.
pub fn averaged(readings: [Reading]) -> List<Reading> {
  means = readings.group_by(it => it.beacon).map((beacon, own) => mean_of(beacon, own))
  origin = origin_of(means) else return []
  means.map(mean => rounded(mean, origin))
}

fn mean_of(beacon: BeaconId, own: [Reading]) -> Mean {
  // That's the mean plus half a dB, as a fraction.
  (numerator, denominator) = (2 * own.sum(it => it.dbm) + own.size, 2 * own.size)
  Mean {
    beacon,
    dbm: numerator.floor_div(denominator),
    is_halfway: numerator.floor_mod(denominator) == 0,
  }
}

// The strength of the loudest beacon. One that's halfway is the last resort, as it always goes up.
fn origin_of(means: [Mean]) -> Dbm? {
  means.filter(it => not it.is_halfway).map(it => it.dbm).max() else means.map(it => it.dbm).max()
}

fn rounded(mean: Mean, origin: Dbm) -> Reading {
  goes_down = mean.is_halfway and (mean.dbm - origin) % 2 != 0
  Reading { beacon: mean.beacon, dbm: if goes_down { mean.dbm - 1 } else { mean.dbm } }
}
