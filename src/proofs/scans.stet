// Lemmas for the claims that a phone's order and faintness don't change its means.
part of scans

spec fn is_mean_of(own: [Reading], mean: Mean) -> Bool {
  twice_the_error = 2 * (mean.dbm * own.size - own.sum(it => it.dbm))
  -own.size < twice_the_error <= own.size and mean.is_halfway == (twice_the_error == own.size)
}

spec fn are_means_of(readings: [Reading], means: [Mean]) -> Bool {
  means.strictly_sorted((a, b) => a.beacon < b.beacon)
    and readings.all(reading => means.any(it => it.beacon == reading.beacon))
    and means.all(mean => is_mean_of(readings_of(mean.beacon, readings), mean))
}

spec fn are_fainter_by(loss: Int, faint: [Mean], loud: [Mean]) -> Bool {
  faint.size == loud.size and every i in 0..loud.size {
    faint[i].beacon == loud[i].beacon
      and faint[i].dbm == loud[i].dbm - loss
      and faint[i].is_halfway == loud[i].is_halfway
  }
}

proof fn same_beacons(a: [Reading], b: [Reading], of_a: [Mean], of_b: [Mean]) {
  require are_means_of(a, of_a), are_means_of(b, of_b)
  require a.all(it => lists(b, it.beacon)), b.all(it => lists(a, it.beacon))

  claim of_a.size == of_b.size and every i in 0..of_a.size { of_a[i].beacon == of_b[i].beacon }

  prove every mean in of_a { lists(a, mean.beacon) }
  prove every mean in of_b { lists(b, mean.beacon) }

  same_members_sorted(of_a.map(it => it.beacon), of_b.map(it => it.beacon), (x, y) => x < y)
}

proof fn means_ignore_order(a: [Reading], b: [Reading], of_a: [Mean], of_b: [Mean]) {
  require is_permutation(a, b), are_means_of(a, of_a), are_means_of(b, of_b)

  claim of_a == of_b

  same_beacons(a, b, of_a, of_b)
  prove every i in 0..of_a.size { of_a[i] == of_b[i] } by {
    spec beacon = of_a[i].beacon
    permutation_size(readings_of(beacon, a), readings_of(beacon, b))
  }
}

proof fn total_is_fainter(loss: Int, faint: [Reading], loud: [Reading], beacon: BeaconId) {
  require is_fainter_by(loss, faint, loud)

  spec own_faint = readings_of(beacon, faint)
  spec own_loud = readings_of(beacon, loud)
  claim own_faint.size == own_loud.size
  claim own_faint.sum(it => it.dbm) == own_loud.sum(it => it.dbm) - loss * own_loud.size

  if loud.size > 0 {
    total_is_fainter(loss, faint[..loud.size - 1], loud[..loud.size - 1], beacon)
  }
}

proof fn means_are_fainter(
  loss: Int,
  faint: [Reading],
  loud: [Reading],
  of_faint: [Mean],
  of_loud: [Mean],
) {
  require is_fainter_by(loss, faint, loud)
  require are_means_of(faint, of_faint), are_means_of(loud, of_loud)

  claim are_fainter_by(loss, of_faint, of_loud)

  same_beacons(faint, loud, of_faint, of_loud)
  prove every i in 0..of_loud.size {
    of_faint[i].dbm == of_loud[i].dbm - loss and of_faint[i].is_halfway == of_loud[i].is_halfway
  } by {
    spec beacon = of_loud[i].beacon
    total_is_fainter(loss, faint, loud, beacon)
  }
}

proof fn origin_is_fainter(loss: Int, faint: [Mean], loud: [Mean]) {
  require are_fainter_by(loss, faint, loud)

  claim if origin_of(loud) is some(origin) {
    origin_of(faint) is some(fainter) and fainter == origin - loss
  } else {
    origin_of(faint) is none
  }
}
