import ./helpers

fn average(heard: [(BeaconId, Dbm)]) -> List<(BeaconId, Dbm)> {
  averaged(helpers.readings_of(heard)).map(it => (it.beacon, it.dbm)).sorted()
}

test "each beacon has the mean of its readings, to the nearest dBm" {
  expect average([]) == []
  expect average([(9, -58), (2, -85), (9, -64)]) == [(2, -85), (9, -61)]
  expect average([(9, -57), (9, -63), (9, -63)]) == [(9, -61)]
  expect average([(9, -60), (9, -61), (9, -61)]) == [(9, -61)]
  expect average([(9, -60), (9, -60), (9, -61)]) == [(9, -60)]
}

test "the loudest and faintest strengths stay in range" {
  dbm: Dbm = each(-1, -127)
  expect average(List.filled(255, (u32(9), dbm))) == [(9, dbm)]
  halves: List<(BeaconId, Dbm)> = [(1, -1), (1, -2), (2, -126), (2, -127)]
  expect average(halves + [(3, -71)]) == [(1, -1), (2, -127), (3, -71)]
  expect average(halves + [(3, -70)]) == [(1, -2), (2, -126), (3, -70)]
}

// -60.5 and -61.5.
const two_halves: List<(BeaconId, Dbm)> = [(1, -60), (1, -61), (2, -61), (2, -62)]

test "a half goes to an even number of dB from the loudest beacon that isn't halfway" {
  expect average(two_halves + [(3, -74), (4, -83)]) == [(1, -60), (2, -62), (3, -74), (4, -83)]
  expect average(two_halves + [(3, -75), (4, -84)]) == [(1, -61), (2, -61), (3, -75), (4, -84)]
}

test "if every mean is halfway, the loudest goes up and the others are counted from it" {
  expect average(two_halves) == [(1, -60), (2, -62)]
  expect average(two_halves + [(3, -59), (3, -60)]) == [(1, -61), (2, -61), (3, -59)]
}

// Beacons are few and strengths are close, so that there are many repeats and halves.
type Few = Int where 0 <= it < 5
type Close = Int where -64 <= it <= -59

// A simpler rule than the program's: a half always goes to the even dBm. The two agree whenever the
// phone's origin is even, which it is for one of any two phones that are 1 dB apart.
fn to_even(heard: [(BeaconId, Dbm)]) -> List<(BeaconId, Int)> {
  Set.of(heard.map(it => it.0)).keys().sorted().map(beacon => {
    own = heard.filter(it => it.0 == beacon)
    (beacon, own.sum(it => it.1).mul_div(1, own.size, :half_even) else panic("it was heard"))
  })
}

test "halves go to the even dBm, for a phone or for one that's 1 dB fainter, and the two agree" (
  scans: List<(Few, Close)>,
) {
  loud = scans.map(((beacon, dbm)) => (u32(beacon), Dbm(dbm)))
  faint = loud.map(((beacon, dbm)) => (beacon, Dbm(dbm - 1)))
  expect average(faint) == average(loud).map(((beacon, dbm)) => (beacon, Dbm(dbm - 1)))
  expect [loud, faint].any(heard => average(heard).map(it => (it.0, Int(it.1))) == to_even(heard))
}
