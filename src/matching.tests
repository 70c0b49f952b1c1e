import ./helpers { Heard, Usual, pattern_of }
import ./pattern { BeaconId, Dbm }

const surveyed: List<(BeaconId, Dbm)> = [(1, -50), (2, -60), (3, -70), (4, -80), (5, -90)]

fn fit_of(heard: [(BeaconId, Dbm)]) -> Fit? { fit(pattern_of(heard), pattern_of(surveyed)) }

test "a faint phone fits perfectly, though it misses the faintest beacon" {
  expect fit_of([(1, -65), (2, -75), (3, -85), (4, -95)])
    == Fit { cost: 0.0, agreeing: 4, disagreeing: [] }
}

test "a beacon that disagrees costs the same however far out it is" {
  expect fit_of([(1, -50), (2, -60), (3, each(-1, -40, -56, -84, -127)), (4, -80), (5, -90)])
    == Fit { cost: cost(tolerance, tolerance), agreeing: 4, disagreeing: [3] }
}

test "a beacon that wasn't heard in the survey disagrees only if it's loud or far too faint" {
  expect fit_of(surveyed + [(0, -92)]) == Fit { cost: 0.5, agreeing: 5, disagreeing: [] }
  expect fit_of(surveyed + [(6, each(-55, -104))])
    == Fit { cost: cost(tolerance, tolerance), agreeing: 5, disagreeing: [6] }
}

test "a beacon disagrees only once it's over 13 dB out" {
  expect fit_of(surveyed[..2] + [(3, each(-57, -83))] + surveyed[3..])?.agreeing == 5

  // The point's -90 may be a stray, so a beacon that it lacks could be anything from there to -80.
  expect fit_of(surveyed + [(6, each(-67, -103))])?.disagreeing == []
  expect fit_of(surveyed + [(6, each(-66, -104))])?.disagreeing == [6]
}

test "the surveyor's hearing ran out above all the strays that trail by more than noise" {
  rest: List<(BeaconId, Dbm)> = surveyed + [(6, -55)]
  expect surveyor_limit(pattern_of(rest + [(7, -92), (8, -97)])) == 0
  expect surveyor_limit(pattern_of(rest + [(7, -92), (8, -98)])) == 6
  expect surveyor_limit(pattern_of(rest + [(7, -100), (8, -110)])) == 20
}

test "a phone that hears more keenly than the surveyor doesn't disagree" {
  beyond: List<(BeaconId, Dbm)> = [(6, -96), (7, -102), (8, -104), (9, -105), (10, -106)]
  expect fit_of(surveyed + beyond) == Fit { cost: 2.5, agreeing: 5, disagreeing: [] }
}

test "faint beacons that the survey bears out agree, however far they trail the rest" {
  point: List<(BeaconId, Dbm)> = [(1, -50), (2, -55), (3, -60), (4, -65), (5, -90)]
  expect fit(pattern_of(point + [(6, -91), (7, -92)]), pattern_of(point))
    == Fit { cost: 1.0, agreeing: 5, disagreeing: [] }
}

test "a loud beacon's silence costs something, but isn't a disagreement" {
  expect fit_of(surveyed[1..]) == Fit { cost: 2.0, agreeing: 4, disagreeing: [] }
}

test "noise is shared out among the beacons" {
  expect fit_of([(1, -45), (2, -65), (3, -70), (4, -80), (5, -90)])
    == Fit { cost: 1.0, agreeing: 5, disagreeing: [] }
}

test "patterns with nothing in common don't fit at all" {
  expect fit_of([(6, -50)]) is none and fit_of([]) is none
}

type FarTooFaint = Int where -127 <= it <= -107
type HeardAtPoint = List<Heard> where 4 <= it.size <= 19

// The phone hears some of a point's beacons and misses others. Beacon 0 is the odd one, which the
// survey may or may not have heard there.
test "a beacon that's far too faint costs what one that's far too loud does" (
  both: HeardAtPoint,
  missed: List<Usual>,
  odd_in_survey: Usual?,
  faint: FarTooFaint,
) {
  var at_point = List<(BeaconId, Dbm)>(), heard = List<(BeaconId, Dbm)>()
  if odd_in_survey is some(dbm) { at_point.push((0, dbm)) }
  for index, dbm in missed { at_point.push((u32(100 + index), dbm)) }
  for index, each in both {
    at_point.push((u32(1 + index), each.dbm))
    heard.push((u32(1 + index), each.dbm + each.noise))
  }

  point = pattern_of(at_point)
  with_faint = fit(pattern_of(heard + [(0, faint)]), point) else panic("they share beacons")
  with_loud = fit(pattern_of(heard + [(0, -1)]), point) else panic("they share beacons")

  // If the fit is already too poor to use, one more beacon that disagrees needn't be discounted.
  if with_loud.agreeing >= 3 * with_loud.disagreeing.size {
    expect (with_faint.cost - with_loud.cost).abs() < 1e-9
  }
}
