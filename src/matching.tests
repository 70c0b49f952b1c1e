import ./pattern { BeaconId, Dbm, Reading }

const surveyed: List<(BeaconId, Dbm)> = [(1, -50), (2, -60), (3, -70), (4, -80), (5, -90)]

fn pattern_of(heard: [(BeaconId, Dbm)]) -> Pattern {
  Pattern.of(heard.map(((beacon, dbm)) => Reading { beacon, dbm })) else panic("a repeated beacon")
}

fn fit_of(heard: [(BeaconId, Dbm)]) -> Fit? { fit(pattern_of(heard), pattern_of(surveyed)) }

test "a faint phone fits perfectly, though it misses the faintest beacon" {
  expect fit_of([(1, -65), (2, -75), (3, -85), (4, -95)])
    == Fit { cost: 0.0, agreeing: 4, disagreeing: 0 }
}

test "a beacon that disagrees costs the same however far out it is" {
  expect fit_of([(1, -50), (2, -60), (3, each(-1, -40, -56, -84, -127)), (4, -80), (5, -90)])
    == Fit { cost: cost(tolerance, tolerance), agreeing: 4, disagreeing: 1 }
}

test "a beacon that wasn't heard in the survey disagrees only if it's loud" {
  expect fit_of(surveyed + [(0, -92)]) == Fit { cost: 0.5, agreeing: 5, disagreeing: 0 }
  expect fit_of(surveyed + [(6, -55)])
    == Fit { cost: cost(tolerance, tolerance), agreeing: 5, disagreeing: 1 }
}

test "a loud beacon's silence costs something, but isn't a disagreement" {
  expect fit_of(surveyed[1..]) == Fit { cost: 2.0, agreeing: 4, disagreeing: 0 }
}

test "noise is shared out among the beacons" {
  expect fit_of([(1, -45), (2, -65), (3, -70), (4, -80), (5, -90)])
    == Fit { cost: 1.0, agreeing: 5, disagreeing: 0 }
}

test "patterns with nothing in common don't fit at all" {
  expect fit_of([(6, -50)]) is none and fit_of([]) is none
}
