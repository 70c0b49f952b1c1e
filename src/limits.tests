// The wrong answers that README.md owns up to under "Limits". If one changes, so must that page.
import ./example {
  answer_at_15_m, at_15_m, example_file, example_survey, lift_survey, scan_at, with_poor_end,
}
import ./helpers { ask, location }
import ./pattern { BeaconId, Dbm }
import ./phone
import ./survey { Survey }

// The phone is really 10 m along.
test "a wrong strength that fits another place along with the rest can't be seen" {
  expect ask(example_survey(), [(104, -74), (105, -61), (107, -76), (106, -48)])
    == "floor -1, corridor 2, 1934±684, exit 2 in 4934"
}

// The shopper is 25 m along.
test "points that caught four faint beacons and missed the loud ones can still mislead" {
  expect ask(with_poor_end(2000, [101, 102, 103, 104]), scan_at(3, 2500))
    == "floor -1, corridor 3, 1485±265, exit 2 in 1515"
}

// The shopper has just gone down to floor -2.
test "scans from both ends of the stairs can give the floor just left" {
  reply = location(example_survey(), scan_at(1, 4000) + scan_at(4, 0))
  expect phone.describe(reply).starts_with("floor -1,")
}

test "strays add up across scans, so two that are each located get no position together" {
  survey = example_survey()
  (first, second) = (at_15_m + [(201, -105)], at_15_m + [(202, -105)])
  expect phone.describe(location(survey, each(first, second))) == answer_at_15_m
  expect location(survey, first + second) == phone.refusal(3)
}

// The shopper is on the down escalator, and exit 1 is at its top.
test "a shopper on stairs is placed on a corridor near one end of them" {
  heard: List<(BeaconId, Dbm)> = [
    (101, -73),
    (102, -78),
    (103, -88),
    (202, -89),
    (203, -86),
    (204, -80),
  ]
  expect ask(lift_survey(), heard) == "floor -1, corridor 1, 528±722, exit 1 in 528"
}

// The shopper is 10 m along.
test "two beacons that have been swapped can mislead" {
  heard = scan_at(3, 1000).map(((beacon, dbm)) => {
    (if beacon == 107 { u32(109) } else if beacon == 109 { 107 } else { beacon }, dbm)
  })

  expect ask(example_survey(), heard) == "floor -1, corridor 3, 2916±666, exit 2 in 84"
}

// The shopper is at exit 2.
test "a corridor that was measured from the wrong end is accepted, with nothing to warn of" {
  var file = example_file()
  for edit point in file.points {
    if point.corridor == 3 { point.along_cm = 3000 - point.along_cm }
  }

  survey = Survey.of(file)
  expect survey.unsurveyed == []
  expect ask(survey, scan_at(3, 3000)) == "floor -1, corridor 3, 35±715, exit 2 in 2965"
}
