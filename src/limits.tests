// The wrong answers that README.md owns up to under "Limits". If one changes, so must that page.
import ./example { example_survey, scan_at, with_poor_end }
import ./helpers { ask, location }
import ./phone

// The phone is really 10 m along.
test "a wrong strength that fits another place along with the rest can't be seen" {
  expect ask(example_survey(), [(104, -74), (105, -61), (107, -76), (106, -48)])
    == "floor -1, corridor 2, 1934±684, exit 2 in 4934"
}

// The shopper is 25 m along.
test "points that caught four faint beacons and missed the loud ones can still mislead" {
  expect ask(with_poor_end(2000, [101, 102, 103, 104]), scan_at(3, 2500))
    == "floor -1, corridor 3, 1485±265, exit 2 in 1515"
}

// The shopper has just gone down to floor -2.
test "scans from both ends of the stairs can give the floor just left" {
  reply = location(example_survey(), scan_at(1, 4000) + scan_at(4, 0))
  expect phone.describe(reply).starts_with("floor -1,")
}
