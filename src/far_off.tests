// When a survey point that heard little is too far off to be a rival.
import ./example {
  answer_at_15_m, at_15_m, at_35_m, expect_near, with_poor_point, with_poor_point_below_up_stairs,
}
import ./helpers { answer, ask }
import ./pattern { BeaconId, Dbm }
import ./survey { Survey }
import ./walkways { ExitEntry }

fn with_last_point(heard: [(BeaconId, Dbm)]) -> Survey {
  Survey.of(with_poor_point(4, 3000, heard))
}

test "a far-off point that heard one of the beacons doesn't cost a shopper their position" {
  survey = with_last_point([(102, -95)])
  fainter: List<(BeaconId, Dbm)> = [(107, -96), (104, -95), (103, -86), (102, -73), (101, -90)]
  expect ask(survey, each(at_15_m, fainter, at_15_m + [(201, -45)])) == answer_at_15_m
}

test "nor does one that heard two of them" {
  survey = with_last_point([(102, -81), (103, -94)])
  expect ask(survey, at_15_m + [(108, -85)]) == "floor -1, corridor 1, 1473±723, exit 1 in 1473"
}

test "a far-off point is still a rival if there are only three beacons that it didn't hear" {
  expect answer(with_last_point([(102, -95)]), at_15_m[..4]) == :cant_tell(:floor_unclear)
  expect answer(with_last_point([(102, -81), (103, -94)]), at_15_m) == :cant_tell(:floor_unclear)
}

test "a far-off point is still a rival if it heard three of the beacons" {
  survey = with_last_point([(101, -98), (102, -81), (103, -94)])
  expect answer(survey, at_15_m + [(108, -85), (105, -87)]) == :cant_tell(:floor_unclear)
}

test "a point that heard one beacon is a rival at a walk of 25 m, and not at 1 cm more" {
  var file = with_poor_point(2, 0, [(102, -95)])
  expect answer(Survey.of(file), at_15_m) == :cant_tell(:place_unclear)

  for edit point in file.points {
    if point.corridor == 2 and point.along_cm == 0 { point.along_cm = 1 }
  }

  expect ask(Survey.of(file), at_15_m) == answer_at_15_m
}

test "a point that heard one beacon is still a rival if it's near by the stairs" {
  survey = Survey.of(with_poor_point(4, 0, [(104, -77)]))
  expect answer(survey, at_35_m) == :cant_tell(:floor_unclear)
}

test "it's still near by the stairs if nobody can walk down them" {
  expect answer(with_poor_point_below_up_stairs(), at_35_m) == :cant_tell(:floor_unclear)
}

test "a point that heard one beacon is no rival if there's no walk to it" {
  var file = with_poor_point(4, 0, [(104, -77)])
  file.walkways.stairs = []
  file.walkways.exits.push(ExitEntry { id: 3, at: "gates" })
  expect_near(3500, answer(Survey.of(file), at_35_m))
}
