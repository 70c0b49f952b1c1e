// A beacon that has been moved, or is far too loud or too faint, is discounted.
import ./example { at_15_m, at_35_m, example_file, example_survey, expect_near }
import ./helpers { answer }
import ./pattern { Dbm }
import ./survey { Survey }

test "a beacon that's far fainter than the survey heard it doesn't move the shopper" {
  expect_near(3500, answer(example_survey(), at_35_m + [(109, -105)]))
  expect_near(1500, answer(example_survey(), at_15_m + [(105, -105)]))
}

test "a fainter phone gets the same answer, with a beacon that's far too faint" {
  expect answer(example_survey(), [
    (103, -84),
    (104, -77),
    (105, -91),
    (107, -87),
    (108, -93),
    (109, -117),
  ]) == answer(example_survey(), at_35_m + [(109, -105)])
}

test "a beacon that the survey didn't hear there doesn't move the shopper, faint or loud" {
  found = answer(example_survey(), at_15_m + [(201, each(-100, -127, -45))])
  expect_near(1500, found)
  expect found is :located(position) and position.way_out.exit == 1
}

test "a beacon carried from where nothing else was heard doesn't outweigh five that agree" {
  var file = example_file()
  file.points[file.points.size - 1].heard = [(204, -58)]
  expect_near(1500, answer(Survey.of(file), at_15_m + [(204, each(-60, -45, -20))]))
}

test "a beacon that's far too faint doesn't make up the four that have to agree" {
  expect answer(example_survey(), at_15_m[..3] + [(201, -100)]) == :cant_tell(:no_match)
}

test "two beacons in seven are too many to discount, faint or loud" {
  dbm: Dbm = each(-127, -105, -30)
  expect answer(example_survey(), at_35_m + [(106, dbm), (109, dbm)]) == :cant_tell(:no_match)
}

// A phone that missed a point's fainter beacons is the easiest to mislead.
test "no beacon at any strength outweighs a point's five loudest" {
  file = example_file()
  survey = Survey.of(file)
  point = each(0..file.points.size)
  truth = survey.points[point].place
  loudest = file.points[point].heard.sorted_by(((beacon, dbm)) => (-dbm, beacon))[..5]
  beacons = Set.of(file.points.flat_map(entry => entry.heard.map(reading => reading.0)))
  for beacon in beacons {
    if loudest.any(reading => reading.0 == beacon) { continue }
    for dbm in -127..=-1 {
      found = answer(survey, loudest + [(beacon, dbm)])
      if found is :located(position) {
        expect position.place.corridor.floor == truth.corridor.floor
        expect survey.walkways.walks(truth, [position.place])[0] is some(error)
          and error <= position.uncertainty
      } else {
        // It's only near the others' strengths that a beacon can make a case for another place.
        expect -100 < dbm < -30
      }
    }
  }
}
