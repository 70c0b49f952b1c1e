// A beacon that has been moved, or is far too loud or too faint, is discounted.
import ./example { at_15_m, at_35_m, example_file, example_survey, expect_near }
import ./helpers { Heard, answer, ask }
import ./pattern { BeaconId, Dbm }
import ./place { Along, CorridorId }
import ./survey { Survey }
import ./two_floors { at_10_m, steady, survey_with, two_floors, west }
import ./walks { shortest_walks }

test "a beacon that's far fainter than the survey heard it doesn't move the shopper" {
  expect_near(3500, answer(example_survey(), at_35_m + [(109, -105)]))
  expect_near(1500, answer(example_survey(), at_15_m + [(105, -105)]))
}

test "a fainter phone gets the same answer, with a beacon that's far too faint" {
  expect answer(example_survey(), [
    (103, -84),
    (104, -77),
    (105, -91),
    (107, -87),
    (108, -93),
    (109, -117),
  ]) == answer(example_survey(), at_35_m + [(109, -105)])
}

test "a beacon that the survey didn't hear there doesn't move the shopper, faint or loud" {
  found = answer(example_survey(), at_15_m + [(201, each(-100, -127, -45))])
  expect_near(1500, found)
  expect found is :located(position) and position.way_out.exit == 1
}

test "a beacon carried from where nothing else was heard doesn't outweigh five that agree" {
  var file = example_file()
  file.points[file.points.size - 1].heard = [(204, -58)]
  expect_near(1500, answer(Survey.of(file), at_15_m + [(204, each(-60, -45, -20))]))
}

test "a beacon that's far too faint doesn't make up the four that have to agree" {
  expect answer(example_survey(), at_15_m[..3] + [(201, -100)]) == :cant_tell(:no_match)
}

test "two beacons in seven are too many to discount, faint or loud" {
  dbm: Dbm = each(-127, -105, -30)
  expect answer(example_survey(), at_35_m + [(106, dbm), (109, dbm)]) == :cant_tell(:no_match)
}

// A phone that missed a point's fainter beacons is the easiest to mislead.
test "no beacon at any strength outweighs a point's five loudest" {
  file = example_file()
  survey = Survey.of(file)
  point = each(0..file.points.size)
  truth = survey.points[point].place
  loudest = file.points[point].heard.sorted_by(((beacon, dbm)) => (-dbm, beacon))[..5]
  beacons = Set.of(file.points.flat_map(entry => entry.heard.map(reading => reading.0)))
  for beacon in beacons {
    if loudest.any(reading => reading.0 == beacon) { continue }
    for dbm in -127..=-1 {
      found = answer(survey, loudest + [(beacon, dbm)])
      if found is :located(position) {
        expect position.place.corridor.floor == truth.corridor.floor
        expect shortest_walks(survey.walkways.passages, truth, [position.place])[0] is some(error)
          and error <= position.uncertainty
      } else {
        // It's only near the others' strengths that a beacon can make a case for another place.
        expect -100 < dbm < -30
      }
    }
  }
}

test "a beacon that has been carried here from another floor is discounted" {
  expect ask(two_floors(), west + [(6, -30)]) == ask(two_floors(), west)
}

test "a beacon that has been carried here doesn't make its old place a rival" {
  survey = survey_with([(1, 1000, steady)])
  heard: List<(BeaconId, Dbm)> = [(1, -65), (2, -79), (3, -78), (4, -82), (5, -86)]
  expect ask(survey, heard) == at_10_m
  expect ask(survey, heard + [(6, -45)]) == at_10_m
}

test "a point where only one or two agree is a rival as if a moved beacon hadn't been heard" {
  heard = steady + [(10, -45)]
  unlikely = survey_with([(1, 1000, steady), (2, 0, [(1, -70), (10, -45), (11, -60)])])
  expect ask(unlikely, steady) == at_10_m and ask(unlikely, heard) == at_10_m

  likely = survey_with([(1, 1000, steady), (2, 0, copy steady[..2]), (2, 1000, [(10, -50)])])
  expect ask(likely, steady) == "floor_unclear" and ask(likely, heard) == "floor_unclear"
}

test "a beacon that disagrees at the best point still speaks for one where three agree" {
  survey = survey_with([(1, 1000, steady), (2, 0, [(1, -70), (2, -74), (10, -45), (11, -60)])])
  expect ask(survey, steady) == at_10_m
  expect ask(survey, steady + [(10, -45)]) == "floor_unclear"
}

type HeardHere = List<Heard> where 4 <= it.size <= 19

// What a point near the moved beacon's old place heard, of it and of beacons that are still there.
data OldPoint { moved: Dbm, others: List<Dbm> }
type OldPlace = List<OldPoint> where 1 <= it.size <= 5

test "a moved beacon changes nothing, whatever the survey heard at its old place" (
  here: HeardHere,
  old_place: OldPlace,
) {
  moved: BeaconId = 99
  var points: List<(CorridorId, Along, List<(BeaconId, Dbm)>)> = [
    (1, 1000, List.filled_by(here.size, i => (u32(10 + i), Dbm(here[i].dbm)))),
  ]
  for index, point in old_place {
    others = List.filled_by(point.others.size, i => (u32(100 + i), point.others[i]))
    points.push((2, 1000 * index, others + [(moved, point.moved)]))
  }

  survey = survey_with(points)
  heard = List.filled_by(here.size, i => (u32(10 + i), Dbm(here[i].dbm + here[i].noise)))
  expect ask(survey, heard) == at_10_m
  for dbm in [-127, -110, -30, -1] { expect ask(survey, heard + [(moved, Dbm(dbm))]) == at_10_m }
}

test "a beacon that has been moved closer is discounted" {
  expect ask(two_floors(), west[..4] + [(5, -40)]) == ask(two_floors(), west)
}

test "a stray faint reading in the survey doesn't count against its point" {
  heard = west + [(6, -88), (7, -89)]
  expect ask(two_floors(), heard) == "floor -1, corridor 1, 1000±500, exit 7 in 1000"
  expect ask(survey_with([(1, 1000, west + [(9, -110)])]), heard) == ask(two_floors(), heard)
}
