// Requests with odd beacons, on the example survey.
import json
import ./helpers { answer, ask }
import ./locate { Answer }
import ./pattern { BeaconId, Dbm }
import ./survey { Survey, SurveyFile }
import ./walkways { Along, CorridorId, ExitEntry, StairsEntry }

const example: [u8] = embed "../example/survey.json"

fn example_file() -> SurveyFile { json.decode<SurveyFile>(example) }

fn example_survey() -> Survey { Survey.of(example_file()) }

// Within 3 m of a place on corridor 1, and with an uncertainty that covers it.
fn expect_near(along: Along, found: Answer) {
  expect found is :located(position)
    and position.place.corridor.floor == -1
    and position.place.corridor.id == 1
    and (position.place.along - along).abs() <= min(300, position.uncertainty)
}

const at_15_m: List<(BeaconId, Dbm)> = [(101, -78), (102, -61), (103, -74), (104, -83), (107, -84)]
const at_35_m: List<(BeaconId, Dbm)> = [(103, -72), (104, -65), (105, -79), (107, -75), (108, -81)]

test "a beacon that's far fainter than the survey heard it doesn't move the shopper" {
  expect_near(3500, answer(example_survey(), at_35_m + [(109, -105)]))
  expect_near(1500, answer(example_survey(), at_15_m + [(105, -105)]))
}

test "a fainter phone gets the same answer, with a beacon that's far too faint" {
  expect answer(example_survey(), [
    (103, -84),
    (104, -77),
    (105, -91),
    (107, -87),
    (108, -93),
    (109, -117),
  ]) == answer(example_survey(), at_35_m + [(109, -105)])
}

test "a beacon that the survey didn't hear there doesn't move the shopper, faint or loud" {
  found = answer(example_survey(), at_15_m + [(201, each(-100, -127, -45))])
  expect_near(1500, found)
  expect found is :located(position) and position.way_out.exit == 1
}

test "a beacon carried from where nothing else was heard doesn't outweigh five that agree" {
  var file = example_file()
  file.points[file.points.size - 1].heard = [(204, -58)]
  expect_near(1500, answer(Survey.of(file), at_15_m + [(204, each(-60, -45, -20))]))
}

test "a beacon that's far too faint doesn't make up the four that have to agree" {
  expect answer(example_survey(), at_15_m[..3] + [(201, -100)]) == :cant_tell(:no_match)
}

// README.md gives this as the limit of rule 5. The phone is really 10 m along.
test "a wrong strength that fits another place along with the rest can't be seen" {
  expect ask(example_survey(), [(104, -74), (105, -61), (107, -76), (106, -48)])
    == "floor -1, corridor 2, 1934±684, exit 2 in 4934"
}

test "two beacons in seven are too many to discount, faint or loud" {
  dbm: Dbm = each(-127, -105, -30)
  expect answer(example_survey(), at_35_m + [(106, dbm), (109, dbm)]) == :cant_tell(:no_match)
}

test "a shopper where the surveyor heard nothing gets an uncertainty that covers them" {
  var file = example_file()
  heard = file.points.first_where(point => point.corridor == 3 and point.along_cm == 1500)?.heard
    else panic("the example has that point")
  for edit point in file.points {
    if point.corridor == 3 and point.along_cm >= 1500 { point.heard = [] }
  }

  expect answer(Survey.of(file), heard) is :located(position)
    and position.place.corridor.id == 3
    and (position.place.along - 1500).abs() <= position.uncertainty
}

test "points that heard nothing give the answers that leaving them out does" (picks: List<u8>) {
  whole = example_file()
  var blanked = copy whole
  for pick in picks {
    blanked.points[1 + Int(pick) % (whole.points.size - 1)].heard = []
  }

  with_blanks = Survey.of(blanked)
  without = Survey.of(SurveyFile { ..blanked, points: blanked.points.filter(it => it.heard != []) })
  for point in whole.points {
    expect answer(with_blanks, point.heard) == answer(without, point.heard)
  }
}

// A phone that missed a point's fainter beacons is the easiest to mislead.
test "no beacon at any strength outweighs a point's five loudest" {
  file = example_file()
  survey = Survey.of(file)
  point = each(0..file.points.size)
  truth = survey.points[point].place
  loudest = file.points[point].heard.sorted_by(((beacon, dbm)) => (-dbm, beacon))[..5]
  beacons = Set.of(file.points.flat_map(entry => entry.heard.map(reading => reading.0)))
  for beacon in beacons {
    if loudest.any(reading => reading.0 == beacon) { continue }
    for dbm in -127..=-1 {
      found = answer(survey, loudest + [(beacon, dbm)])
      if found is :located(position) {
        expect position.place.corridor.floor == truth.corridor.floor
        expect survey.walkways.walks(truth, [position.place])[0] is some(error)
          and error <= position.uncertainty
      } else {
        // It's only near the others' strengths that a beacon can make a case for another place.
        expect -100 < dbm < -30
      }
    }
  }
}

// The example survey, but one of its points heard only these beacons.
fn with_poor_point(corridor: CorridorId, along: Along, heard: [(BeaconId, Dbm)]) -> SurveyFile {
  var file = example_file()
  edit point = file.points.first_where(it => it.corridor == corridor and it.along_cm == along)
    else panic("the example has that point")
  point.heard = copy heard
  file
}

fn with_last_point(heard: [(BeaconId, Dbm)]) -> Survey {
  Survey.of(with_poor_point(4, 3000, heard))
}

const usual_answer = "floor -1, corridor 1, 1464±714, exit 1 in 1464"

test "a far-off point that heard one of the beacons doesn't cost a shopper their position" {
  survey = with_last_point([(102, -95)])
  fainter: List<(BeaconId, Dbm)> = [(107, -96), (104, -95), (103, -86), (102, -73), (101, -90)]
  expect ask(survey, each(at_15_m, fainter, at_15_m + [(201, -45)])) == usual_answer
}

test "nor does one that heard two of them" {
  survey = with_last_point([(102, -81), (103, -94)])
  expect ask(survey, at_15_m + [(108, -85)]) == "floor -1, corridor 1, 1473±723, exit 1 in 1473"
}

test "a far-off point is still a rival if there are only three beacons that it didn't hear" {
  expect answer(with_last_point([(102, -95)]), at_15_m[..4]) == :cant_tell(:floor_unclear)
  expect answer(with_last_point([(102, -81), (103, -94)]), at_15_m) == :cant_tell(:floor_unclear)
}

test "a far-off point is still a rival if it heard three of the beacons" {
  survey = with_last_point([(101, -98), (102, -81), (103, -94)])
  expect answer(survey, at_15_m + [(108, -85), (105, -87)]) == :cant_tell(:floor_unclear)
}

test "a point that heard one beacon is a rival at a walk of 25 m, and not at 1 cm more" {
  var file = with_poor_point(2, 0, [(102, -95)])
  expect answer(Survey.of(file), at_15_m) == :cant_tell(:place_unclear)

  for edit point in file.points {
    if point.corridor == 2 and point.along_cm == 0 { point.along_cm = 1 }
  }

  expect ask(Survey.of(file), at_15_m) == usual_answer
}

test "a point that heard one beacon is still a rival if it's near by the stairs" {
  survey = Survey.of(with_poor_point(4, 0, [(104, -77)]))
  expect answer(survey, at_35_m) == :cant_tell(:floor_unclear)
}

test "it's still near by the stairs if nobody can walk down them" {
  var file = with_poor_point(4, 0, [(104, -77)])
  file.walkways.stairs = [
    StairsEntry { from: "landing", to: "crossing", length_cm: 1200, one_way: true },
  ]
  expect answer(Survey.of(file), at_35_m) == :cant_tell(:floor_unclear)
}

test "a point that heard one beacon is no rival if there's no walk to it" {
  var file = with_poor_point(4, 0, [(104, -77)])
  file.walkways.stairs = []
  file.walkways.exits.push(ExitEntry { id: 3, at: "gates" })
  expect_near(3500, answer(Survey.of(file), at_35_m))
}

// The example survey, but corridor 3's points from `from` on kept only these of their beacons.
fn with_poor_end(from: Along, kept: [BeaconId]) -> Survey {
  var file = example_file()
  for edit point in file.points {
    if point.corridor == 3 and point.along_cm >= from { point.heard.retain(it => kept.has(it.0)) }
  }

  Survey.of(file)
}

// A full scan with no noise, that far along corridor 3.
fn scan_at(along: Along) -> List<(BeaconId, Dbm)> {
  example_file().points.first_where(it => it.corridor == 3 and it.along_cm == along)?.heard
    else panic("the example has that point")
}

test "points that heard only a faint beacon or three don't make a wrong position look sure" {
  survey = each(with_poor_end(2000, [101]), with_poor_end(2000, [101, 102, 103]))
  expect ask(survey, scan_at(2500)) == "floor -1, corridor 3, 1483±1517, exit 2 in 1517"
}

test "nor do just two such points" {
  expect ask(with_poor_end(2500, [101]), scan_at(3000))
    == "floor -1, corridor 3, 1618±1382, exit 2 in 1382"
}

// README.md gives this as a limit. The shopper is 25 m along.
test "points that caught four faint beacons and missed the loud ones can still mislead" {
  expect ask(with_poor_end(2000, [101, 102, 103, 104]), scan_at(2500))
    == "floor -1, corridor 3, 1485±265, exit 2 in 1515"
}
