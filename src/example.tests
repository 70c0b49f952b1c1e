// Requests with odd beacons, on the example survey.
import json
import ./locate { Answer, locate }
import ./pattern { BeaconId, Dbm, Pattern, Reading }
import ./survey { Survey, SurveyFile }
import ./walkways { Along }

const example: [u8] = embed "../example/survey.json"

fn example_file() -> SurveyFile { json.decode<SurveyFile>(example) }

fn answer(survey: Survey, heard: [(BeaconId, Dbm)]) -> Answer {
  readings = heard.map(((beacon, dbm)) => Reading { beacon, dbm })
  locate(survey, Pattern.of(readings) else panic("a repeated beacon"))
}

fn ask(heard: [(BeaconId, Dbm)]) -> Answer { answer(Survey.of(example_file()), heard) }

// Within 3 m of a place on corridor 1, and with an uncertainty that covers it.
fn expect_near(along: Along, found: Answer) {
  expect found is :located(position)
    and position.place.corridor.floor == -1
    and position.place.corridor.id == 1
    and (position.place.along - along).abs() <= min(300, position.uncertainty)
}

const at_15_m: List<(BeaconId, Dbm)> = [(101, -78), (102, -61), (103, -74), (104, -83), (107, -84)]
const at_35_m: List<(BeaconId, Dbm)> = [(103, -72), (104, -65), (105, -79), (107, -75), (108, -81)]

test "a beacon that's far fainter than the survey heard it doesn't move the shopper" {
  expect_near(3500, ask(at_35_m + [(109, -105)]))
  expect_near(1500, ask(at_15_m + [(105, -105)]))
}

test "a fainter phone gets the same answer, with a beacon that's far too faint" {
  expect ask([(103, -84), (104, -77), (105, -91), (107, -87), (108, -93), (109, -117)])
    == ask(at_35_m + [(109, -105)])
}

test "a beacon that the survey didn't hear there doesn't move the shopper, faint or loud" {
  found = ask(at_15_m + [(201, each(-100, -127, -45))])
  expect_near(1500, found)
  expect found is :located(position) and position.way_out.exit == 1
}

test "a beacon carried from where nothing else was heard doesn't outweigh five that agree" {
  var file = example_file()
  file.points[file.points.size - 1].heard = [(204, -58)]
  expect_near(1500, answer(Survey.of(file), at_15_m + [(204, each(-60, -45, -20))]))
}

test "a beacon that's far too faint doesn't make up the four that have to agree" {
  expect ask(at_15_m[..3] + [(201, -100)]) == :cant_tell(:no_match)
}

test "two beacons in seven are too many to discount, faint or loud" {
  dbm: Dbm = each(-127, -105, -30)
  expect ask(at_35_m + [(106, dbm), (109, dbm)]) == :cant_tell(:no_match)
}

test "a shopper where the surveyor heard nothing gets an uncertainty that covers them" {
  var file = example_file()
  heard = file.points.first_where(point => point.corridor == 3 and point.along_cm == 1500)?.heard
    else panic("the example has that point")
  for edit point in file.points {
    if point.corridor == 3 and point.along_cm >= 1500 { point.heard = [] }
  }

  expect answer(Survey.of(file), heard) is :located(position)
    and position.place.corridor.id == 3
    and (position.place.along - 1500).abs() <= position.uncertainty
}

test "points that heard nothing give the answers that leaving them out does" (picks: List<u8>) {
  whole = example_file()
  var blanked = copy whole
  for pick in picks {
    blanked.points[1 + Int(pick) % (whole.points.size - 1)].heard = []
  }

  with_blanks = Survey.of(blanked)
  without = Survey.of(SurveyFile { ..blanked, points: blanked.points.filter(it => it.heard != []) })
  for point in whole.points {
    expect answer(with_blanks, point.heard) == answer(without, point.heard)
  }
}

// A phone that missed a point's fainter beacons is the easiest to mislead.
test "no beacon at any strength outweighs a point's five loudest" {
  file = example_file()
  survey = Survey.of(file)
  point = each(0..file.points.size)
  truth = survey.points[point].place
  loudest = file.points[point].heard.sorted_by(((beacon, dbm)) => (-dbm, beacon))[..5]
  beacons = Set.of(file.points.flat_map(entry => entry.heard.map(reading => reading.0)))
  for beacon in beacons {
    if loudest.any(reading => reading.0 == beacon) { continue }
    for dbm in -127..=-1 {
      found = answer(survey, loudest + [(beacon, dbm)])
      if found is :located(position) {
        expect position.place.corridor.floor == truth.corridor.floor
        expect survey.walkways.walks(truth, [position.place])[0] is some(error)
          and error <= position.uncertainty
      } else {
        // It's only near the others' strengths that a beacon can make a case for another place.
        expect -100 < dbm < -30
      }
    }
  }
}
