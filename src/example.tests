// The example surveys, and the scans and variants of them that several files of tests use.
import json
import ./locate { Answer }
import ./pattern { BeaconId, Dbm }
import ./place { Along, CorridorId }
import ./plan { StairsEntry }
import ./survey { Survey, SurveyFile }

pub const example_json: [u8] = embed "../example/survey.json"
const lift_json: [u8] = embed "../example/with-lift.json"

pub fn example_file() -> SurveyFile { json.decode_strict<SurveyFile>(example_json) }
pub fn example_survey() -> Survey { Survey.of(example_file()) }

// The example with exit 2 step-free, a down escalator and a lift.
pub fn lift_file() -> SurveyFile { json.decode_strict<SurveyFile>(lift_json) }
pub fn lift_survey() -> Survey { Survey.of(lift_file()) }

// All that the survey heard at one of its points, which is a full scan with no noise.
pub fn scan_at(corridor: CorridorId, along: Along) -> List<(BeaconId, Dbm)> {
  example_file().points.first_where(it => it.corridor == corridor and it.along_cm == along)?.heard
    else panic("the example has that point")
}

// The five loudest beacons, that far along corridor 1.
pub const at_15_m: List<(BeaconId, Dbm)> = [
  (101, -78),
  (102, -61),
  (103, -74),
  (104, -83),
  (107, -84),
]

pub const at_35_m: List<(BeaconId, Dbm)> = [
  (103, -72),
  (104, -65),
  (105, -79),
  (107, -75),
  (108, -81),
]

pub const answer_at_15_m = "floor -1, corridor 1, 1464±714, exit 1 in 1464"

// A full scan 20 m along corridor 4, on floor -2.
pub const downstairs: List<(BeaconId, Dbm)> = [
  (102, -88),
  (103, -86),
  (201, -81),
  (202, -73),
  (203, -58),
  (204, -73),
]

// Within 3 m of a place on corridor 1, and with an uncertainty that covers it.
pub fn expect_near(along: Along, found: Answer) {
  expect found is :located(position)
    and position.place.corridor.floor == -1
    and position.place.corridor.id == 1
    and (position.place.along - along).abs() <= min(300, position.uncertainty)
}

// The example survey, but one of its points heard only these beacons.
pub fn with_poor_point(corridor: CorridorId, along: Along, heard: [(BeaconId, Dbm)]) -> SurveyFile {
  var file = example_file()
  edit point = file.points.first_where(it => it.corridor == corridor and it.along_cm == along)
    else panic("the example has that point")
  point.heard = copy heard
  file
}

// The example survey, but corridor 3's points from `from` on kept only these of their beacons.
pub fn with_poor_end(from: Along, kept: [BeaconId]) -> Survey {
  var file = example_file()
  for edit point in file.points {
    if point.corridor == 3 and point.along_cm >= from { point.heard.retain(it => kept.has(it.0)) }
  }

  Survey.of(file)
}

// The point at the foot of the stairs heard one beacon, and the stairs only go up.
pub fn with_poor_point_below_up_stairs() -> Survey {
  var file = with_poor_point(4, 0, [(104, -77)])
  file.walkways.stairs = [
    StairsEntry { from: "landing", to: "crossing", length_cm: 1200, one_way: true },
  ]
  Survey.of(file)
}
