import ./example { example_file }
import ./plan { CorridorEntry, ExitEntry, JunctionEntry }

// Corridors 1 and 3 are side by side, and each is 30 m long.
fn survey_of(points: [PointEntry]) -> Survey {
  walkways = Plan {
    junctions: [JunctionEntry { name: "a", floor: -1 }, JunctionEntry { name: "b", floor: -1 }],
    corridors: [u16(1), 3].map(id => CorridorEntry { id, from: "a", to: "b", length_cm: 3000 }),
    exits: [ExitEntry { id: 1, at: "a" }],
  }

  Survey.of(SurveyFile { walkways, points: copy points })
}

fn point(along_cm: Along, beacons: [BeaconId] = [1], corridor: CorridorId = 1) -> PointEntry {
  PointEntry { corridor, along_cm, heard: beacons.map(beacon => (beacon, -70)) }
}

test "a point reaches halfway to its neighbours, or to the corridor's end" {
  survey = survey_of([point(1000), point(300), point(600), point(600), point(2001)])
  expect survey.points.map(each => each.reach) == [501, 300, 200, 200, 999]
}

test "a point on another corridor doesn't shorten a reach" {
  survey = survey_of([point(1000), point(2000, corridor: 3)])
  expect survey.points.map(each => each.reach) == [2000, 2000]
}

test "points are found by the beacons that they share with a pattern" {
  survey = survey_of([point(0, [1, 2, 3]), point(500, [2, 3, 4]), point(3000, [4, 5])])
  expect survey.points_sharing(survey.points[0].pattern).sorted() == [0, 1]
  expect survey.points_sharing(survey.points[1].pattern).sorted() == [0, 1, 2]
  expect survey.points_sharing(survey.points[2].pattern).sorted() == [1, 2]
  expect survey.knows(5) and not survey.knows(6)
}

test "points that make no sense are refused" {
  expect survey_of([]) fails PointError.no_points
  expect survey_of([point(0), point(0, corridor: 2)]) fails PointError.unknown_corridor(1)
  expect survey_of([point(3000), point(3001)]) fails PointError.past_the_end(1)
  expect survey_of([point(0, [1, 2, 1])]) fails PointError.repeated_beacon(0)
}

test "a survey point can't list a beacon twice, even at the same strength" {
  var file = example_file()
  file.points[0].heard.push(file.points[0].heard[0])
  expect Survey.of(file) fails PointError.repeated_beacon(0)
}

type Spot = Int where 0 <= it <= 3000
type BeaconCount = Int where 0 <= it <= 5
data Stop { along: Spot, beacons: BeaconCount }

test "a point reaches the farthest spot with no nearer point, and a good one ignores poor ones" (
  first: Stop,
  more: List<Stop>,
) {
  stops = (more + [first]).last_items(6)
  survey = survey_of(stops.map(it => point(it.along, List.filled_by(it.beacons, i => u32(i)))))
  for index, stop in stops {
    others = stops.filter(it => it.beacons >= if stop.beacons >= 4 { 4 } else { 1 })

    // In half centimetres, since that's where two points' reaches can meet.
    var farthest = 0
    for spot in 0..=6000 {
      walk = (spot - 2 * stop.along).abs()
      if others.all(it => (spot - 2 * it.along).abs() >= walk) { farthest = max(farthest, walk) }
    }

    expect survey.points[index].reach == farthest.ceil_div(2)
  }
}

// There are few floors, beacons and strengths, so that they often tie. None means unheard.
const floors: List<Floor> = [1, -128, 127, -1]
type Storey = Int where 0 <= it < 4
type Strength = Int where -72 <= it <= -70
data Scan { storey: Storey, strengths: [Strength?; 3] }

// Each floor has one corridor, which is a loop from its exit back to it.
fn file_of(scans: [Scan]) -> SurveyFile {
  walkways = Plan {
    junctions: List.filled_by(4, i => JunctionEntry { name: "{i}", floor: floors[i] }),
    corridors: List.filled_by(4, i => {
      CorridorEntry { id: u16(i), from: "{i}", to: "{i}", length_cm: 100 }
    }),
    exits: List.filled_by(4, i => ExitEntry { id: u16(i), at: "{i}" }),
  }

  points = scans.map(scan => PointEntry {
    corridor: u16(scan.storey),
    along_cm: 0,
    heard: [u32(0), 1, 2].filter_map(beacon => (beacon, Dbm(try scan.strengths[beacon]))),
  })

  SurveyFile { walkways, points }
}

test "a survey is refused just when a floor hears only others' beacons, and names the lowest" (
  first: Scan,
  more: List<Scan>,
) {
  scans = [first] + more.first_items(7)
  var lacking = Set.of(
    scans.filter(it => it.strengths.any(dbm => dbm is not none)).map(it => floors[it.storey])
  )
  for beacon in 0..3 {
    loudest = scans.filter_map(it => it.strengths[beacon]).max() else continue
    for scan in scans {
      if scan.strengths[beacon] == loudest { lacking.swap_remove(floors[scan.storey]) }
    }
  }

  refusal = {
    _ = Survey.of(file_of(scans))
    ""
  } catch e {
    "{e}"
  }

  if lacking.keys().min() is some(lowest) {
    expect refusal.starts_with("floor {lowest} has no beacons of its own")
  } else {
    expect refusal == ""
  }
}
