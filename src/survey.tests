import ./walkways { CorridorEntry, ExitEntry, JunctionEntry }

// Corridors 1 and 3 are side by side, and each is 30 m long.
fn survey_of(points: [PointEntry]) -> Survey {
  walkways = Plan {
    junctions: [JunctionEntry { name: "a", floor: -1 }, JunctionEntry { name: "b", floor: -1 }],
    corridors: [u16(1), 3].map(id => CorridorEntry { id, from: "a", to: "b", length_cm: 3000 }),
    exits: [ExitEntry { id: 1, at: "a" }],
  }

  Survey.of(SurveyFile { walkways, points: copy points })
}

fn point(along_cm: Along, beacons: [BeaconId] = [1], corridor: CorridorId = 1) -> PointEntry {
  PointEntry { corridor, along_cm, heard: beacons.map(beacon => (beacon, -70)) }
}

test "a point reaches halfway to its neighbours, or to the corridor's end" {
  survey = survey_of([point(1000), point(300), point(600), point(600), point(2001)])
  expect survey.points.map(each => each.reach) == [501, 300, 200, 200, 999]
}

test "a point on another corridor doesn't shorten a reach" {
  survey = survey_of([point(1000), point(2000, corridor: 3)])
  expect survey.points.map(each => each.reach) == [2000, 2000]
}

test "points are found by the beacons that they share with a pattern" {
  survey = survey_of([point(0, [1, 2, 3]), point(500, [2, 3, 4]), point(3000, [4, 5])])
  expect survey.points_sharing(survey.points[0].pattern).sorted() == [0, 1]
  expect survey.points_sharing(survey.points[1].pattern).sorted() == [0, 1, 2]
  expect survey.points_sharing(survey.points[2].pattern).sorted() == [1, 2]
  expect survey.knows(5) and not survey.knows(6)
}

test "points that make no sense are refused" {
  expect survey_of([]) fails PointError.no_points
  expect survey_of([point(0), point(0, corridor: 2)]) fails PointError.unknown_corridor(1)
  expect survey_of([point(3000), point(3001)]) fails PointError.past_the_end(1)
  expect survey_of([point(0, [1, 2, 1])]) fails PointError.repeated_beacon(0)
}

type Stop = Int where 0 <= it <= 3000

test "a point's reach is the walk to the farthest spot that has no nearer point" (
  first: Stop,
  more: List<Stop>,
) {
  stops = (more + [first]).last_items(6)
  for each in survey_of(stops.map(stop => point(stop))).points {
    // In half centimetres, since that's where two points' stretches can meet.
    var farthest = 0
    for spot in 0..=6000 {
      walk = (spot - 2 * each.place.along).abs()
      if stops.all(stop => (spot - 2 * stop).abs() >= walk) { farthest = max(farthest, walk) }
    }

    expect each.reach == farthest.ceil_div(2)
  }
}
