// When a survey point that heard little is too far off to be a rival.
import ./example {
  answer_at_15_m, at_15_m, at_35_m, expect_near, with_poor_point, with_poor_point_below_up_stairs,
}
import ./helpers { Heard, answer, ask }
import ./pattern { BeaconId, Dbm }
import ./place { Along, CorridorId }
import ./plan { ExitEntry }
import ./survey { Survey }
import ./two_floors { at_10_m, fading, steady, survey_with, with_moved }

fn with_last_point(heard: [(BeaconId, Dbm)]) -> Survey {
  Survey.of(with_poor_point(4, 3000, heard))
}

test "a far-off point that heard one of the beacons doesn't cost a shopper their position" {
  survey = with_last_point([(102, -95)])
  fainter: List<(BeaconId, Dbm)> = [(107, -96), (104, -95), (103, -86), (102, -73), (101, -90)]
  expect ask(survey, each(at_15_m, fainter, at_15_m + [(201, -45)])) == answer_at_15_m
}

test "a far-off point that heard two of the beacons doesn't cost a shopper their position" {
  survey = with_last_point([(102, -81), (103, -94)])
  expect ask(survey, at_15_m + [(108, -85)]) == "floor -1, corridor 1, 1473±723, exit 1 in 1473"
}

test "a far-off point is still a rival if there are only three beacons that it didn't hear" {
  expect answer(with_last_point([(102, -95)]), at_15_m[..4]) == :cant_tell(:floor_unclear)
  expect answer(with_last_point([(102, -81), (103, -94)]), at_15_m) == :cant_tell(:floor_unclear)
}

test "a far-off point is still a rival if it heard three of the beacons" {
  survey = with_last_point([(101, -98), (102, -81), (103, -94)])
  expect answer(survey, at_15_m + [(108, -85), (105, -87)]) == :cant_tell(:floor_unclear)
}

test "a point that heard one beacon is a rival at a walk of 25 m, and not at 1 cm more" {
  var file = with_poor_point(2, 0, [(102, -95)])
  expect answer(Survey.of(file), at_15_m) == :cant_tell(:place_unclear)

  for edit point in file.points {
    if point.corridor == 2 and point.along_cm == 0 { point.along_cm = 1 }
  }

  expect ask(Survey.of(file), at_15_m) == answer_at_15_m
}

test "a point that heard one beacon is still a rival if it's near by the stairs" {
  survey = Survey.of(with_poor_point(4, 0, [(104, -77)]))
  expect answer(survey, at_35_m) == :cant_tell(:floor_unclear)
}

test "a point that heard one beacon is still a rival if it's near by stairs that only go up" {
  expect answer(with_poor_point_below_up_stairs(), at_35_m) == :cant_tell(:floor_unclear)
}

test "a point that heard one beacon is no rival if there's no walk to it" {
  var file = with_poor_point(4, 0, [(104, -77)])
  file.walkways.stairs = []
  file.walkways.exits.push(ExitEntry { id: 3, at: "gates" })
  expect_near(3500, answer(Survey.of(file), at_35_m))
}

// Which of the phone's beacons a poor point heard, and what it heard of others.
data PoorPoint { first: (u8, Dbm), second: (u8, Dbm)?, others: List<Dbm> }
type PoorPoints = List<PoorPoint> where 1 <= it.size <= 6
type HeardWell = List<Heard> where 5 <= it.size <= 20

test "far-off points that heard one or two of the beacons change nothing, if four others agree" (
  here: HeardWell,
  poor_points: PoorPoints,
) {
  var points: List<(CorridorId, Along, List<(BeaconId, Dbm)>)> = [
    (1, 1000, List.filled_by(here.size, i => (u32(10 + i), Dbm(here[i].dbm)))),
  ]

  far_off: List<(CorridorId, Along)> = [
    (1, 4000),
    (2, 0),
    (2, 1000),
    (2, 2000),
    (2, 3000),
    (2, 4000),
  ]
  for index, point in poor_points {
    var caught = List.filled_by(point.others.size, i => (u32(100 + i), point.others[i]))
    first = Int(point.first.0) % here.size
    caught.push((u32(10 + first), point.first.1))
    if here.size >= 6 and point.second is some((pick, dbm)) and Int(pick) % here.size != first {
      caught.push((u32(10 + Int(pick) % here.size), dbm))
    }

    points.push((far_off[index].0, far_off[index].1, caught))
  }

  heard = List.filled_by(here.size, i => (u32(10 + i), Dbm(here[i].dbm + here[i].noise)))
  expect ask(survey_with(points), heard) == at_10_m
}

test "a point where the surveyor heard only a beacon or two is still a rival" {
  heard: List<(BeaconId, Dbm)> = [(1, -50), (2, -60), (3, -66), (4, -68)]
  roughly: List<(BeaconId, Dbm)> = [(1, -56), (2, -55), (3, -61), (4, -74)]
  expect ask(survey_with([(1, 1000, roughly)]), heard) == at_10_m

  // The point downstairs fits better, though it has too few beacons to be the answer.
  sparse = copy heard[..each(1, 2, 3)]
  expect ask(survey_with([(1, 1000, roughly), (2, 3000, sparse)]), heard) == "no_match"

  // It fits less well than an exact match, but is over a twentieth as likely.
  expect ask(survey_with([(1, 1000, heard), (2, 3000, sparse)]), heard) == "floor_unclear"
  expect ask(survey_with([(1, 0, heard), (1, 4000, sparse)]), heard) == "place_unclear"
}

// Downstairs, 40 m from the true point, is one that heard only these beacons.
fn with_far_point(here: [(BeaconId, Dbm)], far: [(BeaconId, Dbm)]) -> Survey {
  survey_with([(1, 1000, copy here), (2, 0, copy far)])
}

test "a far-off point that fits better than the leader isn't the best" {
  heard: List<(BeaconId, Dbm)> = [(1, -62), (2, -81), (3, -71), (4, -89), (5, -86)]
  expect ask(with_far_point(steady, heard[..1]), heard) == at_10_m
  expect ask(survey_with([(1, 1000, steady), (1, 3000, copy heard[..1])]), heard) == "no_match"
}

test "only beacons that agree at the leader make up the four that a far-off point didn't hear" {
  heard = fading(6)
  expect ask(with_far_point(heard, heard[..2]), heard) == at_10_m

  // The leader didn't hear the last beacon, or heard it far louder.
  expect ask(with_far_point(heard[..5], heard[..2]), heard) == "floor_unclear"
  expect ask(with_far_point(heard[..5] + [(6, -45)], heard[..2]), heard) == "floor_unclear"
}

test "a far-off point's beacon needn't agree at the leader, so four that do are enough" {
  heard = fading(5)
  expect ask(with_far_point(heard[..4], heard[4..]), heard) == at_10_m
  expect ask(with_far_point(heard[..4], heard[3..]), heard) == "floor_unclear"
}

test "a moved beacon counts among those that a far-off point heard" {
  heard = fading(6) + [(10, -30)]
  expect ask(with_far_point(fading(6), fading(1) + [(10, -65)]), heard) == at_10_m
  expect ask(with_far_point(fading(6), fading(2) + [(10, -65)]), heard) == "floor_unclear"
}

test "a beacon that isn't among the 20 loudest doesn't count as one that a far-off point heard" {
  surveyed = fading(21)
  heard = List.filled_by(21, i => {
    (surveyed[i].0, Dbm(surveyed[i].1 + if i % 2 == 0 { -4 } else { 4 }))
  })

  expect ask(with_far_point(surveyed, heard[..2] + [heard[20]]), heard) == at_10_m
  expect ask(with_far_point(surveyed, heard[..2] + [heard[18]]), heard) == "floor_unclear"
}

test "a leader that isn't good enough gives no position, with or without far-off points" {
  moved = with_moved(2, fading(7))
  expect ask(with_far_point(fading(7), moved[6..]), moved) == "no_match"

  level = List.filled_by(5, i => (u32(1 + i), Dbm(-60)))
  noisy: List<(BeaconId, Dbm)> = [(1, -49), (2, -49), (3, -60), (4, -71), (5, -71)]
  expect ask(with_far_point(level, noisy[..1]), noisy) == "no_match"
}
