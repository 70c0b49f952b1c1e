import ./helpers { ask }
import ./pattern { BeaconId, Dbm }
import ./survey { PointEntry, SurveyFile }
import ./walkways { Along, CorridorEntry, CorridorId, ExitEntry, JunctionEntry, Plan, StairsEntry }

const west: List<(BeaconId, Dbm)> = [(1, -45), (2, -60), (3, -70), (4, -80), (5, -90)]
const east: List<(BeaconId, Dbm)> = [(1, -90), (2, -80), (3, -70), (4, -60), (5, -45)]
const steady: List<(BeaconId, Dbm)> = [(1, -70), (2, -74), (3, -78), (4, -82), (5, -86)]
const elsewhere: List<(BeaconId, Dbm)> = [(6, -50), (7, -60), (8, -70), (9, -80)]

// Corridor 1 is on floor -1 with an exit at its start, and stairs of 10 m lead from its end to the
// start of corridor 2 on floor -2. Each is 40 m long and has a point every 10 m. Those that aren't
// listed heard other beacons.
fn survey_with(listed: [(CorridorId, Along, List<(BeaconId, Dbm)>)]) -> Survey {
  floors = [("a", -1), ("b", -1), ("c", -2), ("d", -2)]
  walkways = Plan {
    junctions: floors.map(((name, floor)) => JunctionEntry { name, floor: i8(floor) }),
    corridors: [
      CorridorEntry { id: 1, from: "a", to: "b", length_cm: 4000 },
      CorridorEntry { id: 2, from: "c", to: "d", length_cm: 4000 },
    ],
    stairs: [StairsEntry { from: "b", to: "c", length_cm: 1000 }],
    exits: [ExitEntry { id: 7, at: "a" }],
  }

  var points = List<PointEntry>()
  for corridor in [u16(1), 2] {
    for along_cm in 0..=4000 by 1000 {
      found = listed.first_where(each => each.0 == corridor and each.1 == along_cm)
      points.push(PointEntry { corridor, along_cm, heard: found?.2 else elsewhere })
    }
  }

  // Whatever is listed, floor -2 has a beacon of its own, which no phone hears.
  points.push(PointEntry { corridor: 2, along_cm: 4000, heard: [(999, -60)] })
  Survey.of(SurveyFile { walkways, points })
}

fn two_floors() -> Survey { survey_with([(1, 1000, west), (2, 3000, east)]) }

test "a phone is placed where the survey heard the same" {
  expect ask(two_floors(), west) == "floor -1, corridor 1, 1000±500, exit 7 in 1000"
  expect ask(two_floors(), east) == "floor -2, corridor 2, 3000±500, exit 7 in 8000"
}

test "a phone is placed between two neighbours that fit equally" {
  expect ask(survey_with([(1, 1000, west), (1, 2000, west)]), west)
    == "floor -1, corridor 1, 1500±1000, exit 7 in 1500"
}

test "beacons that aren't in the survey are ignored" {
  strangers = List.filled_by(30, i => (u32(100 + i), Dbm(-20 - 3 * i)))
  expect ask(two_floors(), west + strangers) == ask(two_floors(), west)
  expect ask(two_floors(), west[..3] + strangers) == "too_few_beacons"
}

test "a beacon that has been carried here from another floor is discounted" {
  expect ask(two_floors(), west + [(6, -30)]) == ask(two_floors(), west)
}

test "a beacon that has been carried here doesn't make its old place a rival" {
  survey = survey_with([(1, 1000, steady)])
  heard: List<(BeaconId, Dbm)> = [(1, -65), (2, -79), (3, -78), (4, -82), (5, -86)]
  expect ask(survey, heard) == at_10_m
  expect ask(survey, heard + [(6, -45)]) == at_10_m
}

test "a point where only one or two agree is a rival as if a moved beacon hadn't been heard" {
  heard = steady + [(10, -45)]
  unlikely = survey_with([(1, 1000, steady), (2, 0, [(1, -70), (10, -45), (11, -60)])])
  expect ask(unlikely, steady) == at_10_m and ask(unlikely, heard) == at_10_m

  likely = survey_with([(1, 1000, steady), (2, 0, copy steady[..2]), (2, 1000, [(10, -50)])])
  expect ask(likely, steady) == "floor_unclear" and ask(likely, heard) == "floor_unclear"
}

test "a beacon that disagrees at the best point still speaks for one where three agree" {
  survey = survey_with([(1, 1000, steady), (2, 0, [(1, -70), (2, -74), (10, -45), (11, -60)])])
  expect ask(survey, steady) == at_10_m
  expect ask(survey, steady + [(10, -45)]) == "floor_unclear"
}

type Usual = Int where -85 <= it <= -50
type Noise = Int where -4 <= it <= 4
data Heard { dbm: Usual, noise: Noise }
type HeardHere = List<Heard> where 4 <= it.size <= 19

// What a point near the moved beacon's old place heard, of it and of beacons that are still there.
data OldPoint { moved: Dbm, others: List<Dbm> }
type OldPlace = List<OldPoint> where 1 <= it.size <= 5

test "a moved beacon changes nothing, whatever the survey heard at its old place" (
  here: HeardHere,
  old_place: OldPlace,
) {
  moved: BeaconId = 99
  var points: List<(CorridorId, Along, List<(BeaconId, Dbm)>)> = [
    (1, 1000, List.filled_by(here.size, i => (u32(10 + i), Dbm(here[i].dbm)))),
  ]
  for index, point in old_place {
    others = List.filled_by(point.others.size, i => (u32(100 + i), point.others[i]))
    points.push((2, 1000 * index, others + [(moved, point.moved)]))
  }

  survey = survey_with(points)
  heard = List.filled_by(here.size, i => (u32(10 + i), Dbm(here[i].dbm + here[i].noise)))
  expect ask(survey, heard) == at_10_m
  for dbm in [-127, -110, -30, -1] { expect ask(survey, heard + [(moved, Dbm(dbm))]) == at_10_m }
}

// Which of the phone's beacons a poor point heard, and what it heard of others.
data PoorPoint { first: (u8, Dbm), second: (u8, Dbm)?, others: List<Dbm> }
type PoorPoints = List<PoorPoint> where 1 <= it.size <= 6
type HeardWell = List<Heard> where 5 <= it.size <= 20

test "far-off points that heard one or two of the beacons change nothing, if four others agree" (
  here: HeardWell,
  poor_points: PoorPoints,
) {
  var points: List<(CorridorId, Along, List<(BeaconId, Dbm)>)> = [
    (1, 1000, List.filled_by(here.size, i => (u32(10 + i), Dbm(here[i].dbm)))),
  ]

  far_off: List<(CorridorId, Along)> = [
    (1, 4000),
    (2, 0),
    (2, 1000),
    (2, 2000),
    (2, 3000),
    (2, 4000),
  ]
  for index, point in poor_points {
    var caught = List.filled_by(point.others.size, i => (u32(100 + i), point.others[i]))
    first = Int(point.first.0) % here.size
    caught.push((u32(10 + first), point.first.1))
    if here.size >= 6 and point.second is some((pick, dbm)) and Int(pick) % here.size != first {
      caught.push((u32(10 + Int(pick) % here.size), dbm))
    }

    points.push((far_off[index].0, far_off[index].1, caught))
  }

  heard = List.filled_by(here.size, i => (u32(10 + i), Dbm(here[i].dbm + here[i].noise)))
  expect ask(survey_with(points), heard) == at_10_m
}

test "a beacon that has been moved closer is discounted" {
  expect ask(two_floors(), west[..4] + [(5, -40)]) == ask(two_floors(), west)
}

test "a stray faint reading in the survey doesn't count against its point" {
  heard = west + [(6, -88), (7, -89)]
  expect ask(two_floors(), heard) == "floor -1, corridor 1, 1000±500, exit 7 in 1000"
  expect ask(survey_with([(1, 1000, west + [(9, -110)])]), heard) == ask(two_floors(), heard)
}

test "four beacons are enough, but only if they all agree" {
  expect ask(two_floors(), west[..each(0..4)]) == "too_few_beacons"
  expect ask(two_floors(), west[..4]) == ask(two_floors(), west)
  expect ask(two_floors(), west[..3] + [(4, -30)]) == "no_match"
}

test "a pattern that fits nowhere isn't given the least bad place" {
  expect ask(two_floors(), west + [(6, -30), (7, -30)]) == "no_match"
  expect ask(two_floors(), west[..2] + elsewhere[..2]) == "no_match"
}

test "two floors that sound alike leave the floor unclear" {
  expect ask(survey_with([(1, 4000, west), (2, 0, west)]), west) == "floor_unclear"
}

test "two distant places that sound alike leave the place unclear" {
  expect ask(survey_with([(1, 0, west), (1, 4000, west)]), west) == "place_unclear"
}

// Beacons 1 to `count`, each 1 dB fainter than the one before.
fn fading(count: Size) -> List<(BeaconId, Dbm)> {
  List.filled_by(count, i => (u32(1 + i), Dbm(-60 - i)))
}

// The same beacons, with the first few far too loud.
fn with_moved(moved: Size, heard: [(BeaconId, Dbm)]) -> List<(BeaconId, Dbm)> {
  heard[..moved].map(((beacon, _)) => (beacon, Dbm(-20))) + heard[moved..]
}

const at_10_m = "floor -1, corridor 1, 1000±500, exit 7 in 1000"

test "three beacons have to agree for each that doesn't" {
  (agreeing, moved) = each((4, 1), (6, 2), (9, 3), (12, 4), (15, 5))
  surveyed = fading(agreeing + moved)
  survey = survey_with([(1, 1000, surveyed)])
  expect ask(survey, with_moved(moved, surveyed)) == at_10_m
  expect ask(survey, with_moved(moved, surveyed[..surveyed.size - 1])) == "no_match"
}

// Of the 19 loudest, 14 agree and 5 don't. So there's a position only if one more is used, and it's
// the one that agrees.
test "the 20th loudest known beacon is used and the 21st isn't, and a tie goes to the lower id" {
  (good, bad) = each((u32(30), u32(31)), (u32(31), u32(30)))
  survey = survey_with([(1, 1000, fading(19) + [(good, -85), (bad, -60)])])
  strangers: List<(BeaconId, Dbm)> = [(0, -10), (99, -10)]
  loudest = with_moved(5, fading(19)) + strangers[..each(0, 2)]
  expect ask(survey, loudest + [(good, -85), (bad, each(-86, -127))]) == at_10_m
  expect ask(survey, loudest + [(good, -85), (bad, -84)]) == "no_match"
  expect ask(survey, loudest + [(good, -85), (bad, -85)])
    == if good < bad { at_10_m } else { "no_match" }
}

test "beacons that each agree can still fit too poorly overall" {
  survey = survey_with([(1, 1000, [(1, -60), (2, -60), (3, -60), (4, -60)])])
  expect ask(survey, [(1, -47), (2, -60), (3, -60), (4, -72)]) == at_10_m
  expect ask(survey, [(1, -47), (2, -60), (3, -60), (4, -73)]) == "no_match"
}

test "a point where the surveyor heard only a beacon or two is still a rival" {
  heard: List<(BeaconId, Dbm)> = [(1, -50), (2, -60), (3, -66), (4, -68)]
  roughly: List<(BeaconId, Dbm)> = [(1, -56), (2, -55), (3, -61), (4, -74)]
  expect ask(survey_with([(1, 1000, roughly)]), heard) == at_10_m

  // The point downstairs fits better, though it has too few beacons to be the answer.
  sparse = copy heard[..each(1, 2, 3)]
  expect ask(survey_with([(1, 1000, roughly), (2, 3000, sparse)]), heard) == "no_match"

  // It fits less well than an exact match, but is over a twentieth as likely.
  expect ask(survey_with([(1, 1000, heard), (2, 3000, sparse)]), heard) == "floor_unclear"
  expect ask(survey_with([(1, 0, heard), (1, 4000, sparse)]), heard) == "place_unclear"
}

// Downstairs, 40 m from the true point, is one that heard only these beacons.
fn with_far_point(here: [(BeaconId, Dbm)], far: [(BeaconId, Dbm)]) -> Survey {
  survey_with([(1, 1000, copy here), (2, 0, copy far)])
}

test "a far-off point that fits better than the leader isn't the best" {
  heard: List<(BeaconId, Dbm)> = [(1, -62), (2, -81), (3, -71), (4, -89), (5, -86)]
  expect ask(with_far_point(steady, heard[..1]), heard) == at_10_m
  expect ask(survey_with([(1, 1000, steady), (1, 3000, copy heard[..1])]), heard) == "no_match"
}

test "only beacons that agree at the leader make up the four that a far-off point didn't hear" {
  heard = fading(6)
  expect ask(with_far_point(heard, heard[..2]), heard) == at_10_m

  // The leader didn't hear the last beacon, or heard it far louder.
  expect ask(with_far_point(heard[..5], heard[..2]), heard) == "floor_unclear"
  expect ask(with_far_point(heard[..5] + [(6, -45)], heard[..2]), heard) == "floor_unclear"
}

test "a far-off point's beacon needn't agree at the leader, so four that do are enough" {
  heard = fading(5)
  expect ask(with_far_point(heard[..4], heard[4..]), heard) == at_10_m
  expect ask(with_far_point(heard[..4], heard[3..]), heard) == "floor_unclear"
}

test "a moved beacon counts among those that a far-off point heard" {
  heard = fading(6) + [(10, -30)]
  expect ask(with_far_point(fading(6), fading(1) + [(10, -65)]), heard) == at_10_m
  expect ask(with_far_point(fading(6), fading(2) + [(10, -65)]), heard) == "floor_unclear"
}

test "a beacon that isn't among the 20 loudest doesn't count as one that a far-off point heard" {
  surveyed = fading(21)
  heard = List.filled_by(21, i => {
    (surveyed[i].0, Dbm(surveyed[i].1 + if i % 2 == 0 { -4 } else { 4 }))
  })

  expect ask(with_far_point(surveyed, heard[..2] + [heard[20]]), heard) == at_10_m
  expect ask(with_far_point(surveyed, heard[..2] + [heard[18]]), heard) == "floor_unclear"
}

test "a leader that isn't good enough gives no position, with or without far-off points" {
  moved = with_moved(2, fading(7))
  expect ask(with_far_point(fading(7), moved[6..]), moved) == "no_match"

  level = List.filled_by(5, i => (u32(1 + i), Dbm(-60)))
  noisy: List<(BeaconId, Dbm)> = [(1, -49), (2, -49), (3, -60), (4, -71), (5, -71)]
  expect ask(with_far_point(level, noisy[..1]), noisy) == "no_match"
}

// Two beacons are `error` dB out, one each way, so it's exp(-error² / 25) times as likely as
// `west`.
fn west_off_by(error: Int) -> List<(BeaconId, Dbm)> {
  [(1, Dbm(-45 + error)), (2, Dbm(-60 - error))] + west[2..]
}

test "a neighbour draws the place toward it by how likely it is" {
  expect ask(survey_with([(1, 1000, west), (1, 2000, west_off_by(5))]), west)
    == "floor -1, corridor 1, 1268±1232, exit 7 in 1268"
}

test "a rival matters if it has 7% of the likelihood, and not if it has 4%" {
  expect ask(survey_with([(1, 1000, west), (2, 0, west_off_by(8))]), west) == "floor_unclear"
  expect ask(survey_with([(1, 1000, west), (2, 0, west_off_by(9))]), west) == at_10_m
  expect ask(survey_with([(1, 1000, west), (1, 4000, west_off_by(8))]), west) == "place_unclear"
  expect ask(survey_with([(1, 1000, west), (1, 4000, west_off_by(9))]), west) == at_10_m
}

test "rivals that are each unlikely add up" {
  rivals = List.filled_by(5, i => (u16(2), Along(1000 * i), west_off_by(10)))
  expect ask(survey_with(rivals[..2] + [(1, 1000, west)]), west) == at_10_m
  expect ask(survey_with(rivals[..3] + [(1, 1000, west)]), west) == "floor_unclear"
}
