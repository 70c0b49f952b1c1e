import ./helpers { ask }
import ./pattern { BeaconId, Dbm }
import ./place { Along }
import ./two_floors { at_10_m, east, elsewhere, fading, survey_with, two_floors, west, with_moved }

test "a phone is placed where the survey heard the same" {
  expect ask(two_floors(), west) == "floor -1, corridor 1, 1000±500, exit 7 in 1000"
  expect ask(two_floors(), east) == "floor -2, corridor 2, 3000±500, exit 7 in 8000"
}

test "a phone is placed between two neighbours that fit equally" {
  expect ask(survey_with([(1, 1000, west), (1, 2000, west)]), west)
    == "floor -1, corridor 1, 1500±1000, exit 7 in 1500"
}

test "beacons that aren't in the survey are ignored" {
  strangers = List.filled_by(30, i => (u32(100 + i), Dbm(-20 - 3 * i)))
  expect ask(two_floors(), west + strangers) == ask(two_floors(), west)
  expect ask(two_floors(), west[..3] + strangers) == "too_few_beacons"
}

test "four beacons are enough, but only if they all agree" {
  expect ask(two_floors(), west[..each(0..4)]) == "too_few_beacons"
  expect ask(two_floors(), west[..4]) == ask(two_floors(), west)
  expect ask(two_floors(), west[..3] + [(4, -30)]) == "no_match"
}

test "a pattern that fits nowhere isn't given the least bad place" {
  expect ask(two_floors(), west + [(6, -30), (7, -30)]) == "no_match"
  expect ask(two_floors(), west[..2] + elsewhere[..2]) == "no_match"
}

test "two floors that sound alike leave the floor unclear" {
  expect ask(survey_with([(1, 4000, west), (2, 0, west)]), west) == "floor_unclear"
}

test "two distant places that sound alike leave the place unclear" {
  expect ask(survey_with([(1, 0, west), (1, 4000, west)]), west) == "place_unclear"
}

test "three beacons have to agree for each that doesn't" {
  (agreeing, moved) = each((4, 1), (6, 2), (9, 3), (12, 4), (15, 5))
  surveyed = fading(agreeing + moved)
  survey = survey_with([(1, 1000, surveyed)])
  expect ask(survey, with_moved(moved, surveyed)) == at_10_m
  expect ask(survey, with_moved(moved, surveyed[..surveyed.size - 1])) == "no_match"
}

// Of the 19 loudest, 14 agree and 5 don't. So there's a position only if one more is used, and it's
// the one that agrees.
test "the 20th loudest known beacon is used and the 21st isn't, and a tie goes to the lower id" {
  (good, bad) = each((u32(30), u32(31)), (u32(31), u32(30)))
  survey = survey_with([(1, 1000, fading(19) + [(good, -85), (bad, -60)])])
  strangers: List<(BeaconId, Dbm)> = [(0, -10), (99, -10)]
  loudest = with_moved(5, fading(19)) + strangers[..each(0, 2)]
  expect ask(survey, loudest + [(good, -85), (bad, each(-86, -127))]) == at_10_m
  expect ask(survey, loudest + [(good, -85), (bad, -84)]) == "no_match"
  expect ask(survey, loudest + [(good, -85), (bad, -85)])
    == if good < bad { at_10_m } else { "no_match" }
}

test "beacons that each agree can still fit too poorly overall" {
  survey = survey_with([(1, 1000, [(1, -60), (2, -60), (3, -60), (4, -60)])])
  expect ask(survey, [(1, -47), (2, -60), (3, -60), (4, -72)]) == at_10_m
  expect ask(survey, [(1, -47), (2, -60), (3, -60), (4, -73)]) == "no_match"
}

// Two beacons are `error` dB out, one each way, so it's exp(-error² / 25) times as likely as
// `west`.
fn west_off_by(error: Int) -> List<(BeaconId, Dbm)> {
  [(1, Dbm(-45 + error)), (2, Dbm(-60 - error))] + west[2..]
}

test "a neighbour draws the place toward it by how likely it is" {
  expect ask(survey_with([(1, 1000, west), (1, 2000, west_off_by(5))]), west)
    == "floor -1, corridor 1, 1268±1232, exit 7 in 1268"
}

test "a rival matters if it has 7% of the likelihood, and not if it has 4%" {
  expect ask(survey_with([(1, 1000, west), (2, 0, west_off_by(8))]), west) == "floor_unclear"
  expect ask(survey_with([(1, 1000, west), (2, 0, west_off_by(9))]), west) == at_10_m
  expect ask(survey_with([(1, 1000, west), (1, 4000, west_off_by(8))]), west) == "place_unclear"
  expect ask(survey_with([(1, 1000, west), (1, 4000, west_off_by(9))]), west) == at_10_m
}

test "rivals that are each unlikely add up" {
  rivals = List.filled_by(5, i => (u16(2), Along(1000 * i), west_off_by(10)))
  expect ask(survey_with(rivals[..2] + [(1, 1000, west)]), west) == at_10_m
  expect ask(survey_with(rivals[..3] + [(1, 1000, west)]), west) == "floor_unclear"
}
