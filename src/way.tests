// Requests for the way, from their bytes to the reply's, on the example survey and variants of it.
import ./example {
  at_15_m, at_35_m, downstairs, example_file, example_survey, lift_file, lift_survey,
  with_poor_point_below_up_stairs,
}
import ./helpers { location, reply_to, way }
import ./phone { chosen, step_free, way_refusal, way_request }
import ./plan { PlanError, StairsEntry, StairsKind }
import ./survey { Survey }

// The example with a lift, but its escalator goes up.
fn with_up_escalator() -> Survey {
  var file = lift_file()
  file.walkways.stairs[1].from = "gates"
  file.walkways.stairs[1].to = "west"
  Survey.of(file)
}

const place_at_15_m = "floor -1, corridor 1, 1464±714"
const place_downstairs = "floor -2, corridor 4, 2000±250"
const from_15_m_to_exit_1 = "{place_at_15_m}, exit 1 in 1464, by 1: (0, 1, 1, -1, 1464)"

const from_15_m_to_exit_2 =
  "{place_at_15_m}, exit 2 in 5536, by 2: (0, 1, 0, -1, 2536) (0, 3, 0, -1, 3000)"

const by_lift_to_exit_2 = "{place_downstairs}, exit 2 in 8000, by 4: "
  + "(0, 4, 0, -2, 1000) (3, 3, 0, -1, 2000) (0, 2, 1, -1, 2000) (0, 3, 0, -1, 3000)"

test "with no option the route is to the nearest exit, and the exit field is ignored" {
  survey = each(example_survey(), lift_survey())
  expect way(survey, way_request(at_15_m, exit: each(0, 2, 9))) == from_15_m_to_exit_1
  expect reply_to(survey, way_request(at_15_m)).size == 37
}

test "there's no step-free route if no exit is step-free" {
  expect reply_to(example_survey(), way_request(at_15_m, step_free)) == way_refusal(7)
}

test "a reply counts every leg, and carries the first ones that fit" {
  survey = example_survey()
  expect way(survey, way_request(at_15_m, chosen, 2, size: each(46, 100))) == from_15_m_to_exit_2

  short = reply_to(survey, way_request(at_15_m, chosen, 2, size: each(37, 45)))
  expect short.size == 37
  expect phone.describe_way(short) == "{place_at_15_m}, exit 2 in 5536, by 2: (0, 1, 0, -1, 2536)"
}

test "the smallest request that can be located has room for the count, but for no leg" {
  survey = example_survey()
  smallest = way_request(at_15_m[..4], size: 0)
  reply = reply_to(survey, smallest)
  expect smallest.size == 32 and reply[4..] == location(survey, at_15_m[..4])[4..] + [0, 0, 0, 1]
}

test "nobody is sent up a down escalator" {
  survey = lift_survey()
  up_the_stairs = "(0, 4, 1, -2, 2000) (1, 1, 1, -1, 1200)"
  expect way(survey, way_request(downstairs))
    == "{place_downstairs}, exit 2 in 6200, by 3: {up_the_stairs} (0, 3, 0, -1, 3000)"
  expect phone.describe(location(survey, downstairs)) == "{place_downstairs}, exit 2 in 6200"
  expect way(survey, way_request(downstairs, chosen, 1))
    == "{place_downstairs}, exit 1 in 7200, by 3: {up_the_stairs} (0, 1, 1, -1, 4000)"
}

test "an up escalator is taken" {
  survey = with_up_escalator()
  expect way(survey, way_request(downstairs))
    == "{place_downstairs}, exit 1 in 2000, by 2: (0, 4, 0, -2, 1000) (2, 2, 0, -1, 1000)"
  expect phone.describe(location(survey, downstairs)) == "{place_downstairs}, exit 1 in 2000"
}

test "a step-free route takes the lift, and ends at a step-free exit" {
  survey = each(lift_survey(), with_up_escalator())
  expect way(survey, way_request(downstairs, step_free)) == by_lift_to_exit_2
  expect way(survey, way_request(at_15_m, step_free)) == from_15_m_to_exit_2
  expect way(survey, way_request(at_15_m, step_free | chosen, 2)) == from_15_m_to_exit_2
  expect reply_to(survey, way_request(at_15_m, step_free | chosen, 1)) == way_refusal(7)
}

test "a step-free route takes a one-way lift only in its own direction" {
  var file = lift_file()
  file.walkways.stairs[2].one_way = true
  request = way_request(downstairs, step_free)
  expect way(Survey.of(file), request) == by_lift_to_exit_2

  file.walkways.stairs[2].from = "east"
  file.walkways.stairs[2].to = "gates"
  expect reply_to(Survey.of(file), request) == way_refusal(7)
}

test "a step-free route may take a ramp, even the last of 65,535 stairs" {
  var file = example_file()
  file.walkways.exits[1].step_free = true
  file.walkways.stairs = List.filled(65_535, file.walkways.stairs[0])
  file.walkways.stairs[65_534].kind = :ramp
  expect way(Survey.of(file), way_request(downstairs, step_free))
    == "{place_downstairs}, exit 2 in 6200, by 3: "
      + "(0, 4, 1, -2, 2000) (4, 65535, 1, -1, 1200) (0, 3, 0, -1, 3000)"
}

test "the first status that applies is given" {
  survey = lift_survey()
  expect reply_to(survey, way_request(at_15_m, chosen, 9)[..99] + [1]) == way_refusal(1)
  expect reply_to(survey, way_request(at_15_m + [at_15_m[0]], chosen, 9)) == way_refusal(6)
  expect reply_to(survey, way_request(at_15_m[..2], chosen, 9)) == way_refusal(6)
  expect reply_to(survey, way_request(at_15_m[..2], chosen, 1)) == way_refusal(2)
  expect reply_to(survey, way_request(at_15_m[..2], chosen | step_free, 1)) == way_refusal(2)
  expect reply_to(survey, way_request(at_15_m[..3] + [(201, -100)], chosen | step_free, 1))
    == way_refusal(3)
}

test "a malformed request for the way is refused under its id" {
  survey = lift_survey()
  expect reply_to(survey, way_request(at_15_m, options: 4)) == way_refusal(1)
  expect reply_to(survey, way_request(at_15_m)[..99] + [1]) == way_refusal(1)
  expect reply_to(survey, way_request(at_15_m)[..each(9, 34, 36)]) == way_refusal(1)
}

test "the example is refused if its stairs only go down" {
  var file = example_file()
  file.walkways.stairs[0].one_way = true
  expect Survey.of(file) fails PlanError.no_way_out("landing")
}

test "a point that nobody can walk down to leaves the floor unclear for both requests" {
  survey = with_poor_point_below_up_stairs()
  expect reply_to(survey, way_request(at_35_m)) == way_refusal(4)
  expect location(survey, at_35_m) == phone.refusal(4)
}

type Junction = Int where 0 <= it < 6
type Short = Int where 1 <= it <= 1500
data Flight { from: Junction, to: Junction, length: Short, kind: StairsKind, one_way: Bool }

test "kinds and directions never change a position, its uncertainty or a doubt" (
  flights: List<Flight>,
  loudest: u8,
) {
  var plain = example_file(), marked = example_file()
  for Flight { from, to, length, kind, one_way } in flights.first_items(6) {
    names = plain.walkways.junctions.map(it => it.name)
    stairs = StairsEntry { from: names[from], to: names[to], length_cm: length }
    marked.walkways.stairs.push(StairsEntry { ..stairs, kind, one_way })
    plain.walkways.stairs.push(stairs)
  }

  (before, after) = (Survey.of(plain), Survey.of(marked))
  for point in plain.points {
    heard = point.heard.sorted_by(((_, dbm)) => -dbm).first_items(3 + Int(loudest) % 8)
    located = location(after, heard)
    expect located.first_items(18) == location(before, heard).first_items(18)
    expect reply_to(after, way_request(heard)).first_items(24)[4..] == located[4..]
  }
}
