// Requests for the way, from their bytes to the reply's, on the example survey and variants of it.
import ./example {
  at_15_m, at_35_m, downstairs, example_file, example_survey, lift_file, lift_survey, scan_at,
  with_poor_point_below_up_stairs,
}
import ./helpers { reply_to }
import ./passages { Length }
import ./pattern { BeaconId, Dbm }
import ./phone { chosen, step_free, way_refusal, way_request }
import ./survey { Survey }
import ./walkways { JunctionEntry, PlanError, StairsEntry, StairsKind }

// The example with a lift, but its escalator goes up.
fn with_up_escalator() -> Survey {
  var file = lift_file()
  file.walkways.stairs[1].from = "gates"
  file.walkways.stairs[1].to = "west"
  Survey.of(file)
}

const place_at_15_m = "floor -1, corridor 1, 1464±714"
const place_downstairs = "floor -2, corridor 4, 2000±250"
const from_15_m_to_exit_1 = "{place_at_15_m}, exit 1 in 1464, by 1: (0, 1, 1, -1, 1464)"

const from_15_m_to_exit_2 =
  "{place_at_15_m}, exit 2 in 5536, by 2: (0, 1, 0, -1, 2536) (0, 3, 0, -1, 3000)"

fn way(survey: Survey, datagram: [u8]) -> Text { phone.describe_way(reply_to(survey, datagram)) }

fn location(survey: Survey, heard: [(BeaconId, Dbm)]) -> List<u8> {
  reply_to(survey, phone.request(heard))
}

test "with no option the route is to the nearest exit, and the exit field is ignored" {
  survey = each(example_survey(), lift_survey())
  expect way(survey, way_request(at_15_m, exit: each(0, 2, 9))) == from_15_m_to_exit_1
  expect reply_to(survey, way_request(at_15_m)).size == 37
}

test "there's no step-free route if no exit is step-free" {
  expect reply_to(example_survey(), way_request(at_15_m, step_free)) == way_refusal(7)
}

test "a reply counts every leg, and carries the first ones that fit" {
  survey = example_survey()
  expect way(survey, way_request(at_15_m, chosen, 2, size: each(46, 100))) == from_15_m_to_exit_2

  short = reply_to(survey, way_request(at_15_m, chosen, 2, size: each(37, 45)))
  expect short.size == 37
  expect phone.describe_way(short) == "{place_at_15_m}, exit 2 in 5536, by 2: (0, 1, 0, -1, 2536)"
}

test "the smallest request that can be located has room for the count, but for no leg" {
  survey = example_survey()
  smallest = way_request(at_15_m[..4], size: 0)
  reply = reply_to(survey, smallest)
  expect smallest.size == 32 and reply[4..] == location(survey, at_15_m[..4])[4..] + [0, 0, 0, 1]
}

test "nobody is sent up a down escalator" {
  survey = lift_survey()
  up_the_stairs = "(0, 4, 1, -2, 2000) (1, 1, 1, -1, 1200)"
  expect way(survey, way_request(downstairs))
    == "{place_downstairs}, exit 2 in 6200, by 3: {up_the_stairs} (0, 3, 0, -1, 3000)"
  expect phone.describe(location(survey, downstairs)) == "{place_downstairs}, exit 2 in 6200"
  expect way(survey, way_request(downstairs, chosen, 1))
    == "{place_downstairs}, exit 1 in 7200, by 3: {up_the_stairs} (0, 1, 1, -1, 4000)"
}

test "an up escalator is taken" {
  survey = with_up_escalator()
  expect way(survey, way_request(downstairs))
    == "{place_downstairs}, exit 1 in 2000, by 2: (0, 4, 0, -2, 1000) (2, 2, 0, -1, 1000)"
  expect phone.describe(location(survey, downstairs)) == "{place_downstairs}, exit 1 in 2000"
}

test "a step-free route takes the lift, and ends at a step-free exit" {
  survey = each(lift_survey(), with_up_escalator())
  expect way(survey, way_request(downstairs, step_free))
    == "{place_downstairs}, exit 2 in 8000, by 4: "
      + "(0, 4, 0, -2, 1000) (3, 3, 0, -1, 2000) (0, 2, 1, -1, 2000) (0, 3, 0, -1, 3000)"
  expect way(survey, way_request(at_15_m, step_free)) == from_15_m_to_exit_2
  expect way(survey, way_request(at_15_m, step_free | chosen, 2)) == from_15_m_to_exit_2
  expect reply_to(survey, way_request(at_15_m, step_free | chosen, 1)) == way_refusal(7)
}

test "a step-free route may take a ramp, even the last of 65,535 stairs" {
  var file = example_file()
  file.walkways.exits[1].step_free = true
  file.walkways.stairs = List.filled(65_535, file.walkways.stairs[0])
  file.walkways.stairs[65_534].kind = :ramp
  expect way(Survey.of(file), way_request(downstairs, step_free))
    == "{place_downstairs}, exit 2 in 6200, by 3: "
      + "(0, 4, 1, -2, 2000) (4, 65535, 1, -1, 1200) (0, 3, 0, -1, 3000)"
}

test "the first status that applies is given" {
  survey = lift_survey()
  expect reply_to(survey, way_request(at_15_m, chosen, 9)[..99] + [1]) == way_refusal(1)
  expect reply_to(survey, way_request(at_15_m + [at_15_m[0]], chosen, 9)) == way_refusal(6)
  expect reply_to(survey, way_request(at_15_m[..2], chosen, 9)) == way_refusal(6)
  expect reply_to(survey, way_request(at_15_m[..2], chosen, 1)) == way_refusal(2)
  expect reply_to(survey, way_request(at_15_m[..2], chosen | step_free, 1)) == way_refusal(2)
  expect reply_to(survey, way_request(at_15_m[..3] + [(201, -100)], chosen | step_free, 1))
    == way_refusal(3)
}

test "a malformed request for the way is refused under its id" {
  survey = lift_survey()
  expect reply_to(survey, way_request(at_15_m, options: 4)) == way_refusal(1)
  expect reply_to(survey, way_request(at_15_m)[..99] + [1]) == way_refusal(1)
  expect reply_to(survey, way_request(at_15_m)[..each(9, 34, 36)]) == way_refusal(1)
}

test "the example is refused if its stairs only go down" {
  var file = example_file()
  file.walkways.stairs[0].one_way = true
  expect Survey.of(file) fails PlanError.no_way_out("landing")
}

test "a point that nobody can walk down to leaves the floor unclear for both requests" {
  survey = with_poor_point_below_up_stairs()
  expect reply_to(survey, way_request(at_35_m)) == way_refusal(4)
  expect location(survey, at_35_m) == phone.refusal(4)
}

// The example with a lift, but exit 1 is step-free too, and corridor 3 starts at the top of 1 m of
// stairs from the crossing. There may be a ramp beside them.
fn with_short_flight(ramp: Length? = none) -> Survey {
  var file = lift_file()
  file.walkways.exits[0].step_free = true
  file.walkways.junctions.push(JunctionEntry { name: "top", floor: -1 })
  file.walkways.corridors[2].from = "top"
  flight = StairsEntry { from: "crossing", to: "top", length_cm: 100 }
  file.walkways.stairs.push(flight)
  if ramp is some(length_cm) {
    file.walkways.stairs.push(StairsEntry { ..flight, length_cm, kind: :ramp })
  }

  Survey.of(file)
}

test "a shopper beside a short flight gets no step-free route from beyond it" {
  options = each(step_free, step_free | chosen)
  expect reply_to(with_short_flight(), way_request(scan_at(3, 0), options, exit: 1))
    == way_refusal(8)
}

test "that shopper is still located, and gets directions that needn't be step-free" {
  (survey, heard) = (with_short_flight(), scan_at(3, 0))
  located = "floor -1, corridor 1, 3983±367, exit 2 in 3117"
  expect phone.describe(location(survey, heard)) == located
  expect way(survey, way_request(heard, each(0, chosen), 2))
    == "{located}, by 3: (0, 1, 0, -1, 17) (1, 4, 0, -1, 100) (0, 3, 0, -1, 3000)"
}

test "steps within the uncertainty are too near, unless a ramp is within it too" {
  heard = scan_at(3, 500)
  expect reply_to(with_short_flight(each(none, 851)), way_request(heard, step_free))
    == way_refusal(8)
  expect way(with_short_flight(ramp: 850), way_request(heard, step_free))
    == "floor -1, corridor 3, 483±1333, exit 2 in 2517, by 1: (0, 3, 0, -1, 2517)"
}

test "stairs to another floor are never too near" {
  expect way(lift_survey(), way_request(scan_at(3, 500), step_free))
    == "floor -1, corridor 3, 483±1233, exit 2 in 2517, by 1: (0, 3, 0, -1, 2517)"
}

test "steps beyond the uncertainty aren't too near" {
  expect way(with_short_flight(), way_request(at_15_m, step_free)) == from_15_m_to_exit_1
}

test "being too near steps comes after an unknown exit and a doubt, and before having no route" {
  (survey, heard) = (with_short_flight(), scan_at(3, 0))
  expect reply_to(survey, way_request(heard, step_free | chosen, 9)) == way_refusal(6)
  expect reply_to(survey, way_request(heard[..3], step_free)) == way_refusal(2)

  // From corridor 1, the only way to exit 2 is up the steps.
  expect reply_to(survey, way_request(heard, step_free | chosen, 2)) == way_refusal(8)
  expect reply_to(survey, way_request(at_15_m, step_free | chosen, 2)) == way_refusal(7)
}

type Junction = Int where 0 <= it < 6
type Short = Int where 1 <= it <= 1500
data Flight { from: Junction, to: Junction, length: Short, kind: StairsKind, one_way: Bool }

test "kinds and directions never change a position, its uncertainty or a doubt" (
  flights: List<Flight>,
  loudest: u8,
) {
  var plain = example_file(), marked = example_file()
  for Flight { from, to, length, kind, one_way } in flights.first_items(6) {
    names = plain.walkways.junctions.map(it => it.name)
    stairs = StairsEntry { from: names[from], to: names[to], length_cm: length }
    marked.walkways.stairs.push(StairsEntry { ..stairs, kind, one_way })
    plain.walkways.stairs.push(stairs)
  }

  (before, after) = (Survey.of(plain), Survey.of(marked))
  for point in plain.points {
    heard = point.heard.sorted_by(((_, dbm)) => -dbm).first_items(3 + Int(loudest) % 8)
    located = location(after, heard)
    expect located.first_items(18) == location(before, heard).first_items(18)
    expect reply_to(after, way_request(heard)).first_items(24)[4..] == located[4..]
  }
}
