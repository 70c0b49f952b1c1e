// Requests for the way, from their bytes to the reply's, on the example survey and variants of it.
import json
import ./helpers { reply_to }
import ./passages { Length }
import ./pattern { BeaconId, Dbm }
import ./phone { chosen, step_free, way_refusal, way_request }
import ./survey { Survey, SurveyFile }
import ./walkways { JunctionEntry, PlanError, StairsEntry, StairsKind }

const example: [u8] = embed "../example/survey.json"
const example_with_lift: [u8] = embed "../example/with-lift.json"

fn example_file() -> SurveyFile { json.decode<SurveyFile>(example) }

// The example with exit 2 step-free, a one-way escalator, and a lift.
fn with_lift(escalator_from: Str = "west", escalator_to: Str = "gates") -> Survey {
  var file = json.decode_strict<SurveyFile>(example_with_lift)
  file.walkways.stairs[1].from = escalator_from
  file.walkways.stairs[1].to = escalator_to
  Survey.of(file)
}

const upstairs: List<(BeaconId, Dbm)> = [(101, -78), (102, -61), (103, -74), (104, -83), (107, -84)]

const downstairs: List<(BeaconId, Dbm)> = [
  (102, -88),
  (103, -86),
  (201, -81),
  (202, -73),
  (203, -58),
  (204, -73),
]

const at_upstairs = "floor -1, corridor 1, 1464±714"
const at_downstairs = "floor -2, corridor 4, 2000±250"
const upstairs_to_exit_1 = "{at_upstairs}, exit 1 in 1464, by 1: (0, 1, 1, -1, 1464)"

const upstairs_to_exit_2 =
  "{at_upstairs}, exit 2 in 5536, by 2: (0, 1, 0, -1, 2536) (0, 3, 0, -1, 3000)"

fn way(survey: Survey, datagram: [u8]) -> Text { phone.describe_way(reply_to(survey, datagram)) }

fn location(survey: Survey, heard: [(BeaconId, Dbm)]) -> List<u8> {
  reply_to(survey, phone.request(heard))
}

test "with no option the route is to the nearest exit, and the exit field is ignored" {
  survey = each(Survey.of(example_file()), with_lift())
  expect way(survey, way_request(upstairs, exit: each(0, 2, 9))) == upstairs_to_exit_1
  expect reply_to(survey, way_request(upstairs)).size == 37
}

test "there's no step-free route if no exit is step-free" {
  expect reply_to(Survey.of(example_file()), way_request(upstairs, step_free)) == way_refusal(7)
}

test "a reply counts every leg, and carries the first ones that fit" {
  survey = Survey.of(example_file())
  expect way(survey, way_request(upstairs, chosen, 2, size: each(46, 100))) == upstairs_to_exit_2

  short = reply_to(survey, way_request(upstairs, chosen, 2, size: each(37, 45)))
  expect short.size == 37
  expect phone.describe_way(short) == "{at_upstairs}, exit 2 in 5536, by 2: (0, 1, 0, -1, 2536)"
}

test "the smallest request that can be located has room for the count, but for no leg" {
  survey = Survey.of(example_file())
  smallest = way_request(upstairs[..4], size: 0)
  reply = reply_to(survey, smallest)
  expect smallest.size == 32 and reply[4..] == location(survey, upstairs[..4])[4..] + [0, 0, 0, 1]
}

test "nobody is sent up a down escalator" {
  survey = with_lift()
  up_the_stairs = "(0, 4, 1, -2, 2000) (1, 1, 1, -1, 1200)"
  expect way(survey, way_request(downstairs))
    == "{at_downstairs}, exit 2 in 6200, by 3: {up_the_stairs} (0, 3, 0, -1, 3000)"
  expect phone.describe(location(survey, downstairs)) == "{at_downstairs}, exit 2 in 6200"
  expect way(survey, way_request(downstairs, chosen, 1))
    == "{at_downstairs}, exit 1 in 7200, by 3: {up_the_stairs} (0, 1, 1, -1, 4000)"
}

test "an up escalator is taken" {
  survey = with_lift("gates", "west")
  expect way(survey, way_request(downstairs))
    == "{at_downstairs}, exit 1 in 2000, by 2: (0, 4, 0, -2, 1000) (2, 2, 0, -1, 1000)"
  expect phone.describe(location(survey, downstairs)) == "{at_downstairs}, exit 1 in 2000"
}

test "a step-free route takes the lift, and ends at a step-free exit" {
  survey = each(with_lift(), with_lift("gates", "west"))
  expect way(survey, way_request(downstairs, step_free))
    == "{at_downstairs}, exit 2 in 8000, by 4: "
      + "(0, 4, 0, -2, 1000) (3, 3, 0, -1, 2000) (0, 2, 1, -1, 2000) (0, 3, 0, -1, 3000)"
  expect way(survey, way_request(upstairs, step_free)) == upstairs_to_exit_2
  expect way(survey, way_request(upstairs, step_free | chosen, 2)) == upstairs_to_exit_2
  expect reply_to(survey, way_request(upstairs, step_free | chosen, 1)) == way_refusal(7)
}

test "a step-free route may take a ramp, even the last of 65,535 stairs" {
  var file = example_file()
  file.walkways.exits[1].step_free = true
  file.walkways.stairs = List.filled(65_535, file.walkways.stairs[0])
  file.walkways.stairs[65_534].kind = :ramp
  expect way(Survey.of(file), way_request(downstairs, step_free))
    == "{at_downstairs}, exit 2 in 6200, by 3: "
      + "(0, 4, 1, -2, 2000) (4, 65535, 1, -1, 1200) (0, 3, 0, -1, 3000)"
}

test "the first status that applies is given" {
  survey = with_lift()
  expect reply_to(survey, way_request(upstairs, chosen, 9)[..99] + [1]) == way_refusal(1)
  expect reply_to(survey, way_request(upstairs + [upstairs[0]], chosen, 9)) == way_refusal(6)
  expect reply_to(survey, way_request(upstairs[..2], chosen, 9)) == way_refusal(6)
  expect reply_to(survey, way_request(upstairs[..2], chosen, 1)) == way_refusal(2)
  expect reply_to(survey, way_request(upstairs[..2], chosen | step_free, 1)) == way_refusal(2)
  expect reply_to(survey, way_request(upstairs[..3] + [(201, -100)], chosen | step_free, 1))
    == way_refusal(3)
}

test "a malformed request for the way is refused under its id" {
  survey = with_lift()
  expect reply_to(survey, way_request(upstairs, options: 4)) == way_refusal(1)
  expect reply_to(survey, way_request(upstairs)[..99] + [1]) == way_refusal(1)
  expect reply_to(survey, way_request(upstairs)[..each(9, 34, 36)]) == way_refusal(1)
}

test "the example is refused if its stairs only go down" {
  var file = example_file()
  file.walkways.stairs[0].one_way = true
  expect Survey.of(file) fails PlanError.no_way_out("landing")
}

test "a point that nobody can walk down to leaves the floor unclear for both requests" {
  var file = example_file()
  file.walkways.stairs = [
    StairsEntry { from: "landing", to: "crossing", length_cm: 1200, one_way: true },
  ]
  edit point = file.points.first_where(it => it.corridor == 4) else panic("the example has one")
  point.heard = [(104, -77)]
  survey = Survey.of(file)
  heard: List<(BeaconId, Dbm)> = [(103, -72), (104, -65), (105, -79), (107, -75), (108, -81)]
  expect reply_to(survey, way_request(heard)) == way_refusal(4)
  expect location(survey, heard) == phone.refusal(4)
}

// The example with a lift, but exit 1 is step-free too, and corridor 3 starts at the top of 1 m of
// stairs from the crossing. There may be a ramp beside them.
fn with_short_flight(ramp: Length? = none) -> Survey {
  var file = json.decode_strict<SurveyFile>(example_with_lift)
  file.walkways.exits[0].step_free = true
  file.walkways.junctions.push(JunctionEntry { name: "top", floor: -1 })
  file.walkways.corridors[2].from = "top"
  flight = StairsEntry { from: "crossing", to: "top", length_cm: 100 }
  file.walkways.stairs.push(flight)
  if ramp is some(length_cm) {
    file.walkways.stairs.push(StairsEntry { ..flight, length_cm, kind: :ramp })
  }

  Survey.of(file)
}

// A full scan with no noise, that far along corridor 3.
fn on_corridor_3(along: Int) -> List<(BeaconId, Dbm)> {
  example_file().points.first_where(it => it.corridor == 3 and it.along_cm == along)?.heard
    else panic("the example has that point")
}

test "a shopper beside a short flight gets no step-free route from beyond it" {
  options = each(step_free, step_free | chosen)
  expect reply_to(with_short_flight(), way_request(on_corridor_3(0), options, exit: 1))
    == way_refusal(8)
}

test "that shopper is still located, and gets directions that needn't be step-free" {
  (survey, heard) = (with_short_flight(), on_corridor_3(0))
  located = "floor -1, corridor 1, 3983±367, exit 2 in 3117"
  expect phone.describe(location(survey, heard)) == located
  expect way(survey, way_request(heard, each(0, chosen), 2))
    == "{located}, by 3: (0, 1, 0, -1, 17) (1, 4, 0, -1, 100) (0, 3, 0, -1, 3000)"
}

test "steps within the uncertainty are too near, unless a ramp is within it too" {
  heard = on_corridor_3(500)
  expect reply_to(with_short_flight(each(none, 851)), way_request(heard, step_free))
    == way_refusal(8)
  expect way(with_short_flight(ramp: 850), way_request(heard, step_free))
    == "floor -1, corridor 3, 483±1333, exit 2 in 2517, by 1: (0, 3, 0, -1, 2517)"
}

test "stairs to another floor are never too near" {
  expect way(with_lift(), way_request(on_corridor_3(500), step_free))
    == "floor -1, corridor 3, 483±1233, exit 2 in 2517, by 1: (0, 3, 0, -1, 2517)"
}

test "steps beyond the uncertainty aren't too near" {
  expect way(with_short_flight(), way_request(upstairs, step_free)) == upstairs_to_exit_1
}

test "being too near steps comes after an unknown exit and a doubt, and before having no route" {
  (survey, heard) = (with_short_flight(), on_corridor_3(0))
  expect reply_to(survey, way_request(heard, step_free | chosen, 9)) == way_refusal(6)
  expect reply_to(survey, way_request(heard[..3], step_free)) == way_refusal(2)

  // From corridor 1, the only way to exit 2 is up the steps.
  expect reply_to(survey, way_request(heard, step_free | chosen, 2)) == way_refusal(8)
  expect reply_to(survey, way_request(upstairs, step_free | chosen, 2)) == way_refusal(7)
}

type Junction = Int where 0 <= it < 6
type Short = Int where 1 <= it <= 1500
data Flight { from: Junction, to: Junction, length: Short, kind: StairsKind, one_way: Bool }

test "kinds and directions never change a position, its uncertainty or a doubt" (
  flights: List<Flight>,
  loudest: u8,
) {
  var plain = example_file(), marked = example_file()
  for Flight { from, to, length, kind, one_way } in flights.first_items(6) {
    names = plain.walkways.junctions.map(it => it.name)
    stairs = StairsEntry { from: names[from], to: names[to], length_cm: length }
    marked.walkways.stairs.push(StairsEntry { ..stairs, kind, one_way })
    plain.walkways.stairs.push(stairs)
  }

  (before, after) = (Survey.of(plain), Survey.of(marked))
  for point in plain.points {
    heard = point.heard.sorted_by(((_, dbm)) => -dbm).first_items(3 + Int(loudest) % 8)
    located = location(after, heard)
    expect located.first_items(18) == location(before, heard).first_items(18)
    expect reply_to(after, way_request(heard)).first_items(24)[4..] == located[4..]
  }
}
