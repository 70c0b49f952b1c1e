// Requests that list a beacon more than once, from their bytes to the reply's.
import json
import random
import ./helpers { reply_to }
import ./pattern { BeaconId, Dbm }
import ./phone { request, step_free, way_request }
import ./service { respond }
import ./survey { PointError, Survey, SurveyFile }

const example: [u8] = embed "../example/survey.json"
const example_with_lift: [u8] = embed "../example/with-lift.json"

fn survey_in(file: [u8]) -> Survey { Survey.of(json.decode<SurveyFile>(file)) }

// The answer to `LOC?`, in words.
fn answer(heard: [(BeaconId, Dbm)]) -> Text {
  phone.describe(reply_to(survey_in(example), request(heard)))
}

const one_scan: List<(BeaconId, Dbm)> = [(101, -78), (102, -61), (103, -74), (104, -83), (107, -84)]
const usual_answer = "floor -1, corridor 1, 1464±714, exit 1 in 1464"
const answer_at_minus_60 = "floor -1, corridor 1, 1466±716, exit 1 in 1466"

// That scan, with these readings of beacon 102 in place of its own.
fn with_102(strengths: [Dbm]) -> List<(BeaconId, Dbm)> {
  one_scan.filter(it => it.0 != 102) + strengths.map(dbm => (u32(102), dbm))
}

test "a beacon may be listed again, whether or not it's in the survey" {
  expect answer(one_scan + [(102, -61)]) == usual_answer
  expect answer(one_scan + [(999, -70), (999, -80)]) == usual_answer
}

test "a beacon's strength is the mean of its readings, wherever they are in the list" {
  expect answer([(102, -58), (101, -78), (103, -74), (104, -83), (107, -84), (102, -64)])
    == usual_answer
  expect answer(with_102([-58])).contains("corridor 1, 1472±")
  expect answer(with_102([-64])).contains("corridor 1, 1462±")
}

test "the mean is rounded to the nearest dBm" {
  expect answer(with_102([-57, -63, -63])) == usual_answer
  expect answer(with_102([-60, -61, -61])) == usual_answer
  expect answer(with_102([-60, -60, -61])) == answer_at_minus_60
}

test "a mean that's halfway goes up or down, and the same way for a fainter phone" {
  loss = each(0..=13)
  (up, down) = (with_102([-60, -61]), with_102([-61, -62]))
  expect answer(up.map(((beacon, dbm)) => (beacon, Dbm(dbm - loss)))) == answer_at_minus_60
  expect answer(down.map(((beacon, dbm)) => (beacon, Dbm(dbm - loss)))) == answer(with_102([-62]))
}

test "a beacon that isn't in the survey doesn't change which way a half goes" {
  expect answer(with_102([-60, -61]) + [(999, each(-1, -2, -126, -127))]) == answer_at_minus_60
}

test "three beacons are too few, however often they're listed" {
  heard = one_scan[..3] + one_scan[..3]
  expect reply_to(survey_in(example), request(heard)) == phone.refusal(2)
  expect reply_to(survey_in(example), way_request(heard, size: 0)) == phone.way_refusal(2)
}

test "a beacon gains no weight by being listed often" {
  expect answer(List.filled(51, one_scan).flat_map(scan => scan)) == usual_answer
  expect answer(one_scan + List.filled(250, (u32(201), Dbm(-45)))) == usual_answer
}

// Five of the first 19 beacons are far too loud, so the 20th has to agree, as 30 does and 31
// doesn't.
test "the 20 loudest are chosen by their rounded means, and a tie goes to the lower id" {
  fading = List.filled_by(19, i => (u32(1 + i), Dbm(-60 - i)))
  var file = json.decode<SurveyFile>(example)
  file.points[1].heard = fading + [(30, -85), (31, -60)]
  survey = Survey.of(file)

  moved = fading.map(((beacon, dbm)) => (beacon, Dbm(if beacon <= 5 { dbm + 40 } else { dbm })))
  (strengths, status) = each(([-70, -102, -86], 0), ([-84, -85, -85], 0), ([-84, -84, -85], 3))
  heard = moved + [(30, -85)] + strengths.map(dbm => (u32(31), Dbm(dbm)))[..]
  expect respond(survey, request(heard)) is some(reply) and reply[8] == status
}

test "a strength that's out of range is bad, even if its beacon has other readings" {
  heard = one_scan + [(102, -61)]
  var (datagram, refusal) =
    each((request(heard), phone.refusal(1)), (way_request(heard, size: 0), phone.way_refusal(1)))
  datagram[38] = 0  // the sixth reading's strength
  expect reply_to(survey_in(example), datagram) == refusal
}

test "repeats make room for a reply's legs" {
  unpadded = way_request(
    [(102, -88), (103, -86), (201, -81), (202, -73), (203, -55), (204, -73), (203, -61)],
    step_free,
    size: 0,
  )

  reply = reply_to(survey_in(example_with_lift), unpadded)
  expect unpadded.size == 47 and reply.size == 46
  expect phone.describe_way(reply)
    == "floor -2, corridor 4, 2000±250, exit 2 in 8000, by 4: "
      + "(0, 4, 0, -2, 1000) (3, 3, 0, -1, 2000)"
}

// README.md gives this as a limit. The shopper has just gone down to floor -2.
test "scans from both ends of the stairs can give the floor just left" {
  points = json.decode<SurveyFile>(example).points
  ends = points.filter(it => (it.corridor, it.along_cm) is (1, 4000) | (4, 0))
  expect ends.size == 2 and answer(ends.flat_map(it => it.heard)).starts_with("floor -1,")
}

test "a survey point still can't list a beacon twice, even at the same strength" {
  var file = json.decode<SurveyFile>(example)
  file.points[0].heard.push(file.points[0].heard[0])
  expect Survey.of(file) fails PointError.repeated_beacon(0)
}

// Another reading of one of a point's beacons, and one of any beacon at all.
type Noise = Int where -9 <= it <= 9
data Repeat { pick: u8, noise: Noise }
data Stray { beacon: u8, dbm: Dbm }

// The claims on order and faintness say nothing if one of the requests panics, but this would fail.
test "a request with repeats is answered, and alike in any order and at any faintness" (
  first: Repeat,
  more: List<Repeat>,
  strays: List<Stray>,
  is_largest: Bool,
  seed: u64,
) {
  var rng = random.new(seed)
  points = json.decode<SurveyFile>(example_with_lift).points
  scan = points[rng.below(points.size)].heard
  repeats = ([first] + more.first_items(200)).map(it => {
    (beacon, dbm) = scan[Int(it.pick) % scan.size]
    (beacon, Dbm(dbm + it.noise))
  })

  var heard = scan + repeats + strays.first_items(3).map(it => (101 + u32(it.beacon), it.dbm))
  while is_largest and heard.size < 254 { heard.push(heard[rng.below(heard.size)]) }

  var shuffled = copy heard
  rng.shuffle(edit shuffled)
  most_loss = 127 + (heard.map(it => it.1).min() else panic("it heard something"))
  others = [min(1, most_loss), most_loss, rng.between(0, most_loss)].map(
    loss => heard.map(((beacon, dbm)) => (beacon, Dbm(dbm - loss)))
  )

  survey = survey_in(example_with_lift)
  options = u8(rng.below(4))
  for other in others + [shuffled] {
    expect respond(survey, request(heard)) is some(reply)
      and reply[8] != 1
      and respond(survey, request(other)) == reply
    expect respond(survey, way_request(heard, options, 2)) is some(reply)
      and reply[8] != 1
      and respond(survey, way_request(other, options, 2)) == reply
  }
}
