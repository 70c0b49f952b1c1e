// Requests that list a beacon more than once, from their bytes to the reply's.
import random
import ./example { answer_at_15_m, at_15_m, example_file, example_survey, lift_file, lift_survey }
import ./helpers { location, reply_to }
import ./pattern { BeaconId, Dbm }
import ./phone { request, step_free, way_request }
import ./service { respond }
import ./survey { Survey }
import ./two_floors { fading }

// The answer to `LOC?`, in words.
fn described(heard: [(BeaconId, Dbm)]) -> Text { phone.describe(location(example_survey(), heard)) }

const answer_at_minus_60 = "floor -1, corridor 1, 1466±716, exit 1 in 1466"

// The scan at 15 m, with these readings of beacon 102 in place of its own.
fn with_102(strengths: [Dbm]) -> List<(BeaconId, Dbm)> {
  at_15_m.filter(it => it.0 != 102) + strengths.map(dbm => (u32(102), dbm))
}

test "a beacon may be listed again, whether or not it's in the survey" {
  expect described(at_15_m + [(102, -61)]) == answer_at_15_m
  expect described(at_15_m + [(999, -70), (999, -80)]) == answer_at_15_m
}

test "a beacon's strength is the mean of its readings, wherever they are in the list" {
  expect described([(102, -58), (101, -78), (103, -74), (104, -83), (107, -84), (102, -64)])
    == answer_at_15_m
  expect described(with_102([-58])).contains("corridor 1, 1472±")
  expect described(with_102([-64])).contains("corridor 1, 1462±")
}

test "the mean is rounded to the nearest dBm" {
  expect described(with_102([-57, -63, -63])) == answer_at_15_m
  expect described(with_102([-60, -61, -61])) == answer_at_15_m
  expect described(with_102([-60, -60, -61])) == answer_at_minus_60
}

test "a mean that's halfway goes up or down, and the same way for a fainter phone" {
  loss = each(0..=13)
  (up, down) = (with_102([-60, -61]), with_102([-61, -62]))
  expect described(up.map(((beacon, dbm)) => (beacon, Dbm(dbm - loss)))) == answer_at_minus_60
  expect described(down.map(((beacon, dbm)) => (beacon, Dbm(dbm - loss))))
    == described(with_102([-62]))
}

test "a beacon that isn't in the survey doesn't change which way a half goes" {
  expect described(with_102([-60, -61]) + [(999, each(-1, -2, -126, -127))]) == answer_at_minus_60
}

test "three beacons are too few, however often they're listed" {
  heard = at_15_m[..3] + at_15_m[..3]
  expect location(example_survey(), heard) == phone.refusal(2)
  expect reply_to(example_survey(), way_request(heard, size: 0)) == phone.way_refusal(2)
}

test "a beacon gains no weight by being listed often" {
  expect described(List.filled(51, at_15_m).flat_map(scan => scan)) == answer_at_15_m
  expect described(at_15_m + List.filled(250, (u32(201), Dbm(-45)))) == answer_at_15_m
}

// Five of the first 19 beacons are far too loud, so the 20th has to agree, as 30 does and 31
// doesn't.
test "the 20 loudest are chosen by their rounded means, and a tie goes to the lower id" {
  var file = example_file()
  file.points[1].heard = fading(19) + [(30, -85), (31, -60)]
  survey = Survey.of(file)

  moved = fading(19).map(((beacon, dbm)) => (beacon, Dbm(if beacon <= 5 { dbm + 40 } else { dbm })))
  (strengths, status) = each(([-70, -102, -86], 0), ([-84, -85, -85], 0), ([-84, -84, -85], 3))
  heard = moved + [(30, -85)] + strengths.map(dbm => (u32(31), Dbm(dbm)))[..]
  expect respond(survey, request(heard)) is some(reply) and reply[8] == status
}

test "a strength that's out of range is bad, even if its beacon has other readings" {
  heard = at_15_m + [(102, -61)]
  var (datagram, refusal) =
    each((request(heard), phone.refusal(1)), (way_request(heard, size: 0), phone.way_refusal(1)))
  datagram[38] = 0  // the sixth reading's strength
  expect reply_to(example_survey(), datagram) == refusal
}

test "repeats make room for a reply's legs" {
  unpadded = way_request(
    [(102, -88), (103, -86), (201, -81), (202, -73), (203, -55), (204, -73), (203, -61)],
    step_free,
    size: 0,
  )

  reply = reply_to(lift_survey(), unpadded)
  expect unpadded.size == 47 and reply.size == 46
  expect phone.describe_way(reply)
    == "floor -2, corridor 4, 2000±250, exit 2 in 8000, by 4: "
      + "(0, 4, 0, -2, 1000) (3, 3, 0, -1, 2000)"
}

// Another reading of one of a point's beacons, and one of any beacon at all.
type Noise = Int where -9 <= it <= 9
data Repeat { pick: u8, noise: Noise }
data Stray { beacon: u8, dbm: Dbm }

// The claims on order and faintness say nothing if one of the requests panics, but this would fail.
test "a request with repeats is answered, and alike in any order and at any faintness" (
  first: Repeat,
  more: List<Repeat>,
  strays: List<Stray>,
  is_largest: Bool,
  seed: u64,
) {
  var rng = random.new(seed)
  points = lift_file().points
  scan = points[rng.below(points.size)].heard
  repeats = ([first] + more.first_items(200)).map(it => {
    (beacon, dbm) = scan[Int(it.pick) % scan.size]
    (beacon, Dbm(dbm + it.noise))
  })

  var heard = scan + repeats + strays.first_items(3).map(it => (101 + u32(it.beacon), it.dbm))
  while is_largest and heard.size < 254 { heard.push(heard[rng.below(heard.size)]) }

  var shuffled = copy heard
  rng.shuffle(edit shuffled)
  most_loss = 127 + (heard.map(it => it.1).min() else panic("it heard something"))
  others = [min(1, most_loss), most_loss, rng.between(0, most_loss)].map(
    loss => heard.map(((beacon, dbm)) => (beacon, Dbm(dbm - loss)))
  )

  survey = lift_survey()
  options = u8(rng.below(4))
  for other in others + [shuffled] {
    expect respond(survey, request(heard)) is some(reply)
      and reply[8] != 1
      and respond(survey, request(other)) == reply
    expect respond(survey, way_request(heard, options, 2)) is some(reply)
      and reply[8] != 1
      and respond(survey, way_request(other, options, 2)) == reply
  }
}
