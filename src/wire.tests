import ./helpers { readings_of }
import ./pattern { BeaconId }
import ./phone

test "readings arrive as they were sent" (id: u32, heard: List<(BeaconId, Dbm)>) {
  sent = heard.first_items(255)
  request = phone.request(sent, id)
  expect heading(request) == Heading { question: :location, id }
  expect body(request) == Body { readings: readings_of(sent), wishes: none }
}

test "a request has the documented layout" {
  request = concat(["LOC?", [0, 0, 1, 2, 1, 0, 1, 0, 5, 0xc4]])
  expect heading(request)?.id == 258
  expect body(request)?.readings == [Reading { beacon: 65_541, dbm: -60 }]
}

test "a request that's cut short or has bytes left over is malformed" {
  request = phone.request([(5, -60), (6, -70)])
  expect body(request[..each(0..request.size)]) is none
  expect body(request + [0]) is none
}

test "a strength that a phone couldn't have measured is malformed" {
  expect body(concat(["LOC?", [0, 0, 0, 1, 1, 0, 0, 0, 5, each(u8(0), 1, 127, 128)]])) is none
}

test "each doubt has its documented status" {
  to = Heading { question: :location, id: 7 }
  expect cant_tell(to, :too_few_beacons) == phone.refusal(2)
  expect cant_tell(to, :no_match) == phone.refusal(3)
  expect cant_tell(to, :floor_unclear) == phone.refusal(4)
  expect cant_tell(to, :place_unclear) == phone.refusal(5)
}

test "a request for the way has the documented layout" {
  (options, wishes) = each(
    (0, Wishes {}),
    (1, Wishes { exit: 259 }),
    (2, Wishes { is_step_free: true }),
    (3, Wishes { exit: 259, is_step_free: true }),
  )

  request = concat(["WAY?", [0, 0, 1, 2, 1, 0, 1, 0, 5, 0xc4, u8(options), 1, 3]])
  expect heading(request) == Heading { question: :way, id: 258 }
  expect body(request + List.filled(each(0, 1, 500), u8(0)))
    == Body { readings: [Reading { beacon: 65_541, dbm: -60 }], wishes }
}

test "a request for the way is malformed if it's cut short, or has any padding but zeros" {
  var request = phone.way_request([(5, -60)], size: 30)
  expect body(request[..each(0..17)]) is none
  request[each(17..30)] = 1
  expect body(request) is none
}

test "options over 3 are malformed" {
  expect body(phone.way_request([], u8(each(4..256)), size: 12)) is none
}
