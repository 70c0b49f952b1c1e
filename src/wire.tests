import ./phone

test "readings arrive as they were sent" (id: u32, heard: List<Reading>) {
  sent = heard.first_items(255)
  request = phone.request(id, sent)
  expect request_id(request) == id
  expect readings(request) == copy sent
}

test "a request has the documented layout" {
  request = concat(["LOC?", [0, 0, 1, 2, 1, 0, 1, 0, 5, 0xc4]])
  expect request_id(request) == 258
  expect readings(request) == [Reading { beacon: 65_541, dbm: -60 }]
}

test "a request that's cut short or has bytes left over is malformed" {
  request = phone.request(1, [Reading { beacon: 5, dbm: -60 }, Reading { beacon: 6, dbm: -70 }])
  expect readings(request[..each(0..request.size)]) is none
  expect readings(request + [0]) is none
}

test "a strength that a phone couldn't have measured is malformed" {
  expect readings(concat(["LOC?", [0, 0, 0, 1, 1, 0, 0, 0, 5, each(u8(0), 1, 127, 128)]])) is none
}

test "each doubt has its documented status" {
  expect cant_tell(7, :too_few_beacons) == phone.refusal(7, status: 2)
  expect cant_tell(7, :no_match) == phone.refusal(7, status: 3)
  expect cant_tell(7, :floor_unclear) == phone.refusal(7, status: 4)
  expect cant_tell(7, :place_unclear) == phone.refusal(7, status: 5)
}
