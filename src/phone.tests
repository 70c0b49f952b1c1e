// The phone's side of the protocol, written from README.md.
import cursor
import ./pattern { BeaconId, Dbm }

// A request has this id, unless its test gives another.
const usual_id: u32 = 7

// The options of a request for the way.
pub const chosen: u8 = 1
pub const step_free: u8 = 2

pub fn request(heard: [(BeaconId, Dbm)], id: u32 = usual_id) -> List<u8> {
  var bytes = copy "LOC?".bytes
  bytes.put_be32(id)
  bytes.push(u8(heard.size))
  for (beacon, dbm) in heard {
    bytes.put_be32(beacon)
    bytes.push(u8(256 + dbm))
  }

  bytes
}

// It's padded to `size`, if it would be any smaller.
pub fn way_request(
  heard: [(BeaconId, Dbm)],
  options: u8 = 0,
  exit: u16 = 0,
  size: Size = 100,
  id: u32 = usual_id,
) -> List<u8> {
  var bytes = concat(["WAY?", request(heard, id)[4..], [options], exit.be_bytes()])
  bytes.grow_to(size, 0)
  bytes
}

pub fn refusal(status: u8, id: u32 = usual_id) -> List<u8> {
  concat(["LOC!", id.be_bytes(), [status]])
}

pub fn way_refusal(status: u8) -> List<u8> { concat(["WAY!", usual_id.be_bytes(), [status]]) }

// A reply with a position, in words, with distances in centimetres.
pub fn describe(reply: [u8], id: u32 = usual_id) -> Text {
  var fields = cursor.new(reply)
  expect fields.bytes(4) == "LOC!"
  expect fields.be32() == id
  expect fields.u8() == 0
  place = "floor {i8.wrap(fields.u8())}, corridor {fields.be16()}, {fields.be32()}±{fields.be16()}"
  way_out = "exit {fields.be16()} in {fields.be32()}"
  expect fields.is_at_end()
  "{place}, {way_out}"
}

// A reply with directions, in words. Each leg is (kind, number, direction, floor, length).
pub fn describe_way(reply: [u8], id: u32 = usual_id) -> Text {
  expect reply[..4] == "WAY!"
  var words = describe(concat(["LOC!", reply[4..24]]), id), fields = cursor.new(reply[24..])
  words.add(", by {fields.be32()}:")
  while not fields.is_at_end() {
    words.add(" {(fields.u8(), fields.be16(), fields.u8(), i8.wrap(fields.u8()), fields.be32())}")
  }

  words
}
