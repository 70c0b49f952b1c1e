// The phone's side of the protocol, written from README.md.
import cursor
import ./pattern { Reading }

pub fn request(id: u32, heard: [Reading]) -> List<u8> {
  var bytes = copy "LOC?".bytes
  bytes.put_be32(id)
  bytes.push(u8(heard.size))
  for reading in heard {
    bytes.put_be32(reading.beacon)
    bytes.push(u8(256 + reading.dbm))
  }

  bytes
}

// It's padded to `size`, if it would be any smaller.
pub fn way_request(id: u32, heard: [Reading], options: u8, exit: u16, size: Size) -> List<u8> {
  var bytes = concat(["WAY?", request(id, heard)[4..], [options], exit.be_bytes()])
  bytes.grow_to(size, 0)
  bytes
}

pub fn refusal(id: u32, status: u8, mark: Str = "LOC!") -> List<u8> {
  concat([mark, id.be_bytes(), [status]])
}

// A reply with a position, in words.
pub fn describe(reply: [u8]) -> Text {
  var fields = cursor.new(reply)
  expect fields.bytes(4) == "LOC!"
  id = fields.be32()
  expect fields.u8() == 0
  place = "floor {i8.wrap(fields.u8())}, corridor {fields.be16()}, {fields.be32()}±{fields.be16()}"
  way_out = "exit {fields.be16()} in {fields.be32()}"
  expect fields.is_at_end()
  "{id}: {place}, {way_out}"
}

// A reply with directions, in words. Each leg is (kind, number, direction, floor, length).
pub fn describe_way(reply: [u8]) -> Text {
  expect reply[..4] == "WAY!"
  var words = describe(concat(["LOC!", reply[4..24]])), fields = cursor.new(reply[24..])
  words.add(", by {fields.be32()}:")
  while not fields.is_at_end() {
    words.add(" {(fields.u8(), fields.be16(), fields.u8(), i8.wrap(fields.u8()), fields.be32())}")
  }

  words
}
