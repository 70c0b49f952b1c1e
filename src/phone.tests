// The phone's side of the protocol, written from README.md.
import cursor
import ./pattern { Reading }

pub fn request(id: u32, heard: [Reading]) -> List<u8> {
  var bytes = copy "LOC?".bytes
  bytes.put_be32(id)
  bytes.push(u8(heard.size))
  for reading in heard {
    bytes.put_be32(reading.beacon)
    bytes.push(u8(256 + reading.dbm))
  }

  bytes
}

pub fn refusal(id: u32, status: u8) -> List<u8> { concat(["LOC!", id.be_bytes(), [status]]) }

// A reply with a position, in words.
pub fn describe(reply: [u8]) -> Text {
  var fields = cursor.new(reply)
  expect fields.bytes(4) == "LOC!"
  id = fields.be32()
  expect fields.u8() == 0
  place = "floor {i8.wrap(fields.u8())}, corridor {fields.be16()}, {fields.be32()}±{fields.be16()}"
  way_out = "exit {fields.be16()} in {fields.be32()}"
  expect fields.is_at_end()
  "{id}: {place}, {way_out}"
}
