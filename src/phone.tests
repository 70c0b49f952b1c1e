// The phone's side of the protocol, written from README.md.
import ./pattern { Reading }

pub fn request(id: u32, heard: [Reading]) -> List<u8> {
  var bytes = copy "LOC?".bytes
  bytes.put_be32(id)
  bytes.push(u8(heard.size))
  for reading in heard {
    bytes.put_be32(reading.beacon)
    bytes.push(u8(256 + reading.dbm))
  }

  bytes
}

pub fn refusal(id: u32, status: u8) -> List<u8> { concat(["LOC!", id.be_bytes(), [status]]) }
