// The bytes of requests and replies. README.md has their layouts.
import ./pattern { Dbm, Reading }

// The marks differ so that a server never answers a reply, and two can't keep each other busy.
const request_mark = "LOC?"
const reply_mark = "LOC!"

// The mark, the request's id, and one byte: a request's count of readings, or a reply's status.
const header_size = 9
const reading_size = 5
pub const max_request_size = header_size + 255 * reading_size

// Returns none if the datagram isn't a request at all.
pub fn request_id(datagram: [u8]) -> u32? {
  if datagram.size < header_size or not datagram.starts_with(request_mark) { return none }
  datagram.be32(4)
}

// Returns none if the count doesn't match the size, or a strength is out of range.
pub fn readings(request: [u8]) -> List<Reading>? {
  count = Int(try request.get(header_size - 1))
  if request.size != header_size + count * reading_size { return none }

  var heard = List<Reading>()
  for index in 0..count {
    at = header_size + index * reading_size
    dbm = try Dbm.of(Int(i8.wrap(request[at + 4])))
    heard.push(Reading { beacon: try request.be32(at), dbm })
  }

  heard
}

pub table Refusal | status: u8 {
  bad_request     | 1
  too_few_beacons | 2
}

pub fn reply(id: u32, refusal: Refusal) -> List<u8> {
  var bytes = copy reply_mark.bytes
  bytes.put_be32(id)
  bytes.push(refusal.status)
  bytes
}
