// The bytes of requests and replies. README.md has their layouts.
import ./locate { Answer, Doubt, Position }
import ./pattern { Dbm, Reading }
import ./walkways { Place }

// The marks differ so that a server never answers a reply, and two can't keep each other busy.
const request_mark = "LOC?"
const reply_mark = "LOC!"

// The mark, the request's id, and one byte: a request's count of readings, or a reply's status.
const header_size = 9
const reading_size = 5
pub const max_request_size = header_size + 255 * reading_size

// The spec functions here restate README.md's tables with its numbers, so that the claims share no
// slip with the code.
pub spec fn is_request(datagram: [u8]) -> Bool { datagram.size >= 9 and datagram[..4] == "LOC?" }

// Whether the size matches the count, and each strength is from -127 to -1.
pub spec fn is_readable(request: [u8]) -> Bool {
  request.size >= 9
    and request.size == 9 + 5 * Int(request[8])
    and every i in 0..Int(request[8]) { request[13 + 5 * i] >= 129 }
}

// The readings that a request's bytes spell out, in its order.
pub spec fn listed(request: [u8]) -> [Reading] {
  if not is_readable(request) { return [] }
  range_list(0, Int(request[8])).map(i => Reading {
    beacon: request.be32(9 + 5 * i) else 0,
    dbm: Dbm.of(Int(request[13 + 5 * i]) - 256) else -1,
  })
}

// Whether a reply has its mark, and then the id of the request.
pub spec fn is_reply_to(request: [u8], reply: [u8]) -> Bool {
  reply.size >= 9 and reply[..4] == "LOC!" and reply.be32(4) == request.be32(4)
}

// Whether a reply's status, and every field after it, is that of the answer.
pub spec fn tells(reply: [u8], answer: Answer) -> Bool {
  match answer {
    :located(Position { place, uncertainty, way_out }) => names(reply, place)
      and reply.be16(16) == u16(uncertainty)
      and reply.be16(18) == way_out.exit
      and reply.be32(20) == way_out.walk
    :cant_tell(doubt) => reply.size == 9
      and reply[8] == match doubt {
        :too_few_beacons => 2
        :no_match => 3
        :floor_unclear => 4
        :place_unclear => 5
      }
  }
}

// Whether a reply gives a position, with the place's floor, corridor and distance along it.
pub spec fn names(reply: [u8], place: Place) -> Bool {
  reply.size == 24
    and reply[8] == 0
    and i8.wrap(reply[9]) == place.corridor.floor
    and reply.be16(10) == place.corridor.id
    and reply.be32(12) == u32(place.along)
}

// Returns none if the datagram isn't a request at all.
pub fn request_id(datagram: [u8]) -> u32? {
  claim (result is not none) == is_request(datagram)
  claim if result is some(id) { datagram.be32(4) == id }

  if datagram.size < header_size or not datagram.starts_with(request_mark) { return none }
  datagram.be32(4)
}

// Returns none if the count doesn't match the size, or a strength is out of range.
pub fn readings(request: [u8]) -> List<Reading>? {
  claim if result is some(heard) { request.size == header_size + heard.size * reading_size }
  claim (result is not none) == is_readable(request)
  claim if result is some(heard) { heard == listed(request) }

  count = Int(try request.get(header_size - 1))
  if request.size != header_size + count * reading_size { return none }

  var heard = List<Reading>()
  for index in 0..count {
    at = header_size + index * reading_size
    dbm = try Dbm.of(Int(i8.wrap(request[at + 4])))
    heard.push(Reading { beacon: try request.be32(at), dbm })
  }

  heard
}

const located_status: u8 = 0
const bad_request_status: u8 = 1

table doubt_status(doubt: Doubt) -> u8 {
  :too_few_beacons => 2
  :no_match        => 3
  :floor_unclear   => 4
  :place_unclear   => 5
}

fn header(id: u32, status: u8) -> List<u8> {
  var bytes = copy reply_mark.bytes
  bytes.put_be32(id)
  bytes.push(status)
  bytes
}

pub fn bad_request(id: u32) -> List<u8> { header(id, bad_request_status) }

pub fn cant_tell(id: u32, doubt: Doubt) -> List<u8> {
  claim tells(result, :cant_tell(doubt)) and result[..4] == "LOC!" and result.be32(4) == id

  header(id, doubt_status(doubt))
}

pub fn located(id: u32, position: Position) -> List<u8> {
  claim result.size == 24 and result.be32(4) == id and result[8] == 0
  claim i8.wrap(result[9]) == position.place.corridor.floor
  claim result.be16(10) == position.place.corridor.id
  claim result.be32(12) == u32(position.place.along)
  claim result.be16(16) == u16(position.uncertainty)
  claim result.be16(18) == position.way_out.exit and result.be32(20) == position.way_out.walk

  var bytes = header(id, located_status)
  bytes.push(u8.wrap(position.place.corridor.floor))  // in two's complement
  bytes.put_be16(position.place.corridor.id)
  bytes.put_be32(u32(position.place.along))
  bytes.put_be16(u16(position.uncertainty))
  bytes.put_be16(position.way_out.exit)
  bytes.put_be32(position.way_out.walk)
  bytes
}
