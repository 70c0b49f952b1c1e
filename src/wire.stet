// The bytes of requests and replies. README.md has their layouts.
import ./directions { Route, Wishes }
import ./locate { Answer, Doubt, Position }
import ./pattern { Dbm, Reading }
import ./place { Place }
import ./signposts { Direction, Leg, LegKind }

// The marks differ so that a server never answers a reply, and two can't keep each other busy.
pub table Question | request_mark: Str | reply_mark: Str {
  location         | "LOC?"            | "LOC!"
  way              | "WAY?"            | "WAY!"
}

// The mark, the request's id, and one byte: a request's count of readings, or a reply's status.
const header_size = 9
const reading_size = 5
pub const max_request_size = header_size + 255 * reading_size

// A request for the way has its options and an exit after its readings.
const wishes_size = 3
const chosen_exit_option: u8 = 1
const step_free_option: u8 = 2

// A reply with directions has a position and a count before its legs.
const legs_start = 28
const leg_size = 9

// The spec functions here restate README.md's tables with its numbers, so that the claims share no
// slip with the code.
pub spec fn is_request(datagram: [u8]) -> Bool {
  datagram.size >= 9 and (datagram[..4] == "LOC?" or datagram[..4] == "WAY?")
}

pub spec fn asks_the_way(request: [u8]) -> Bool { request.size >= 9 and request[..4] == "WAY?" }

// Whether the readings are all there, each strength is from -127 to -1, and what follows is right.
pub spec fn is_readable(request: [u8]) -> Bool {
  request.size >= 9
    and request.size >= 9 + 5 * Int(request[8])
    and ends_well(request, 9 + 5 * Int(request[8]))
    and every i in 0..Int(request[8]) { request[13 + 5 * i] >= 129 }
}

// Whether the readings, which stop at `end`, are followed by nothing, or in `WAY?` by options of up
// to 3, an exit and zeros.
spec fn ends_well(request: [u8], end: Size) -> Bool {
  if not asks_the_way(request) { return request.size == end }
  request.size >= end + 3
    and request[end] <= 3
    and every i in end + 3..request.size { request[i] == 0 }
}

// The options and exit that a request's bytes spell out.
pub spec fn wished(request: [u8]) -> Wishes {
  if not (asks_the_way(request) and is_readable(request)) { return Wishes {} }
  end = 9 + 5 * Int(request[8])
  Wishes {
    exit: if request[end] is 1 | 3 { request.be16(end + 1) } else { none },
    is_step_free: request[end] is 2 | 3,
  }
}

// The readings that a request's bytes spell out, in its order.
pub spec fn listed(request: [u8]) -> [Reading] {
  if not is_readable(request) { return [] }
  range_list(0, Int(request[8])).map(i => Reading {
    beacon: request.be32(9 + 5 * i) else 0,
    dbm: Dbm.of(Int(request[13 + 5 * i]) - 256) else -1,
  })
}

// Whether a reply has its mark, and then the id of the request.
pub spec fn is_reply_to(request: [u8], reply: [u8]) -> Bool {
  reply.size >= 9
    and (if asks_the_way(request) { reply[..4] == "WAY!" } else { reply[..4] == "LOC!" })
    and reply.be32(4) == request.be32(4)
}

// Whether a reply's status, and every field after it, is that of the answer.
pub spec fn tells(reply: [u8], answer: Answer) -> Bool {
  match answer {
    :located(Position { place, uncertainty, way_out }) => reply.size == 24
      and names(reply, place)
      and reply.be16(16) == u16(uncertainty)
      and reply.be16(18) == way_out.exit
      and reply.be32(20) == way_out.walk
    :cant_tell(doubt) => reply.size == 9
      and reply[8] == match doubt {
        :too_few_beacons => 2
        :no_match => 3
        :floor_unclear => 4
        :place_unclear => 5
      }
  }
}

// Whether a reply gives a position, with the place's floor, corridor and distance along it.
pub spec fn names(reply: [u8], place: Place) -> Bool {
  reply.size >= 24
    and reply[8] == 0
    and i8.wrap(reply[9]) == place.corridor.floor
    and reply.be16(10) == place.corridor.id
    and reply.be32(12) == u32(place.along)
}

// Whether a reply has the position, the route's exit, walk and number of legs, and as many of its
// first legs as fit in `room` bytes.
pub spec fn tells_the_way(reply: [u8], position: Position, route: Route, room: Int) -> Bool {
  carried = min(route.legs.size, (room - 28) / 9)
  reply.size == 28 + 9 * carried
    and names(reply, position.place)
    and reply.be16(16) == u16(position.uncertainty)
    and reply.be16(18) == route.way_out.exit
    and reply.be32(20) == route.way_out.walk
    and reply.be32(24) is some(count)
    and count == route.legs.size
    and every i in 0..carried { has_leg(reply, 28 + 9 * i, route.legs[i]) }
}

spec fn has_leg(reply: [u8], at: Int, leg: Leg) -> Bool {
  kind = match leg.kind {
    :corridor => 0
    :stairs => 1
    :escalator => 2
    :lift => 3
    :ramp => 4
  }

  0 <= at <= reply.size - 9
    and reply[at] == kind
    and reply.be16(at + 1) == leg.number
    and reply[at + 3] == (if leg.direction == :towards_to { 0 } else { 1 })
    and i8.wrap(reply[at + 4]) == leg.floor
    and reply.be32(at + 5) == u32(leg.length)
}

// What a request asks, and its id, which is all that a reply repeats.
pub data Heading { question: Question, id: u32 }

// Returns none if the datagram isn't a request at all.
pub fn heading(datagram: [u8]) -> Heading? {
  claim (result is not none) == is_request(datagram)
  claim if result is some(Heading { question, id }) {
    (question == :way) == asks_the_way(datagram) and datagram.be32(4) == id
  }

  if datagram.size < header_size { return none }
  question = try Question.all.first_where(it => datagram.starts_with(it.request_mark))
  Heading { question, id: try datagram.be32(4) }
}

// `wishes` is none in a request for the location alone.
pub data Body { readings: List<Reading>, wishes: Wishes? }

// Returns none if the request is malformed.
pub fn body(request: [u8]) -> Body? {
  claim (result is not none) == is_readable(request)
  claim if result is some(Body { readings, wishes }) {
    readings == listed(request)
      and request.size >= header_size + readings.size * reading_size
      and wishes == if asks_the_way(request) { some(wished(request)) } else { none }
  }

  count = Int(try request.get(header_size - 1))
  rest = try request.slice(header_size + count * reading_size, request.size)
  readings = try read_readings(request, count)
  if request.starts_with(Question.way.request_mark) {
    return Body { readings, wishes: some(try read_wishes(rest)) }
  }

  if rest.is_empty() { Body { readings, wishes: none } } else { none }
}

// Returns none if a strength is out of range.
fn read_readings(request: [u8], count: Size) -> List<Reading>? {
  var heard = List<Reading>()
  for index in 0..count {
    at = header_size + index * reading_size
    dbm = try Dbm.of(Int(i8.wrap(request[at + 4])))
    heard.push(Reading { beacon: try request.be32(at), dbm })
  }

  heard
}

// `rest` is all that follows the readings.
fn read_wishes(rest: [u8]) -> Wishes? {
  (options, exit) = (try rest.first(), try rest.be16(1))
  if options > (chosen_exit_option | step_free_option) { return none }
  if rest[wishes_size..].any(padding => padding != 0) { return none }
  Wishes {
    exit: if (options & chosen_exit_option) != 0 { exit } else { none },
    is_step_free: (options & step_free_option) != 0,
  }
}

const located_status: u8 = 0
const bad_request_status: u8 = 1
const unknown_exit_status: u8 = 6
const no_route_status: u8 = 7
const too_near_steps_status: u8 = 8

table doubt_status(doubt: Doubt) -> u8 {
  :too_few_beacons => 2
  :no_match        => 3
  :floor_unclear   => 4
  :place_unclear   => 5
}

table kind_code(kind: LegKind) -> u8 {
  :corridor  => 0
  :stairs    => 1
  :escalator => 2
  :lift      => 3
  :ramp      => 4
}

table direction_code(direction: Direction) -> u8 {
  :towards_to   => 0
  :towards_from => 1
}

// Whether a reply has the mark and the id for a request with that heading.
pub spec fn is_headed(reply: [u8], to: Heading) -> Bool {
  reply.size >= 9
    and (if to.question == :way { reply[..4] == "WAY!" } else { reply[..4] == "LOC!" })
    and reply.be32(4) == to.id
}

fn header(to: Heading, status: u8) -> List<u8> {
  claim is_headed(result, to) and result.size == 9 and result[8] == status

  var bytes = copy to.question.reply_mark.bytes
  bytes.put_be32(to.id)
  bytes.push(status)
  bytes
}

pub fn bad_request(to: Heading) -> List<u8> { header(to, bad_request_status) }
pub fn unknown_exit(to: Heading) -> List<u8> { header(to, unknown_exit_status) }
pub fn no_route(to: Heading) -> List<u8> { header(to, no_route_status) }
pub fn too_near_steps(to: Heading) -> List<u8> { header(to, too_near_steps_status) }

pub fn cant_tell(to: Heading, doubt: Doubt) -> List<u8> {
  claim tells(result, :cant_tell(doubt)) and is_headed(result, to)

  header(to, doubt_status(doubt))
}

pub fn located(to: Heading, position: Position) -> List<u8> {
  claim result.size == 24 and is_headed(result, to) and result[8] == 0
  claim i8.wrap(result[9]) == position.place.corridor.floor
  claim result.be16(10) == position.place.corridor.id
  claim result.be32(12) == u32(position.place.along)
  claim result.be16(16) == u16(position.uncertainty)
  claim result.be16(18) == position.way_out.exit and result.be32(20) == position.way_out.walk

  var bytes = header(to, located_status)
  bytes.push(u8.wrap(position.place.corridor.floor))  // in two's complement
  bytes.put_be16(position.place.corridor.id)
  bytes.put_be32(u32(position.place.along))
  bytes.put_be16(u16(position.uncertainty))
  bytes.put_be16(position.way_out.exit)
  bytes.put_be32(position.way_out.walk)
  bytes
}

// The reply has as many of the route's legs as fit in `room` bytes.
pub fn directions(to: Heading, position: Position, route: Route, room: Size) -> List<u8> {
  proved require room >= legs_start
  claim is_headed(result, to) and tells_the_way(result, position, route, room)

  var bytes = located(to, Position { ..position, way_out: route.way_out })
  bytes.put_be32(u32(route.legs.size))
  spec head = bytes
  for done, leg in route.legs.first_items((room - legs_start) / leg_size) {
    invariant bytes.size == 28 + 9 * done and bytes[..28] == head
    invariant every i in 0..done { has_leg(bytes, 28 + 9 * i, route.legs[i]) }

    bytes.push(kind_code(leg.kind))
    bytes.put_be16(leg.number)
    bytes.push(direction_code(leg.direction))
    bytes.push(u8.wrap(leg.floor))
    bytes.put_be32(u32(leg.length))
  }

  bytes
}
