// Whatever a stranger sends, and however odd the survey, nothing may panic.
import ./helpers { reply_to }
import ./passages { Length }
import ./pattern { Dbm }
import ./phone
import ./plan { CorridorEntry, ExitEntry, JunctionEntry, Plan }
import ./survey { PointEntry, SurveyFile }

// There are few beacons, so that requests and points have some in common. None means unheard.
type Strengths = [Dbm?; 6]
data Stop { is_upstairs: Bool, along: u32, strengths: Strengths }

fn scan_of(strengths: Strengths) -> List<(BeaconId, Dbm)> {
  var heard = List<(BeaconId, Dbm)>()
  for beacon, strength in strengths { heard.push((u32(beacon), strength else continue)) }
  heard
}

// Each of two floors has one corridor, which is a loop from its exit back to it.
fn survey_of(length_cm: Length, stops: [Stop]) -> Survey {
  walkways = Plan {
    junctions: [JunctionEntry { name: "0", floor: -128 }, JunctionEntry { name: "1", floor: 127 }],
    corridors: List.filled_by(2, i => CorridorEntry {
      id: u16(i),
      from: "{i}",
      to: "{i}",
      length_cm,
    }),
    exits: [ExitEntry { id: 0, at: "0", step_free: true }, ExitEntry { id: 1, at: "1" }],
  }

  var points = stops.map(stop => PointEntry {
    corridor: if stop.is_upstairs { 1 } else { 0 },
    along_cm: Int(stop.along) % (length_cm + 1),
    heard: scan_of(stop.strengths),
  })

  // So that it loads, a floor that heard anything has a beacon of its own, which no phone hears.
  for id in [u16(0), 1] {
    point = points.first_where(it => it.corridor == id and it.heard != []) else continue
    points.push(PointEntry { ..point, heard: [(100 + u32(id), -60)] })
  }

  Survey.of(SurveyFile { walkways, points })
}

test "every request is answered under its id, in no more bytes than it has" (
  length: Length,
  first: Stop,
  more: List<Stop>,
  id: u32,
  strengths: Strengths,
  junk: List<u8>,
) {
  survey = survey_of(length, more + [first])
  requests = [
    phone.request(scan_of(strengths), id),
    phone.request(scan_of(first.strengths), id),
    phone.request(scan_of(first.strengths) + scan_of(strengths), id),
    phone.way_request(scan_of(strengths) + scan_of(first.strengths), size: 0, id: id),
    phone.request([], id)[..8] + [u8(junk.size / 5 % 256)] + junk,
    phone.way_request(scan_of(first.strengths), u8(id % 4), u16(id / 4 % 3), junk.size, id),
    phone.way_request(scan_of(strengths), size: 0, id: id)[..9] + junk,
  ]
  for request in requests {
    expect respond(survey, request) is some(reply)
      and reply.be32(4) == id
      and reply.size <= request.size
  }
}

test "the reply to what a point heard is on that point's floor, or is no position at all" (
  length: Length,
  first: Stop,
  more: List<Stop>,
) {
  reply = reply_to(survey_of(length, more + [first]), phone.request(scan_of(first.strengths)))
  expect reply[8] != 0 or i8.wrap(reply[9]) == if first.is_upstairs { 127 } else { -128 }
}

test "one point upstairs that sounds like nineteen downstairs leaves the floor unclear" {
  upstairs = Stop { is_upstairs: true, along: 0, strengths: [none, none, -1, -1, -1, -1] }
  survey = survey_of(1, List.filled(19, Stop { ..upstairs, is_upstairs: false }) + [upstairs])
  expect respond(survey, phone.request(scan_of(upstairs.strengths))) == phone.refusal(4)
}
