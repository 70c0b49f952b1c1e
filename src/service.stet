// The whole service, as a function from one datagram to another.
part proofs/service

import ./directions { Route, Wishes, route }
import ./locate { Position, locate }
import ./pattern { BeaconId, Pattern, Reading, Signal, has_no_repeats, is_fainter_by }
import ./place { Place }
import ./scans { is_near_the_mean, lists }
import ./steps { is_near_only_by_steps, is_too_near_steps }
import ./survey { Survey }
import ./wire { asks_the_way, is_readable, is_reply_to, is_request, listed, wished }

// Returns none for a datagram that should get no reply.
pub fn respond(survey: Survey, datagram: [u8]) -> List<u8>? uses nothing {
  claim (result is not none) == is_request(datagram)
  claim if result is some(reply) { is_reply_to(datagram, reply) }
  claim if result is some(reply) { (reply[8] == 1) == not is_readable(datagram) }
  claim if result is some(reply) and is_readable(datagram) {
    (reply[8] == 6) == is_exit_unknown(survey, wished(datagram))
  }

  claim if result is some(reply) and is_readable(datagram) and reply[8] != 6 {
    (reply[8] == 2) == (known_beacons(survey, listed(datagram)).size < 4)
  }

  // A sender's address can be forged, so a larger reply could be used to flood someone else.
  claim if result is some(reply) { reply.size <= datagram.size }
  claim if result is some(reply) and reply[8] == 0 { names_a_walkway(reply, survey) }
  claim if result is some(reply) and reply[8] == 0 and wished(datagram) == Wishes {} {
    names_the_nearest_exit(reply, survey)
  }

  // Nobody gets a step-free route if steps may lie between them and its start.
  claim if result is some(reply) and reply[8] == 0 and wished(datagram).is_step_free {
    names_a_place_clear_of_steps(reply, survey)
  }

  // So whatever `locate` and `route` claim of their answers is true of the reply's bytes.
  claim if result is some(reply) and is_readable(datagram) and reply[8] != 6 {
    heard = heard_in(survey, listed(datagram))
    if asks_the_way(datagram) and locate(survey, heard) is :located(position) {
      if wished(datagram).is_step_free
          and is_near_only_by_steps(survey.walkways, position.place, position.uncertainty) {
        reply.size == 9 and reply[8] == 8
      } else {
        gives(
          reply,
          position,
          route(survey.walkways, position.place, wished(datagram)),
          datagram.size,
        )
      }
    } else {
      wire.tells(reply, locate(survey, heard))
    }
  }

  // With no option, a shopper who can be located gets a route, with the exit and walk of `LOC?`.
  claim if result is some(reply)
      and is_readable(datagram)
      and wished(datagram) == Wishes {}
      and locate(survey, heard_in(survey, listed(datagram))) is :located(position) {
    reply[8] == 0
      and reply.be16(18) == position.way_out.exit
      and reply.be32(20) == position.way_out.walk
  }

  to = try wire.heading(datagram)
  wire.Body { readings, wishes } = wire.body(datagram) else return wire.bad_request(to)
  heard = heard_in(survey, readings)
  if wishes?.exit is some(chosen) and not survey.walkways.exits.any(it => it.id == chosen) {
    return wire.unknown_exit(to)
  }

  position = match locate(survey, heard) {
    :located(position) => position
    :cant_tell(doubt) => return wire.cant_tell(to, doubt)
  }

  prove heard.signals.count(it => survey.has(it.beacon)) >= 4
  prove readings.size >= 4
  asked = wishes else return wire.located(to, position)
  if asked.is_step_free
      and is_too_near_steps(survey.walkways, position.place, position.uncertainty) {
    return wire.too_near_steps(to)
  }

  found = route(survey.walkways, position.place, asked) else return wire.no_route(to)
  wire.directions(to, position, found, datagram.size)
}

// Readings with no repeats are used as they are, which is quicker. Otherwise the beacons that
// aren't in the survey are left out first, so that they can't decide which way a half is rounded.
fn heard_in(survey: Survey, readings: [Reading]) -> Pattern {
  claim never panics
  claim counts_each_beacon_once(result, survey, readings)
  claim result.signals.count(it => survey.has(it.beacon)) == known_beacons(survey, readings).size
  claim if has_no_repeats(readings) {
    Pattern.of(readings) == result
  } else {
    Pattern.of(scans.averaged(known_in(survey, readings))) == result
  }

  proof pattern.only_repeats_are_refused(readings)
  if Pattern.of(readings) is some(heard) {
    proof lone_readings_count_once(survey, readings, heard)
    proof known_beacons_are_counted(survey, readings, heard)
    return heard
  }

  means = scans.averaged(known_in(survey, readings))
  proof scans.each_beacon_has_one_mean(known_in(survey, readings))
  proof pattern.only_repeats_are_refused(means)
  heard = Pattern.of(means) else panic("each beacon has one mean")
  proof means_count_once(survey, readings, means, heard)
  proof known_beacons_are_counted(survey, readings, heard)  // The count follows, as it does above.
  heard
}

fn known_in(survey: Survey, readings: [Reading]) -> List<Reading> {
  claim result == readings.filter(it => survey.has(it.beacon))

  readings.filter(it => survey.knows(it.beacon))
}

// Whether the pattern has each known beacon that's listed, has none twice, and has each within half
// a dB of its mean.
spec fn counts_each_beacon_once(heard: Pattern, survey: Survey, readings: [Reading]) -> Bool {
  heard.signals.all_distinct(it => it.beacon)
    and readings.all(it => not survey.has(it.beacon) or heard.has(it.beacon))
    and any faintest: Int { has_the_means(heard, faintest, readings) }
}

spec fn has_the_means(heard: Pattern, faintest: Int, readings: [Reading]) -> Bool {
  heard.signals.all(it => is_near_the_mean(faintest + it.level, it.beacon, readings))
}

// The survey's beacons that are listed, each of them once.
spec fn known_beacons(survey: Survey, readings: [Reading]) -> [BeaconId] {
  claim result.size <= readings.size and result.all_distinct(it => it)
  claim every beacon: BeaconId {
    result.has(beacon) == (survey.has(beacon) and lists(readings, beacon))
  }

  last = readings.last() else return []
  before = known_beacons(survey, readings[..readings.size - 1])
  if survey.has(last.beacon) and not before.has(last.beacon) {
    before + [last.beacon]
  } else {
    before
  }
}

spec fn is_exit_unknown(survey: Survey, wishes: Wishes) -> Bool {
  wishes.exit is some(chosen) and every exit in survey.walkways.exits { exit.id != chosen }
}

// Whether a reply has the position and the route, or says that there's no route.
spec fn gives(reply: [u8], position: Position, found: Route?, room: Int) -> Bool {
  way = found else return reply.size == 9 and reply[8] == 7
  wire.tells_the_way(reply, position, way, room)
}

// Whether a reply's corridor exists, is on the reply's floor, and is long enough for its place.
spec fn names_a_walkway(reply: [u8], survey: Survey) -> Bool {
  reply.size >= 24 and any corridor in survey.walkways.corridors.values() {
    i8.wrap(reply[9]) == corridor.floor
      and reply.be16(10) == corridor.id
      and reply.be32(12) is some(along)
      and along <= corridor.length
  }
}

// Whether a reply's exit is the reply's walk from the reply's place, and no exit is nearer.
spec fn names_the_nearest_exit(reply: [u8], survey: Survey) -> Bool {
  reply.be16(18) is some(exit) and reply.be32(20) is some(walk) and any place: Place {
    wire.names(reply, place)
      and survey.walkways.contains(place)
      and survey.walkways.is_nearest_exit(place, exit, walk)
  }
}

// Whether no corridor on the reply's floor is within the reply's uncertainty only by steps.
spec fn names_a_place_clear_of_steps(reply: [u8], survey: Survey) -> Bool {
  reply.be16(16) is some(uncertainty) and any place: Place {
    wire.names(reply, place)
      and survey.walkways.contains(place)
      and not is_near_only_by_steps(survey.walkways, place, uncertainty)
  }
}

spec fn differ_only_in_readings(a: [u8], b: [u8]) -> Bool {
  a.size >= 9 and a.size == b.size and a[..8] == b[..8] and wished(a) == wished(b)
}

pub proof fn reordering_never_changes_the_reply(survey: Survey, a: [u8], b: [u8]) {
  require is_readable(a), is_readable(b), differ_only_in_readings(a, b)
  require is_permutation(listed(a), listed(b))

  claim if respond(survey, a) returns to_a {
    if respond(survey, b) returns to_b { to_a == to_b }
  }

  hearing_ignores_order(survey, listed(a), listed(b))
  the_reply_follows_what_is_heard(survey, a, b)
}

pub proof fn a_fainter_phone_gets_the_same_reply(survey: Survey, a: [u8], b: [u8], loss: Int) {
  require is_readable(a), is_readable(b), differ_only_in_readings(a, b)
  require is_fainter_by(loss, listed(a), listed(b))

  claim if respond(survey, a) returns to_a {
    if respond(survey, b) returns to_b { to_a == to_b }
  }

  hearing_ignores_faintness(survey, loss, listed(a), listed(b))
  the_reply_follows_what_is_heard(survey, a, b)
}
