// The whole service, as a function from one datagram to another.
import ./locate { locate }
import ./pattern { Pattern, has_no_repeats, is_fainter_by }
import ./survey { Survey }
import ./walkways { Place }
import ./wire { is_readable, is_reply_to, is_request, listed }

// Returns none for a datagram that should get no reply.
pub fn respond(survey: Survey, datagram: [u8]) -> List<u8>? uses nothing {
  claim (result is not none) == is_request(datagram)
  claim if result is some(reply) { is_reply_to(datagram, reply) }
  claim if result is some(reply) { (reply[8] == 1) == not is_well_formed(datagram) }
  claim if result is some(reply) and is_well_formed(datagram) {
    (reply[8] == 2) == (listed(datagram).count(reading => survey.has(reading.beacon)) < 4)
  }

  // A sender's address can be forged, so a larger reply could be used to flood someone else.
  claim if result is some(reply) { reply.size <= datagram.size }
  claim if result is some(reply) and reply[8] == 0 { names_a_walkway(reply, survey) }
  claim if result is some(reply) and reply[8] == 0 { names_the_nearest_exit(reply, survey) }

  // So whatever `locate` claims of its answer is true of the reply's bytes.
  claim if result is some(reply)
      and Pattern.of(listed(datagram)) is some(heard)
      and is_readable(datagram) {
    wire.tells(reply, locate(survey, heard))
  }

  id = try wire.request_id(datagram)
  readings = wire.readings(datagram) else return wire.bad_request(id)
  proof pattern.only_repeats_are_refused(readings)
  heard = Pattern.of(readings) else return wire.bad_request(id)
  proof pattern.counts_are_kept(readings, beacon => survey.has(beacon))
  prove heard.signals.count(it => survey.has(it.beacon))
    == listed(datagram).count(it => survey.has(it.beacon))
  match locate(survey, heard) {
    :located(position) => wire.located(id, position)
    :cant_tell(doubt) => wire.cant_tell(id, doubt)
  }
}

spec fn is_well_formed(request: [u8]) -> Bool {
  is_readable(request) and has_no_repeats(listed(request))
}

// Whether a reply's corridor exists, is on the reply's floor, and is long enough for its place.
spec fn names_a_walkway(reply: [u8], survey: Survey) -> Bool {
  reply.size == 24 and any corridor in survey.walkways.corridors.values() {
    i8.wrap(reply[9]) == corridor.floor
      and reply.be16(10) == corridor.id
      and reply.be32(12) is some(along)
      and along <= corridor.length
  }
}

// Whether a reply's exit is the reply's walk from the reply's place, and no exit is nearer.
spec fn names_the_nearest_exit(reply: [u8], survey: Survey) -> Bool {
  reply.be16(18) is some(exit) and reply.be32(20) is some(walk) and any place: Place {
    wire.names(reply, place)
      and survey.walkways.contains(place)
      and survey.walkways.is_nearest_exit(place, exit, walk)
  }
}

pub proof fn reordering_never_changes_the_reply(survey: Survey, a: [u8], b: [u8]) {
  require is_readable(a), is_readable(b), a[..8] == b[..8]
  require is_permutation(listed(a), listed(b))

  claim respond(survey, a) == respond(survey, b)

  if wire.readings(a) is some(first) and wire.readings(b) is some(second) {
    pattern.order_is_ignored(first, second)
  }
}

pub proof fn a_fainter_phone_gets_the_same_reply(survey: Survey, a: [u8], b: [u8], loss: Int) {
  require is_readable(a), is_readable(b), a[..8] == b[..8]
  require is_fainter_by(loss, listed(a), listed(b))

  claim respond(survey, a) == respond(survey, b)

  if wire.readings(a) is some(faint) and wire.readings(b) is some(loud) {
    pattern.faintness_is_ignored(loss, faint, loud)
  }
}
