// The whole service, as a function from one datagram to another.
import ./locate { locate }
import ./pattern { Pattern, is_fainter_by }
import ./survey { Survey }
import ./wire

// Returns none for a datagram that should get no reply.
pub fn respond(survey: Survey, datagram: [u8]) -> List<u8>? uses nothing {
  // A sender's address can be forged, so a larger reply could be used to flood someone else.
  claim if result is some(reply) { reply.size <= datagram.size }
  claim if result is some(reply) and reply[8] == 0 { names_a_walkway(reply, survey) }

  id = try wire.request_id(datagram)
  readings = wire.readings(datagram) else return wire.bad_request(id)
  heard = Pattern.of(readings) else return wire.bad_request(id)
  match locate(survey, heard) {
    :located(position) => wire.located(id, position)
    :cant_tell(doubt) => wire.cant_tell(id, doubt)
  }
}

// Whether a reply's corridor exists, is on the reply's floor, and is long enough for its place.
spec fn names_a_walkway(reply: [u8], survey: Survey) -> Bool {
  reply.size == 24 and any corridor in survey.walkways.corridors.values() {
    i8.wrap(reply[9]) == corridor.floor
      and reply.be16(10) == corridor.id
      and reply.be32(12) is some(along)
      and along <= corridor.length
  }
}

pub proof fn reordering_never_changes_the_reply(survey: Survey, a: [u8], b: [u8]) {
  require wire.request_id(a) == wire.request_id(b)
  require wire.readings(a) is some(first)
    and wire.readings(b) is some(second)
    and is_permutation(first, second)

  claim respond(survey, a) == respond(survey, b)

  if wire.readings(a) is some(first) and wire.readings(b) is some(second) {
    pattern.order_is_ignored(first, second)
  }
}

pub proof fn a_fainter_phone_gets_the_same_reply(survey: Survey, a: [u8], b: [u8], loss: Int) {
  require wire.request_id(a) == wire.request_id(b)
  require wire.readings(a) is some(faint)
    and wire.readings(b) is some(loud)
    and is_fainter_by(loss, faint, loud)

  claim respond(survey, a) == respond(survey, b)

  if wire.readings(a) is some(faint) and wire.readings(b) is some(loud) {
    pattern.faintness_is_ignored(loss, faint, loud)
  }
}
