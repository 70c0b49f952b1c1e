// The whole service, as a function from one datagram to another.
import ./locate { locate }
import ./pattern { Pattern }
import ./survey { Survey }
import ./wire

// Returns none for a datagram that should get no reply.
pub fn respond(survey: Survey, datagram: [u8]) -> List<u8>? uses nothing {
  id = try wire.request_id(datagram)
  readings = wire.readings(datagram) else return wire.bad_request(id)
  heard = Pattern.of(readings) else return wire.bad_request(id)
  match locate(survey, heard) {
    :located(position) => wire.located(id, position)
    :cant_tell(doubt) => wire.cant_tell(id, doubt)
  }
}
