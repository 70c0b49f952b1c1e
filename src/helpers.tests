// Small helpers that the tests share. They write a scan as pairs of a beacon and its strength.
import ./locate { Answer, locate }
import ./pattern { BeaconId, Dbm, Pattern, Reading }
import ./phone
import ./place { Along, CorridorId, Place }
import ./service { respond }
import ./survey { Survey }
import ./walkways { Walkways }
import ./wire

pub fn readings_of(heard: [(BeaconId, Dbm)]) -> List<Reading> {
  heard.map(((beacon, dbm)) => Reading { beacon, dbm })
}

pub fn pattern_of(heard: [(BeaconId, Dbm)]) -> Pattern {
  Pattern.of(readings_of(heard)) else panic("a repeated beacon")
}

// How a surveyor heard a beacon, and how far from that a phone heard it, for generated tests.
pub type Usual = Int where -85 <= it <= -50
pub type Noise = Int where -4 <= it <= 4
pub data Heard { dbm: Usual, noise: Noise }

pub fn place_in(walkways: Walkways, id: CorridorId, along: Along) -> Place {
  corridor = walkways.corridors.get(id) else panic("no such corridor")
  if along > corridor.length { panic("past the end") }
  Place(corridor, along)
}

pub fn reply_to(survey: Survey, datagram: [u8]) -> List<u8> {
  respond(survey, datagram) else panic("no reply")
}

// The reply to a request for the way, in words.
pub fn way(survey: Survey, datagram: [u8]) -> Text {
  phone.describe_way(reply_to(survey, datagram))
}

// The reply to `LOC?`.
pub fn location(survey: Survey, heard: [(BeaconId, Dbm)]) -> List<u8> {
  reply_to(survey, phone.request(heard))
}

pub fn answer(survey: Survey, heard: [(BeaconId, Dbm)]) -> Answer {
  locate(survey, pattern_of(heard))
}

// The answer in words: the name of its doubt, or the position as the phone describes it.
pub fn ask(survey: Survey, heard: [(BeaconId, Dbm)]) -> Text {
  match answer(survey, heard) {
    :cant_tell(doubt) => doubt.name
    :located(position) =>
      phone.describe(wire.located(wire.Heading { question: :location, id: 0 }, position), id: 0)
  }
}
