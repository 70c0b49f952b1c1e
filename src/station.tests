// A made-up station with a model of its radio, which knows where each shopper really is. It has two
// floors with the same grid of corridors, one right above the other.
import random { Rng }
import ./pattern { BeaconId, Dbm, Reading }
import ./place { CorridorId, Place }
import ./plan { CorridorEntry, ExitEntry, JunctionEntry, Plan, StairsEntry }
import ./survey { PointEntry, Survey, SurveyFile }

const side = 3  // junctions along each side of a floor
const corridor_length = 4800
const beacon_spacing = 1200
const survey_spacing = 400
const faintest_audible = -95.0

// In metres.
pub data Spot { floor: Int, x: F64, y: F64 }

// A beacon's id is its position in `beacons`.
pub data Station { survey: Survey, beacons: List<Spot> }

fn junction_spot(junction: Int) -> Spot {
  block = F64(corridor_length) / 100.0
  Spot {
    floor: -1 - junction / (side * side),
    x: block * F64(junction % side),
    y: block * F64(junction / side % side),
  }
}

fn between(from: Int, to: Int, along: Int) -> Spot {
  (a, b, share) = (junction_spot(from), junction_spot(to), F64(along) / F64(corridor_length))
  Spot { floor: a.floor, x: a.x + (b.x - a.x) * share, y: a.y + (b.y - a.y) * share }
}

pub fn spot_of(place: Place) -> Spot {
  between(place.corridor.from, place.corridor.to, place.along)
}

// A signal fades with distance, loses more through shops and floors, and has ripples from
// reflections that stay where they are.
fn true_strength(id: Int, beacon: Spot, at: Spot) -> F64 {
  (dx, dy) = ((beacon.x - at.x).abs(), (beacon.y - at.y).abs())
  distance = (dx * dx + dy * dy + 4.0).sqrt()
  shops = min(min(dx, dy), 12.0)
  floors = 18.0 * F64((beacon.floor - at.floor).abs())
  ripple = 3.0 * (0.7 * (at.x + at.y) + 2.4 * F64(id)).sin()
  -50.0 - 25.0 * distance.log10() - shops - floors + ripple
}

// `loss` and `noise` are in dB, and `misses` is the share of audible beacons that a scan lacks.
pub data Receiver { loss: F64 = 0.0, noise: F64 = 4.0, misses: F64 = 0.1 }

pub fn Receiver.scan(self, beacons: [Spot], at: Spot, edit rng: Rng) -> List<Reading> {
  var heard = List<Reading>()
  for id, beacon in beacons {
    strength = true_strength(id, beacon, at) - @loss + @noise * rng.normal()
    if strength < faintest_audible or rng.chance(@misses) { continue }
    dbm: Dbm = strength.round().to_int(-127, -1) else panic("no beacon is that loud")
    heard.push(Reading { beacon: u32(id), dbm })
  }

  heard
}

// One of the beacons that a scan lacks.
pub fn unheard(beacons: [Spot], heard: [Reading], edit rng: Rng) -> BeaconId {
  loop {
    beacon = u32(rng.below(beacons.size))
    if heard.all(reading => reading.beacon != beacon) { return beacon }
  }
}

// Which of a survey's points are poor, and which of its beacons each of those kept.
pub data Poor { points: PoorPoints, kept: Kept, count: Size = 1 }
pub type PoorPoints = one_in_twenty | all_on(CorridorId)
pub type Kept = at_random | loudest | faintest

// What's left of a scan at a point on that corridor.
fn Poor.spoil(
  self,
  corridor: CorridorId,
  take heard: List<Reading>,
  edit rng: Rng,
) -> List<Reading> {
  is_poor = match @points {
    :one_in_twenty => rng.chance(0.05)
    :all_on(spoiled) => spoiled == corridor
  }

  if not is_poor { return heard }
  var left = heard
  List.filled_by(@count, _ => {
    pick = match @kept {
      :at_random => some(rng.below(left.size))
      :loudest => left.find_max_by(it => it.dbm)
      :faintest => left.find_min_by(it => it.dbm)
    }

    left.remove(pick else panic("every point is in earshot of enough beacons"))
  })
}

// A good surveyor averages many scans.
pub const averaging = Receiver { noise: 1.5, misses: 0.0 }

// With a `stray`, three survey points in ten have a false reading of that strength.
pub fn Station.new(
  edit rng: Rng,
  stray: Dbm? = none,
  surveyor: Receiver = averaging,
  poor: Poor? = none,
) -> Station {
  per_floor = side * side
  var ends = List<(Int, Int)>()
  for junction in 0..2 * per_floor {
    if junction % side < side - 1 { ends.push((junction, junction + 1)) }
    if junction / side % side < side - 1 { ends.push((junction, junction + side)) }
  }

  var beacons = List<Spot>()
  for (from, to) in ends {
    for along in beacon_spacing / 2..corridor_length by beacon_spacing {
      beacons.push(between(from, to, along))
    }
  }

  var points = List<PointEntry>(), corridors = List<CorridorEntry>()
  for id, (from, to) in ends {
    corridors.push(CorridorEntry {
      id: u16(id),
      from: "{from}",
      to: "{to}",
      length_cm: corridor_length,
    })

    for along_cm in 0..=corridor_length by survey_spacing {
      var heard = surveyor.scan(beacons, between(from, to, along_cm), edit rng)
      if poor is some(how) { heard = how.spoil(u16(id), heard, edit rng) }
      if stray is some(dbm) and rng.chance(0.3) {
        heard.push(Reading { beacon: unheard(beacons, heard, edit rng), dbm })
      }

      points.push(PointEntry {
        corridor: u16(id),
        along_cm,
        heard: heard.map(it => (it.beacon, it.dbm)),
      })
    }
  }

  walkways = Plan {
    junctions: List.filled_by(2 * per_floor, i => JunctionEntry {
      name: "{i}",
      floor: i8(junction_spot(i).floor),
    }),
    corridors,
    stairs: [
      StairsEntry { from: "{per_floor / 2}", to: "{per_floor + per_floor / 2}", length_cm: 1500 },
    ],
    exits: [ExitEntry { id: 1, at: "0" }, ExitEntry { id: 2, at: "{per_floor - 1}" }],
  }

  Station { survey: Survey.of(SurveyFile { walkways, points }), beacons }
}

// It's on any corridor, unless `only` names one.
pub fn Station.random_place(self, edit rng: Rng, only: CorridorId? = none) -> Place {
  corridors = @survey.walkways.corridors
  chosen = if only is some(id) { corridors.get(id) } else { rng.choice(corridors.values()) }
  corridor = chosen else panic("no such corridor")
  Place(corridor, rng.between(0, corridor.length))
}
