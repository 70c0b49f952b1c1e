// A survey of two corridors, one on each floor, in which a test says what each point heard.
import ./pattern { BeaconId, Dbm }
import ./place { Along, CorridorId }
import ./plan { CorridorEntry, ExitEntry, JunctionEntry, Plan, StairsEntry }
import ./survey { PointEntry, Survey, SurveyFile }

pub const west: List<(BeaconId, Dbm)> = [(1, -45), (2, -60), (3, -70), (4, -80), (5, -90)]
pub const east: List<(BeaconId, Dbm)> = [(1, -90), (2, -80), (3, -70), (4, -60), (5, -45)]
pub const steady: List<(BeaconId, Dbm)> = [(1, -70), (2, -74), (3, -78), (4, -82), (5, -86)]
pub const elsewhere: List<(BeaconId, Dbm)> = [(6, -50), (7, -60), (8, -70), (9, -80)]

// Corridor 1 is on floor -1 with an exit at its start, and stairs of 10 m lead from its end to the
// start of corridor 2 on floor -2. Each is 40 m long and has a point every 10 m. Those that aren't
// listed heard other beacons.
pub fn survey_with(listed: [(CorridorId, Along, List<(BeaconId, Dbm)>)]) -> Survey {
  floors = [("a", -1), ("b", -1), ("c", -2), ("d", -2)]
  walkways = Plan {
    junctions: floors.map(((name, floor)) => JunctionEntry { name, floor: i8(floor) }),
    corridors: [
      CorridorEntry { id: 1, from: "a", to: "b", length_cm: 4000 },
      CorridorEntry { id: 2, from: "c", to: "d", length_cm: 4000 },
    ],
    stairs: [StairsEntry { from: "b", to: "c", length_cm: 1000 }],
    exits: [ExitEntry { id: 7, at: "a" }],
  }

  var points = List<PointEntry>()
  for corridor in [u16(1), 2] {
    for along_cm in 0..=4000 by 1000 {
      found = listed.first_where(each => each.0 == corridor and each.1 == along_cm)
      points.push(PointEntry { corridor, along_cm, heard: found?.2 else elsewhere })
    }
  }

  // Whatever is listed, floor -2 has a beacon of its own, which no phone hears.
  points.push(PointEntry { corridor: 2, along_cm: 4000, heard: [(999, -60)] })
  Survey.of(SurveyFile { walkways, points })
}

pub fn two_floors() -> Survey { survey_with([(1, 1000, west), (2, 3000, east)]) }

pub const at_10_m = "floor -1, corridor 1, 1000±500, exit 7 in 1000"

// Beacons 1 to `count`, each 1 dB fainter than the one before.
pub fn fading(count: Size) -> List<(BeaconId, Dbm)> {
  List.filled_by(count, i => (u32(1 + i), Dbm(-60 - i)))
}

// The same beacons, with the first few far too loud.
pub fn with_moved(moved: Size, heard: [(BeaconId, Dbm)]) -> List<(BeaconId, Dbm)> {
  heard[..moved].map(((beacon, _)) => (beacon, Dbm(-20))) + heard[moved..]
}
