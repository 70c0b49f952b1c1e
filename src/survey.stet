// The walkways, and what a surveyor heard at points along them.
import json { Json }
import ./passages { Floor }
import ./pattern { BeaconId, Dbm, Pattern, Reading }
import ./place { Along, CorridorId, Place }
import ./plan { Plan }
import ./walkways { Walkways }

pub data PointEntry { corridor: CorridorId, along_cm: Along, heard: List<(BeaconId, Dbm)> }
pub data SurveyFile is Json { walkways: Plan, points: List<PointEntry> }

// The Int in a case is the point's position in the file, from 0.
pub type PointError =
  | no_points
  | unknown_corridor(Int)
  | past_the_end(Int)
  | repeated_beacon(Int)
  | floor_without_beacons(Floor)

PointError is Shown {
  fn text(self) -> LogLine {
    match self {
      :no_points => "there are no points"
      :unknown_corridor(index) => "points[{index}] is on a corridor that doesn't exist"
      :past_the_end(index) => "points[{index}] is past the end of its corridor"
      :repeated_beacon(index) => "points[{index}] lists a beacon twice"
      :floor_without_beacons(floor) =>
        "floor {floor} has no beacons of its own: each that it heard was louder on another floor"
    }
  }
}

// One beacon is spent on the phone's gain and one on the place, which leaves two to confirm them.
pub const min_beacons = 4

// A good point heard enough beacons to be the answer. A poor one can only be a rival.
fn PointEntry.is_good(self) -> Bool { @heard.size >= min_beacons }

// A good point stands for the spots on its corridor that have no nearer good point, and a poor one
// for those with no nearer point that heard anything. `reach` is the walk to the farthest of them.
pub data Point { place: Place, pattern: Pattern, reach: Along }

pub type Survey {
  pub readonly walkways: Walkways,
  pub readonly points: List<Point>,
  pub readonly unsurveyed: List<CorridorId>,  // the corridors with no good point, in order
  heard_at: Map<BeaconId, List<Size>>,        // positions in `points`
}
  claim every point in @points { @walkways.contains(point.place) }
  claim is_index_of(@points, @heard_at)

// Whether each beacon lists exactly the points that heard it, and is left out if none did.
spec fn is_index_of(points: [Point], heard_at: Map<BeaconId, List<Size>>) -> Bool {
  heard_at.values().all(indexes => indexes.size > 0) and every beacon: BeaconId {
    every index: Size {
      lists(heard_at, beacon, index) == (index < points.size and points[index].pattern.has(beacon))
    }
  }
}

spec fn lists(heard_at: Map<BeaconId, List<Size>>, beacon: BeaconId, index: Size) -> Bool {
  heard_at.get(beacon) is some(indexes) and indexes.has(index)
}

// Whether the surveyor heard the beacon anywhere.
pub spec fn Survey.has(self, beacon: BeaconId) -> Bool {
  any point in @points { point.pattern.has(beacon) }
}

// Whether a point is where its entry says, with the entry's beacons and no others.
spec fn is_loaded_from(entry: PointEntry, point: Point) -> Bool {
  point.place.corridor.id == entry.corridor
    and point.place.along == entry.along_cm
    and is_permutation(point.pattern.signals.map(it => it.beacon), entry.heard.map(it => it.0))
}

// Whether something was heard on a floor, but every beacon was heard more loudly on another.
spec fn lacks_beacons(floor: Floor, walkways: Walkways, entries: [PointEntry]) -> Bool {
  any entry in entries { entry.is_on(floor, walkways) and entry.heard.size > 0 }
    and not any entry in entries {
      entry.is_on(floor, walkways) and entry.owns_a_beacon(entries)
    }
}

spec fn PointEntry.is_on(self, floor: Floor, walkways: Walkways) -> Bool {
  walkways.corridors.get(@corridor) is some(corridor) and corridor.floor == floor
}

spec fn PointEntry.owns_a_beacon(self, entries: [PointEntry]) -> Bool {
  any it in @heard { is_loudest(it.0, it.1, entries) }
}

spec fn is_loudest(beacon: BeaconId, dbm: Dbm, entries: [PointEntry]) -> Bool {
  every entry in entries {
    every it in entry.heard { it.0 != beacon or it.1 <= dbm }
  }
}

// Whether each spot on a point's corridor is within its reach, or else is nearer to a point that
// heard four beacons.
spec fn reaches_its_spots(point: Point, entries: [PointEntry]) -> Bool {
  every spot in 0..=point.place.corridor.length {
    walk = (spot - point.place.along).abs()
    walk <= point.reach or any other in entries {
      other.corridor == point.place.corridor.id
        and other.heard.size >= 4
        and (spot - other.along_cm).abs() < walk
    }
  }
}

pub fn Survey.of(file: SurveyFile) -> Survey {
  claim if succeeds { result.walkways.is_loaded_from(file.walkways) }
  claim if succeeds { result.points.size == file.points.size }
  claim if succeeds {
    every i, entry in file.points { is_loaded_from(entry, result.points[i]) }
  }

  claim if succeeds {
    every floor: Floor { not lacks_beacons(floor, result.walkways, file.points) }
  }

  // A poor point never shortens a good one's reach.
  claim if succeeds {
    every i, entry in file.points {
      if entry.heard.size >= 4 { reaches_its_spots(result.points[i], file.points) }
    }
  }

  walkways = Walkways.of(file.walkways)
  if file.points.is_empty() { fail PointError.no_points }

  // A shopper at a poor point can only be placed at a good one, whose reach has to cover them. A
  // point that heard nothing isn't even a rival, so it shortens no reach at all.
  good_stops = stops_that_heard(min_beacons, file.points)
  all_stops = stops_that_heard(1, file.points)

  var points = List<Point>()
  for index, entry in file.points {
    invariant points.size == index
    invariant every i in 0..index { is_loaded_from(file.points[i], points[i]) }
    invariant every i in 0..index {
      if file.points[i].heard.size >= 4 { reaches_its_spots(points[i], file.points) }
    }

    corridor = walkways.corridors.get(entry.corridor) else fail PointError.unknown_corridor(index)
    if entry.along_cm > corridor.length { fail PointError.past_the_end(index) }
    place = Place(corridor, entry.along_cm)
    readings = entry.heard.map(((beacon, dbm)) => Reading { beacon, dbm })
    heard = Pattern.of(readings) else fail PointError.repeated_beacon(index)
    proof pattern.beacons_are_kept(readings)
    stops = if entry.is_good() { good_stops } else { all_stops }
    alongs = stops.get(entry.corridor) else panic("every point's corridor has its stops")
    points.push(Point { place, pattern: heard, reach: reach(place, alongs) })
    prove is_loaded_from(entry, points[index])  // This keeps the invariant's proof quick.
  }

  if lowest_floor_without_beacons(walkways, file.points) is some(floor) {
    fail PointError.floor_without_beacons(floor)
  }

  unsurveyed = walkways.corridors.keys().filter(id => good_stops.get(id)?.first() is none).sorted()
  Survey { walkways, unsurveyed, heard_at: index_by_beacon(points), points }
}

// A keen phone on such a floor sounds just like a faint one on the floor that has the beacons, so
// no request could tell them apart.
fn lowest_floor_without_beacons(walkways: Walkways, entries: [PointEntry]) -> Floor? {
  claim if result is some(lowest) { lacks_beacons(lowest, walkways, entries) }
  claim every floor: Floor {
    if lacks_beacons(floor, walkways, entries) { result is some(lowest) and lowest <= floor }
  }

  loudest = loudest_strengths(entries)
  var hearing = Set<Floor>(), owning = Set<Floor>()
  for done, entry in entries {
    invariant every floor: Floor {
      hearing.has(floor)
        == entries[..done].any(it => it.is_on(floor, walkways) and it.heard.size > 0)
    }

    invariant every floor: Floor {
      owning.has(floor)
        == entries[..done].any(it => it.is_on(floor, walkways) and it.owns_a_beacon(entries))
    }

    corridor = walkways.corridors.get(entry.corridor) else panic("every point is on a corridor")
    if not entry.heard.is_empty() { hearing.add(corridor.floor) }
    if entry.heard.any(it => loudest.get(it.0) == it.1) { owning.add(corridor.floor) }
  }

  hearing.keys().filter(floor => not owning.has(floor)).min()
}

fn loudest_strengths(entries: [PointEntry]) -> Map<BeaconId, Dbm> {
  claim every entry in entries {
    every it in entry.heard {
      (result.get(it.0) == it.1) == is_loudest(it.0, it.1, entries)
    }
  }

  var loudest = Map<BeaconId, Dbm>()
  for done, entry in entries {
    for count, (beacon, dbm) in entry.heard {
      invariant every known, most in loudest { entries.any(it => it.heard.has((known, most))) }
      invariant every earlier in entries[..done] { are_no_louder(earlier.heard, loudest) }
      invariant are_no_louder(entry.heard[..count], loudest)

      loudest[beacon] = max(loudest.get(beacon) else dbm, dbm)
    }
  }

  loudest
}

spec fn are_no_louder(heard: [(BeaconId, Dbm)], loudest: Map<BeaconId, Dbm>) -> Bool {
  every it in heard { loudest.get(it.0) is some(most) and it.1 <= most }
}

// The positions on each corridor, in order, of the points that heard at least `least` beacons.
fn stops_that_heard(least: Size, entries: [PointEntry]) -> Map<CorridorId, List<Along>> {
  claim every id, alongs in result { are_stops(alongs, id, least, entries) }

  var stops = Map<CorridorId, List<Along>>()
  for entry in entries {
    invariant every id, alongs in stops { are_stops(alongs, id, least, entries) }

    edit alongs = stops.get_or_insert(entry.corridor, [])
    if entry.heard.size >= least { alongs.push(entry.along_cm) }
  }

  for _, edit alongs in stops { alongs.sort() }
  stops
}

spec fn are_stops(alongs: [Along], id: CorridorId, least: Size, entries: [PointEntry]) -> Bool {
  every along in alongs {
    any it in entries {
      it.corridor == id and it.along_cm == along and it.heard.size >= least
    }
  }
}

// `stops` are the positions, in order, of the points on its corridor that can shorten its reach.
fn reach(place: Place, stops: [Along]) -> Along {
  claim every spot in 0..=place.corridor.length {
    walk = (spot - place.along).abs()
    walk <= result or any stop in stops { (spot - stop).abs() < walk }
  }

  here = place.along
  previous = stops[..stops.partition_point(stop => stop < here)].last()
  next = stops[stops.partition_point(stop => stop <= here)..].first()
  back = if previous is some(stop) { (here - stop).ceil_div(2) } else { here }
  ahead = if next is some(stop) { (stop - here).ceil_div(2) } else { place.corridor.length - here }
  max(back, ahead)
}

fn index_by_beacon(points: [Point]) -> Map<BeaconId, List<Size>> {
  claim is_index_of(points, result)

  var heard_at = Map<BeaconId, List<Size>>()
  for index, point in points {
    invariant is_index_of(points[..index], heard_at)

    spec before = heard_at
    for done, signal in point.pattern.signals {
      invariant heard_at.values().all(indexes => indexes.size > 0)
      invariant every beacon: BeaconId {
        every other: Size {
          lists(heard_at, beacon, other)
            == (lists(before, beacon, other)
              or (other == index and point.pattern.signals[..done].any(it => it.beacon == beacon)))
        }
      }

      heard_at.get_or_insert(signal.beacon, []).push(index)
    }
  }

  heard_at
}

pub fn Survey.knows(self, beacon: BeaconId) -> Bool {
  claim result == @has(beacon)

  @heard_at.has(beacon)
}

// Returns the positions in `points` of those that heard any of a pattern's beacons.
pub fn Survey.points_sharing(self, pattern: Pattern) -> List<Size> {
  claim every index in result { index < @points.size }
  claim every index, point in @points {
    result.has(index) == any signal in pattern.signals { point.pattern.has(signal.beacon) }
  }

  var sharing = Set<Size>()
  for done, signal in pattern.signals {
    invariant every index: Size {
      sharing.has(index) == pattern.signals[..done].any(it => lists(@heard_at, it.beacon, index))
    }

    sharing.extend(@heard_at.get(signal.beacon) else continue)
  }

  sharing.keys()
}
