// The walkways, and what a surveyor heard at points along them.
import json { Json }
import ./pattern { BeaconId, Dbm, Pattern, Reading }
import ./walkways { Along, CorridorId, Place, Plan, Walkways }

pub data PointEntry { corridor: CorridorId, along_cm: Along, heard: List<(BeaconId, Dbm)> }
pub data SurveyFile is Json { walkways: Plan, points: List<PointEntry> }

// The number in a case is the point's position in the file, from 0.
pub type PointError = no_points | unknown_corridor(Int) | past_the_end(Int) | repeated_beacon(Int)

PointError is Shown {
  fn text(self) -> LogLine {
    match self {
      :no_points => "there are no points"
      :unknown_corridor(index) => "points[{index}] is on a corridor that doesn't exist"
      :past_the_end(index) => "points[{index}] is past the end of its corridor"
      :repeated_beacon(index) => "points[{index}] lists a beacon twice"
    }
  }
}

// A point stands for the stretch of its corridor that has no nearer point, and `reach` is the walk
// to the farther end of that stretch.
pub data Point { place: Place, pattern: Pattern, reach: Along }

pub type Survey {
  pub readonly walkways: Walkways,
  pub readonly points: List<Point>,
  heard_at: Map<BeaconId, List<Size>>,  // positions in `points`
}
  claim every point in @points { @walkways.contains(point.place) }

pub fn Survey.of(file: SurveyFile) -> Survey {
  walkways = Walkways.of(file.walkways)
  if file.points.is_empty() { fail PointError.no_points }

  var stops = Map<CorridorId, List<Along>>()
  for entry in file.points { stops.get_or_insert(entry.corridor, []).push(entry.along_cm) }
  for _, edit alongs in stops { alongs.sort() }

  var points = List<Point>()
  for index, entry in file.points {
    corridor = walkways.corridors.get(entry.corridor) else fail PointError.unknown_corridor(index)
    if entry.along_cm > corridor.length { fail PointError.past_the_end(index) }
    place = Place(corridor, entry.along_cm)
    pattern = Pattern.of(entry.heard.map(((beacon, dbm)) => Reading { beacon, dbm }))
      else fail PointError.repeated_beacon(index)
    alongs = stops.get(entry.corridor) else panic("every point's corridor has its stops")
    points.push(Point { place, pattern, reach: reach(place, alongs) })
  }

  Survey { walkways, heard_at: index_by_beacon(points), points }
}

// `stops` are the positions of all the points on the place's corridor, in order.
fn reach(place: Place, stops: [Along]) -> Along {
  here = place.along
  previous = stops[..stops.partition_point(stop => stop < here)].last()
  next = stops[stops.partition_point(stop => stop <= here)..].first()
  back = if previous is some(stop) { (here - stop).ceil_div(2) } else { here }
  ahead = if next is some(stop) { (stop - here).ceil_div(2) } else { place.corridor.length - here }
  max(back, ahead)
}

fn index_by_beacon(points: [Point]) -> Map<BeaconId, List<Size>> {
  var heard_at = Map<BeaconId, List<Size>>()
  for index, point in points {
    for signal in point.pattern.signals { heard_at.get_or_insert(signal.beacon, []).push(index) }
  }

  heard_at
}

pub fn Survey.knows(self, beacon: BeaconId) -> Bool { @heard_at.has(beacon) }

// Returns the positions in `points` of those that heard any of a pattern's beacons.
pub fn Survey.points_sharing(self, pattern: Pattern) -> List<Size> {
  var sharing = Set<Size>()
  for signal in pattern.signals {
    for index in @heard_at.get(signal.beacon) else continue { _ = sharing.add(index) }
  }

  sharing.keys()
}
