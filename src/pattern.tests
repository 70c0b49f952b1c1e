import ./helpers { pattern_of, readings_of }

fn levels(heard: [(BeaconId, Dbm)]) -> List<(BeaconId, Level)>? {
  pattern = try Pattern.of(readings_of(heard))
  pattern.signals.map(signal => (signal.beacon, signal.level))
}

test "a pattern is in order of beacons, and measured from its faintest" {
  expect levels([(9, -60), (2, -85), (5, -70)]) == [(2, 0), (5, 15), (9, 25)]
  expect levels([(4_294_967_295, -1), (0, -127)]) == [(0, 0), (4_294_967_295, 126)]
  expect levels([]) == []
}

test "a beacon can't be listed twice, even with the same strength" {
  expect levels([(9, -60), (2, -85), (9, each(-60, -61))]) is none
}

test "the loudest wanted beacons make a pattern of their own" {
  heard: List<(BeaconId, Dbm)> = [(9, -60), (7, -70), (2, -85), (5, -70), (4, -40)]
  all = pattern_of(heard)
  expect all.loudest(2, beacon => beacon != 4).signals
    == [Signal { beacon: 5, level: 0 }, Signal { beacon: 9, level: 10 }]
  expect all.loudest(5, _ => true) == all
  expect all.loudest(5, _ => false).signals.is_empty()
}

fn pattern_with(beacons: [BeaconId]) -> Pattern { pattern_of(beacons.map(beacon => (beacon, -70))) }

test "two patterns have in common the beacons that both heard" {
  expect pattern_with([9, 2, 5, 12]).in_common(pattern_with([1, 9, 3, 4, 2])) == [2, 9]
  expect pattern_with([9, 2]).in_common(pattern_with([])).is_empty()
}

fn limits_of(strengths: [Dbm]) -> List<Level>? {
  readings = List.filled_by(strengths.size, i => Reading { beacon: u32(i), dbm: strengths[i] })
  Pattern.of(readings)?.limits
}

test "hearing may run out above the faintest quarter, or above a minority that's set apart" {
  expect limits_of([]) == [0]
  expect limits_of([-90, -90, -80, -70]) == [0]
  expect limits_of([-90, -88, -85, -84, -80, -70, -60, -50]) == [0, 2, 5]
  expect limits_of([-90, -88, -78, -70, -60]) == [0, 2]
  expect limits_of([-90, -88, -77, -70, -60]) == [0, 2, 13]
  expect limits_of([-90, -88, -70, -60]) == [0, 2]
}

// Strengths are close together, so that there are many ties.
type Close = Int where -64 <= it <= -60
data Source { dbm: Close, is_wanted: Bool }

test "a beacon is kept if too few wanted ones are louder, or as loud with a lower id" (
  sources: List<Source>,
) {
  all = List.filled_by(sources.size, i => Reading { beacon: u32(i), dbm: sources[i].dbm })
  wanted = all.filter(it => sources[it.beacon].is_wanted)
  heard = Pattern.of(all) else panic("no repeats")
  for count in 0..=all.size {
    kept = wanted.filter(it => {
      wanted.count(other => (other.dbm, it.beacon) > (it.dbm, other.beacon)) < count
    })

    expect heard.loudest(count, beacon => sources[beacon].is_wanted) == Pattern.of(kept)
  }
}
