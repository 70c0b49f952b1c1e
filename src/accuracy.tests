// Shoppers in a made-up station ask where they are, and their answers are compared with the truth.
import random { Rng }
import ./locate { locate }
import ./pattern { Dbm, Pattern, Reading }
import ./place { CorridorId, Place }
import ./scans
import ./station { Kept, Poor, Receiver, Spot, Station, averaging, spot_of, unheard }
import ./walks { shortest_walks }

const shoppers = 1000

// Each is a number of shoppers, and all but the first are among those that were located.
data Tally {
  located: Int = 0,
  within_5_m: Int = 0,
  outside_uncertainty: Int = 0,
  misled: Int = 0,  // on the wrong floor, or over 25 m out
}

fn Tally.add(edit self, station: Station, truth: Place, readings: [Reading]) {
  heard = Pattern.of(readings) else panic("a repeated beacon")
  :located(position) = locate(station.survey, heard) else return
  error = shortest_walks(station.survey.walkways.passages, truth, [position.place])[0]
    else panic("it's all joined")
  @located += 1
  if error <= 500 { @within_5_m += 1 }
  if error > position.uncertainty { @outside_uncertainty += 1 }
  if error > 2500 or position.place.corridor.floor != truth.corridor.floor { @misled += 1 }
}

fn ordinary_scan(station: Station, at: Spot, edit rng: Rng) -> List<Reading> {
  Receiver {}.scan(station.beacons, at, edit rng)
}

// The shoppers are anywhere in each station, unless they're kept to one `corridor`.
fn tally(
  scan: fn(Station, Spot, edit Rng) -> List<Reading>,
  stray: Dbm? = none,
  surveyor: Receiver = averaging,
  poor: Poor? = none,
  corridor: CorridorId? = none,
  stations: Int = 1,
) -> Tally {
  var total = Tally {}
  for seed in 1..=stations {
    var rng = random.new(u64(seed))
    station = Station(edit rng, stray, surveyor: surveyor, poor: poor)
    for _ in 0..shoppers {
      truth = station.random_place(edit rng, corridor)
      total.add(station, truth, scan(station, spot_of(truth), edit rng))
    }
  }

  total
}

// The uncertainty is meant to cover 95%.
fn expect_trustworthy(total: Tally) {
  expect 100 * total.outside_uncertainty <= 5 * total.located
  expect 100 * total.within_5_m >= 85 * total.located
}

test "phones that hear well or faintly are located, and none is misled" {
  (loss, least_located) = each((-8.0, 980), (0.0, 980), (6.0, 950), (10.0, 850), (15.0, 300))
  total = tally((station, at, rng) => Receiver { loss }.scan(station.beacons, at, edit rng))
  expect total.located >= least_located and total.misled == 0
  expect_trustworthy(total)
}

test "a noisier phone than the matching expects is still not misled" {
  total = tally((station, at, rng) => Receiver { noise: 6.0 }.scan(station.beacons, at, edit rng))
  expect total.located >= 950 and total.misled == 0
  expect 100 * total.outside_uncertainty <= 8 * total.located
}

// In a crowd, a scan is fainter and noisier, and lacks half of the beacons.
fn tally_in_a_crowd(scan_count: Int) -> Tally {
  crowded = Receiver { loss: 5.0, noise: 6.0, misses: 0.5 }
  tally((station, at, rng) => {
    var heard = List<Reading>()
    for _ in 0..scan_count { heard.append(crowded.scan(station.beacons, at, edit rng)) }
    scans.averaged(heard)
  })
}

test "shoppers in a crowd are located from several scans, where most aren't from one" {
  expect 300 <= tally_in_a_crowd(1).located <= 400
  for (scan_count, least_located) in [(2, 800), (3, 950)] {
    total = tally_in_a_crowd(scan_count)
    expect total.located >= least_located and total.misled == 0
    expect_trustworthy(total)
  }
}

// README.md gives this as a limit. The truth is where the last of ten scans was made.
test "about half of those who walk between scans are outside their uncertainty" {
  var rng = random.new(1), total = Tally {}
  station = Station(edit rng)
  for _ in 0..shoppers {
    corridor = station.random_place(edit rng).corridor
    start = rng.between(0, corridor.length - 9 * 140)
    path = List.filled_by(10, i => Place(corridor, start + 140 * i))
    heard = path.flat_map(place => Receiver {}.scan(station.beacons, spot_of(place), edit rng))
    total.add(station, path[9], scans.averaged(heard))
  }

  expect total.outside_uncertainty.mul_div(100, total.located, :half_even) == 48
}

// These are the figures in README.md, to the nearest percent.
test "the uncertainty misses more shoppers if the survey isn't averaged or the scan isn't full" {
  noisy = Receiver { misses: 0.0 }
  (surveyor, misses, most_percent) = each(
    (averaging, 0.1, 2),
    (averaging, 0.5, 7),
    (noisy, 0.1, 7),
    (noisy, 0.5, 11),
    (Receiver {}, 0.1, 9),
    (Receiver {}, 0.5, 14),
  )
  total = tally(
    surveyor: surveyor,
    stations: 5,
    (station, at, rng) => Receiver { misses }.scan(station.beacons, at, edit rng),
  )
  expect total.located >= 2000
  expect total.outside_uncertainty.mul_div(100, total.located, :half_even) is some(percent)
    and percent <= most_percent
}

// The beacon on the same floor whose distance from `at` is closest to `metres`.
fn beacon_near(beacons: [Spot], at: Spot, metres: F64) -> Int {
  beacons.find_min_by(beacon => {
    (beacon.floor != at.floor, ((beacon.x - at.x).abs() + (beacon.y - at.y).abs() - metres).abs())
  }) else panic("there are beacons")
}

type Move = any_brought_here | audible_brought_here | nearest_taken_away

fn scan_after(move: Move, station: Station, at: Spot, edit rng: Rng) -> List<Reading> {
  var beacons = copy station.beacons
  (moved, to) = match move {
    :any_brought_here => (rng.below(beacons.size), at)
    :audible_brought_here => (beacon_near(beacons, at, 25.0), at)
    :nearest_taken_away => (beacon_near(beacons, at, 0.0), Spot { ..at, x: at.x + 25.0 })
  }

  beacons[moved] = to
  Receiver {}.scan(beacons, at, edit rng)
}

// Each shopper meets a move that matters to them. With noise on top, a move now and then mimics
// another place, and README.md gives the rate.
test "a beacon that has been moved since the survey is discounted" {
  move = each(Move.all)
  total = tally((station, at, rng) => scan_after(move, station, at, edit rng))
  expect total.located >= 950 and total.misled <= 2
  expect_trustworthy(total)
}

// A fainter surveyor hears fewer beacons at each point: about five at a loss of 10 dB, and not 13.
test "a beacon that has been moved to the shopper is discounted in a thin survey" {
  (loss, move, least_percent, most_misled) = each(
    (5.0, Move.any_brought_here, 97, 2),
    (10.0, Move.any_brought_here, 85, 2),
    (5.0, Move.audible_brought_here, 90, 3),
    (10.0, Move.audible_brought_here, 80, 4),
  )
  surveyor = Receiver { ..averaging, loss }
  unmoved = tally(ordinary_scan, surveyor: surveyor)
  total = tally(surveyor: surveyor, (station, at, rng) => scan_after(move, station, at, edit rng))
  expect unmoved.located >= 750
  expect 100 * total.located >= least_percent * unmoved.located and total.misled <= most_misled
  expect_trustworthy(total)
}

test "a beacon is discounted however loud or faint it is, and whether or not it belongs there" {
  dbm: Dbm = each(-127, -110, -100, -30)
  belongs = each(true, false)
  total = tally((station, at, rng) => {
    var heard = Receiver {}.scan(station.beacons, at, edit rng)
    if belongs {
      heard[rng.below(heard.size)].dbm = dbm
    } else {
      heard.push(Reading { beacon: unheard(station.beacons, heard, edit rng), dbm })
    }

    heard
  })

  expect total.located >= 950 and total.misled <= 2
  expect_trustworthy(total)
}

test "stray readings in the survey are discounted, however loud or faint they are" {
  stray: Dbm = each(-127, -110, -100, -30)
  total = tally(ordinary_scan, stray)
  expect total.located >= 980 and total.misled == 0
  expect_trustworthy(total)
}

// A point that caught only its loudest beacon fits the shoppers beside it, and stays their rival.
test "most shoppers are located though one survey point in twenty heard a single beacon" {
  (kept, least_located) = each((Kept.at_random, 900), (Kept.loudest, 800))
  total = tally(ordinary_scan, poor: Poor { points: :one_in_twenty, kept })
  expect total.located >= least_located and total.misled == 0
  expect_trustworthy(total)
}

// On the first survey alone, 3.5% are outside their uncertainty, and on ten it's 2%.
test "most shoppers are located though one point in twenty heard only its faintest beacon" {
  total = tally(ordinary_scan, poor: Poor { points: :one_in_twenty, kept: :faintest }, stations: 10)
  expect total.located >= 9500 and total.misled == 0
  expect 1000 * total.outside_uncertainty < 25 * total.located
  expect_trustworthy(total)
}

// The beacons are ones that can be heard together, so only their strengths give it away.
test "strengths that are random are seldom given a position" {
  total = tally((station, at, rng) => {
    heard = Receiver {}.scan(station.beacons, at, edit rng)
    heard.map(reading => Reading { ..reading, dbm: rng.between(-95, -45) })
  })

  expect total.located <= 20
}

// Shoppers on a corridor where each point kept only `count` beacons. Their phones hear enough
// beacons to match a point on another corridor, but none on their own.
fn tally_on_a_poor_corridor(kept: Kept, count: Size, stations: Int) -> Tally {
  tally(
    ordinary_scan,
    poor: Poor { points: :all_on(0), kept, count },
    corridor: 0,
    stations: stations,
  )
}

test "shoppers where the surveyor heard few beacons aren't placed somewhere else" {
  total = tally_on_a_poor_corridor(:loudest, each(1, 2, 3), stations: 1)
  expect 100 * total.outside_uncertainty <= 5 * total.located
}

// This is the cost of leaving out far-off points. It varies a lot with the survey's noise, so it's
// measured on ten surveys, and README.md has the figures.
test "few are outside their uncertainty where each point kept only its loudest beacons" {
  (count, most_outside, most_misled) = each((1, 50, 2), (2, 35, 1), (3, 20, 0))
  total = tally_on_a_poor_corridor(:loudest, count, stations: 10)
  expect total.outside_uncertainty <= most_outside and total.misled <= most_misled
}

// Such a point is a weak rival to the next corridor's. These are the figures in README.md.
test "many are outside their uncertainty where each point kept only its faintest beacons" {
  set_time_limit(120s)
  (count, outside_in_1000) = each((1, 102), (2, 66), (3, 53))
  total = tally_on_a_poor_corridor(:faintest, count, stations: 10)
  expect total.outside_uncertainty.mul_div(1, 10, :half_even) == outside_in_1000
}
