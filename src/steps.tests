// Status 8, for a step-free request from too near steps, on variants of the example survey.
import cursor
import ./example { answer_at_15_m, at_15_m, example_file, lift_file, lift_survey, scan_at }
import ./helpers { location, reply_to, way }
import ./passages { Length }
import ./phone { chosen, step_free, way_refusal, way_request }
import ./plan { CorridorEntry, ExitEntry, JunctionEntry, Plan, StairsEntry, StairsKind }
import ./survey { Survey, SurveyFile }

// The example with a lift, but exit 1 is step-free too, and corridor 3 starts at the top of 1 m of
// stairs from the crossing. There may be a ramp beside them.
fn with_short_flight(ramp: Length? = none) -> Survey {
  var file = lift_file()
  file.walkways.exits[0].step_free = true
  file.walkways.junctions.push(JunctionEntry { name: "top", floor: -1 })
  file.walkways.corridors[2].from = "top"
  flight = StairsEntry { from: "crossing", to: "top", length_cm: 100 }
  file.walkways.stairs.push(flight)
  if ramp is some(length_cm) {
    file.walkways.stairs.push(StairsEntry { ..flight, length_cm, kind: :ramp })
  }

  Survey.of(file)
}

test "a shopper beside a short flight gets no step-free route from beyond it" {
  options = each(step_free, step_free | chosen)
  expect reply_to(with_short_flight(), way_request(scan_at(3, 0), options, exit: 1))
    == way_refusal(8)
}

test "a shopper beside a short flight is located, and gets directions that needn't be step-free" {
  (survey, heard) = (with_short_flight(), scan_at(3, 0))
  located = "floor -1, corridor 1, 3983±367, exit 2 in 3117"
  expect phone.describe(location(survey, heard)) == located
  expect way(survey, way_request(heard, each(0, chosen), 2))
    == "{located}, by 3: (0, 1, 0, -1, 17) (1, 4, 0, -1, 100) (0, 3, 0, -1, 3000)"
}

test "steps within the uncertainty are too near, unless a ramp is within it too" {
  heard = scan_at(3, 500)
  expect reply_to(with_short_flight(each(none, 851)), way_request(heard, step_free))
    == way_refusal(8)
  expect way(with_short_flight(ramp: 850), way_request(heard, step_free))
    == "floor -1, corridor 3, 483±1333, exit 2 in 2517, by 1: (0, 3, 0, -1, 2517)"
}

test "stairs to another floor are never too near" {
  expect way(lift_survey(), way_request(scan_at(3, 500), step_free))
    == "floor -1, corridor 3, 483±1233, exit 2 in 2517, by 1: (0, 3, 0, -1, 2517)"
}

test "steps beyond the uncertainty aren't too near" {
  expect way(with_short_flight(), way_request(at_15_m, step_free))
    == "{answer_at_15_m}, by 1: (0, 1, 1, -1, 1464)"
}

test "being too near steps comes after an unknown exit and a doubt, and before having no route" {
  (survey, heard) = (with_short_flight(), scan_at(3, 0))
  expect reply_to(survey, way_request(heard, step_free | chosen, 9)) == way_refusal(6)
  expect reply_to(survey, way_request(heard[..3], step_free)) == way_refusal(2)

  // From corridor 1, the only way to exit 2 is up the steps.
  expect reply_to(survey, way_request(heard, step_free | chosen, 2)) == way_refusal(8)
  expect reply_to(survey, way_request(at_15_m, step_free | chosen, 2)) == way_refusal(7)
}

test "steps are too near only if a corridor lies beyond them, even one that wasn't surveyed" {
  var file = lift_file()
  file.walkways.junctions.push(JunctionEntry { name: "porch", floor: -1 })
  file.walkways.stairs.push(StairsEntry { from: "west", to: "porch", length_cm: 100 })
  file.walkways.exits.push(ExitEntry { id: 3, at: "porch", step_free: true })
  (request, place) = (way_request(scan_at(1, 0), step_free), "floor -1, corridor 1, 37±713")
  expect way(Survey.of(file), request)
    == "{place}, exit 2 in 6963, by 2: (0, 1, 0, -1, 3963) (0, 3, 0, -1, 3000)"

  file.walkways.junctions.push(JunctionEntry { name: "yard", floor: -1 })
  file.walkways.corridors.push(CorridorEntry { id: 5, from: "porch", to: "yard", length_cm: 1000 })
  expect reply_to(Survey.of(file), request) == way_refusal(8)

  file.walkways.stairs[3].kind = :ramp
  expect way(Survey.of(file), request)
    == "{place}, exit 3 in 137, by 2: (0, 1, 1, -1, 37) (4, 4, 0, -1, 100)"
}

// Corridor 1's ends are junctions 0 and 1, corridor 2's are 2 and 3, and so on.
const junction_count = 8
type Junction = Int where 0 <= it < junction_count
type Short = Int where 1 <= it <= 500
data Flight { from: Junction, to: Junction, length: Short, kind: StairsKind, one_way: Bool }

// No two corridors share a junction, and flights of 1 m join the three that met at the crossing.
// Every junction is a step-free exit, so there's always a route.
fn file_with(crossing: [StairsKind; 2], flights: [Flight]) -> SurveyFile {
  var file = example_file()
  for index, edit corridor in file.walkways.corridors {
    corridor.from = "{2 * index}"
    corridor.to = "{2 * index + 1}"
  }

  file.walkways.junctions = List.filled_by(junction_count, i => JunctionEntry {
    name: "{i}",
    floor: if i < 6 { -1 } else { -2 },
  })

  file.walkways.exits =
    List.filled_by(junction_count, i => ExitEntry { id: u16(i), at: "{i}", step_free: true })
  file.walkways.stairs = [
    StairsEntry { from: "1", to: "2", length_cm: 100, kind: crossing[0] },
    StairsEntry { from: "1", to: "4", length_cm: 100, kind: crossing[1], one_way: true },
  ]
  for Flight { from, to, length, kind, one_way } in flights {
    file.walkways.stairs.push(StairsEntry {
      from: "{from}",
      to: "{to}",
      length_cm: length,
      kind,
      one_way,
    })
  }

  file
}

// The plain version: shortens the walk to each junction by every passage, again and again.
fn corridors_within(
  plan: Plan,
  stairs: [StairsEntry],
  start: CorridorEntry,
  along: Int,
  radius: Int,
) -> List<u16> {
  links = plan.corridors.map(it => (it.from, it.to, it.length_cm))
    + stairs.map(it => (it.from, it.to, it.length_cm))
  var walks = Map<Text, Int>()
  walks[start.from] = along
  walks[start.to] = start.length_cm - along
  for _ in 0..junction_count {
    for (from, to, length) in links + links.map(it => (it.1, it.0, it.2)) {
      further = (walks.get(from) else continue) + length
      walks[to] = min(walks.get(to) else further, further)
    }
  }

  plan.corridors
    .filter(
      it => it == start
        or [it.from, it.to].any(end => walks.get(end) is some(walk) and walk <= radius)
    )
    .map(it => it.id)
}

test "a step-free route is withheld just when the shopper may be across steps" (
  crossing: [StairsKind; 2],
  flights: List<Flight>,
  loudest: u8,
) {
  file = file_with(crossing, flights.first_items(6))
  (plan, survey) = (file.walkways, Survey.of(file))
  floors = plan.corridors.map(it => plan.junctions.first_where(end => end.name == it.from)?.floor)
  lifts_and_ramps = plan.stairs.filter(it => it.kind is :lift | :ramp)
  for point in file.points {
    heard = point.heard.sorted_by(it => -it.1).first_items(3 + Int(loudest) % 9)
    located = location(survey, heard)
    reply = reply_to(survey, way_request(heard, step_free))
    if located[8] != 0 {
      expect reply == way_refusal(located[8])
      continue
    }

    var fields = cursor.new(located[10..])
    (id, along, radius) = (fields.be16(), fields.be32(), fields.be16())
    start = plan.corridors[id - 1]
    without_steps = corridors_within(plan, lifts_and_ramps, start, along, radius)
    is_too_near = corridors_within(plan, plan.stairs, start, along, radius)
      .any(other => floors[other - 1] == floors[id - 1] and not without_steps.has(other))
    if is_too_near {
      expect reply == way_refusal(8)
    } else {
      expect reply.first_items(18)[4..] == located[4..18]
    }
  }
}
