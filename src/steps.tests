// Step-free requests on the example's corridors, when they're joined in other ways.
import cursor
import ./example { example_file }
import ./helpers { reply_to }
import ./phone
import ./survey { Survey, SurveyFile }
import ./walkways { CorridorEntry, ExitEntry, JunctionEntry, Plan, StairsEntry, StairsKind }

// Corridor 1's ends are junctions 0 and 1, corridor 2's are 2 and 3, and so on.
const junction_count = 8
type Junction = Int where 0 <= it < junction_count
type Short = Int where 1 <= it <= 500
data Flight { from: Junction, to: Junction, length: Short, kind: StairsKind, one_way: Bool }

// No two corridors share a junction, and flights of 1 m join the three that met at the crossing.
// Every junction is a step-free exit, so there's always a route.
fn file_with(crossing: [StairsKind; 2], flights: [Flight]) -> SurveyFile {
  var file = example_file()
  for index, edit corridor in file.walkways.corridors {
    corridor.from = "{2 * index}"
    corridor.to = "{2 * index + 1}"
  }

  file.walkways.junctions = List.filled_by(junction_count, i => JunctionEntry {
    name: "{i}",
    floor: if i < 6 { -1 } else { -2 },
  })

  file.walkways.exits =
    List.filled_by(junction_count, i => ExitEntry { id: u16(i), at: "{i}", step_free: true })
  file.walkways.stairs = [
    StairsEntry { from: "1", to: "2", length_cm: 100, kind: crossing[0] },
    StairsEntry { from: "1", to: "4", length_cm: 100, kind: crossing[1], one_way: true },
  ]
  for Flight { from, to, length, kind, one_way } in flights {
    file.walkways.stairs.push(StairsEntry {
      from: "{from}",
      to: "{to}",
      length_cm: length,
      kind,
      one_way,
    })
  }

  file
}

// The plain version: shortens the walk to each junction by every passage, again and again.
fn corridors_within(
  plan: Plan,
  stairs: [StairsEntry],
  start: CorridorEntry,
  along: Int,
  radius: Int,
) -> List<u16> {
  links = plan.corridors.map(it => (it.from, it.to, it.length_cm))
    + stairs.map(it => (it.from, it.to, it.length_cm))
  var walks = Map<Text, Int>()
  walks[start.from] = along
  walks[start.to] = start.length_cm - along
  for _ in 0..junction_count {
    for (from, to, length) in links + links.map(it => (it.1, it.0, it.2)) {
      further = (walks.get(from) else continue) + length
      walks[to] = min(walks.get(to) else further, further)
    }
  }

  plan.corridors
    .filter(
      it => it == start
        or [it.from, it.to].any(end => walks.get(end) is some(walk) and walk <= radius)
    )
    .map(it => it.id)
}

test "a step-free route is withheld just when the shopper may be across steps" (
  crossing: [StairsKind; 2],
  flights: List<Flight>,
  loudest: u8,
) {
  file = file_with(crossing, flights.first_items(6))
  (plan, survey) = (file.walkways, Survey.of(file))
  floors = plan.corridors.map(it => plan.junctions.first_where(end => end.name == it.from)?.floor)
  step_free = plan.stairs.filter(it => it.kind is :lift | :ramp)
  for point in file.points {
    heard = point.heard.sorted_by(it => -it.1).first_items(3 + Int(loudest) % 9)
    located = reply_to(survey, phone.request(heard))
    reply = reply_to(survey, phone.way_request(heard, phone.step_free))
    if located[8] != 0 {
      expect reply == phone.way_refusal(located[8])
      continue
    }

    var fields = cursor.new(located[10..])
    (id, along, radius) = (fields.be16(), fields.be32(), fields.be16())
    start = plan.corridors[id - 1]
    without_steps = corridors_within(plan, step_free, start, along, radius)
    is_too_near = corridors_within(plan, plan.stairs, start, along, radius)
      .any(other => floors[other - 1] == floors[id - 1] and not without_steps.has(other))
    if is_too_near {
      expect reply == phone.way_refusal(8)
    } else {
      expect reply.first_items(18)[4..] == located[4..18]
    }
  }
}
