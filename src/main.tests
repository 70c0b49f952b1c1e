// These tests run the real main on a simulated network and clock.
import json
import server/scenarios { checkpoint, send_sigterm, udp_connect_to, write_bytes }
import ./example { downstairs, example_file, example_json, scan_at }
import ./pattern { BeaconId, Dbm }
import ./phone { chosen, request, way_request }
import ./plan { CorridorEntry, ExitEntry, JunctionEntry, StairsEntry }
import ./survey { PointEntry }

with scenarios

fn with_server(scenario: fn()) {
  scenarios.run(
    main,
    settings: ["--listen", "127.0.0.1:8090", "--survey", "survey.json"],
    files: [("survey.json", example_json)],
    () => {
      udp_connect_to("phone", 8090)
      scenario()
    },
  )
}

// Sends a datagram, and returns the reply, which is empty if none comes.
fn send(bytes: [u8], from: Str = "phone") -> List<u8> { write_bytes(from, bytes, 1s).bytes() }

fn full_at_15_m() -> List<(BeaconId, Dbm)> { scan_at(1, 1500) }

test "a phone is told its floor, place, uncertainty and nearest exit" {
  with_server(() => {
    expect phone.describe(send(request(full_at_15_m())))
      == "floor -1, corridor 1, 1484±266, exit 1 in 1484"
    expect phone.describe(send(request(downstairs, id: 8)), id: 8)
      == "floor -2, corridor 4, 2000±250, exit 2 in 6200"
  })
}

test "a phone that asks the way is told each leg, in a request of up to 1,284 bytes" {
  with_server(() => {
    expect phone.describe_way(send(way_request(downstairs, chosen, 1, size: 1284, id: 8)), id: 8)
      == "floor -2, corridor 4, 2000±250, exit 1 in 7200, by 3: "
        + "(0, 4, 1, -2, 2000) (1, 1, 1, -1, 1200) (0, 1, 1, -1, 4000)"
    expect send(way_request(downstairs, chosen, 1, size: 1285)).is_empty()
  })
}

test "phones that ask at once each get their own answer" {
  with_server(() => {
    requests = [
      request(full_at_15_m(), id: 0),
      request(downstairs, id: 1),
      request(full_at_15_m()[..2], id: 2),
      way_request(full_at_15_m(), chosen, 2, id: 3),
      way_request(downstairs, chosen, 1, id: 4),
    ]
    alone = requests.map(each => send(each))
    for i in 0..5 { udp_connect_to("phone-{i}", 8090) }
    together = simulate(only: [], () => tasks.map_index(5, i => send(requests[i], "phone-{i}")))
    expect together == alone
  })
}

test "a request may list a beacon twice" {
  with_server(() => {
    expect phone.describe(send(request(full_at_15_m() + [full_at_15_m()[0]])))
      == "floor -1, corridor 1, 1484±266, exit 1 in 1484"
  })
}

test "a phone that hears nothing is told that there are too few beacons" {
  with_server(() => { expect send(request([])) == phone.refusal(2) })
}

test "a malformed request is refused under its id" {
  with_server(() => { expect send(request([]) + [0]) == phone.refusal(1) })
}

test "a datagram that isn't a request gets no reply, and the server carries on" {
  with_server(() => {
    expect send(phone.refusal(2)).is_empty()
    expect send(phone.way_refusal(2)).is_empty()
    expect send("GET / HTTP/1.1\r\n\r\n").is_empty()
    expect send(request([])[..8]).is_empty()
    expect send(request([]) + List.filled(2000, u8(0))).is_empty()
    expect send(request([], id: 8)) == phone.refusal(2, id: 8)
  })
}

test "the largest request is answered, and one that's a byte longer isn't" {
  with_server(() => {
    strangers = List.filled_by(255 - full_at_15_m().size, i => (u32(1000 + i), Dbm(-50)))
    largest = request(strangers + full_at_15_m())
    expect largest.size == 1284 and send(largest) == send(request(full_at_15_m()))
    expect send(largest + [0]).is_empty()
  })
}

test "a shutdown is prompt and clean" {
  with_server(() => {
    since = checkpoint()
    send_sigterm()
    expect since.exit_codes() == [0] and checkpoint().at - since.at < 1000
  })
}

// What a server has done a second after it was started, and its reply to a phone that's at 15 m.
data Start { exit_codes: List<Int>, log: List<Text>, reply: List<u8> }

fn start_with(file: SurveyFile, check: fn(Start)) {
  scenarios.run(main, autostart: false, files: [("survey.json", json.encode(file).bytes)], () => {
    since = checkpoint()
    scenarios.start(["--listen", "127.0.0.1:8090", "--survey", "survey.json"])
    udp_connect_to("phone", 8090)
    reply = send(request(full_at_15_m()))
    check(Start { exit_codes: since.exit_codes(), log: since.log_lines(), reply })
  })
}

// The example with a floor 0, whose corridor hears corridor 1's beacons 10 dB more faintly. But its
// first point heard beacon 101 at `dbm`, where corridor 1's heard it at -58.
fn with_floor_above(dbm: Dbm) -> SurveyFile {
  var file = example_file()
  file.walkways.junctions.extend(["street", "top"].map(name => JunctionEntry { name, floor: 0 }))
  file.walkways.corridors.push(CorridorEntry { id: 5, from: "street", to: "top", length_cm: 4000 })
  file.walkways.stairs.push(StairsEntry { from: "top", to: "crossing", length_cm: 1200 })
  file.walkways.exits.push(ExitEntry { id: 3, at: "street" })
  var above = file.points.filter(it => it.corridor == 1).map(below => {
    heard = below.heard.filter(it => it.1 >= -80).map(it => (it.0, Dbm(it.1 - 10)))
    PointEntry { corridor: 5, along_cm: below.along_cm, heard }
  })

  above[0].heard[0] = (101, dbm)
  file.points.append(above)
  file
}

test "the server doesn't start if a floor has no beacons of its own" {
  start_with(with_floor_above(each(-68, -59)), start => {
    expect start.exit_codes == [2] and start.reply.is_empty()
    expect start.log is [line] and line.contains("floor 0 has no beacons of its own")
  })
}

test "a beacon that was as loud on two floors belongs to both" {
  start_with(with_floor_above(-58), start => {
    expect start.exit_codes == [] and start.reply.starts_with("LOC!")
  })
}

test "the server warns of corridors where no point heard four beacons, and then serves" {
  var file = example_file()
  file.points.retain(it => it.corridor != 3)
  for edit point in file.points {
    if point.corridor == 2 { point.heard = copy point.heard.sorted_by(it => -it.1)[..3] }
  }

  start_with(file, start => {
    expect start.log == ["underground: warning: no point heard four beacons on 2 corridors: 2, 3"]
    expect start.exit_codes == [] and phone.describe(start.reply).contains("corridor 1, 1484±")
  })
}

test "the example gets no warning" {
  start_with(example_file(), start => { expect start.log == [] })
}

// A corridor to add to the example, and how many beacons each of its points heard.
type BeaconCount = Int where 0 <= it <= 5
data Extra { id: u16, points: List<BeaconCount> }

fn expect_warning_of(extras: [Extra]) {
  var file = example_file(), unsurveyed = List<u16>()
  for Extra { id, points } in extras {
    if file.walkways.corridors.any(it => it.id == id) { continue }
    file.walkways.corridors.push(CorridorEntry { id, from: "west", to: "east", length_cm: 100 })
    for count in points {
      heard = List.filled_by(count, i => (u32(i), Dbm(-70)))
      file.points.push(PointEntry { corridor: id, along_cm: 0, heard })
    }

    if points.all(count => count < 4) { unsurveyed.push(id) }
  }

  named = unsurveyed.sorted().first_items(20).map(id => "{id}").join(", ")
  rest = if unsurveyed.size > 20 { ", ..." } else { "" }
  ending = " on {unsurveyed.size.with_noun("corridor", "corridors")}: {named}{rest}"
  start_with(file, start => {
    expect start.log.size == min(unsurveyed.size, 1) and start.log.all(it => it.ends_with(ending))
    expect start.exit_codes == [] and start.reply.starts_with("LOC!")
  })
}

test "the warning has just the corridors where nobody can be placed" (extras: List<Extra>) {
  expect_warning_of(extras)
}

test "the warning counts every unsurveyed corridor, and names the lowest 20" {
  expect_warning_of(List.filled_by(each(20, 21), i => Extra { id: u16(65_535 - i), points: [] }))
}
