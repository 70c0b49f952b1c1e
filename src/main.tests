// These tests run the real main on a simulated network and clock.
import server/scenarios { checkpoint, send_sigterm, udp_connect_to, write_bytes }
import ./pattern { BeaconId, Dbm, Reading }
import ./phone

with scenarios

const example: [u8] = embed "../example/survey.json"

fn with_server(scenario: fn()) {
  scenarios.run(
    main,
    settings: ["--listen", "127.0.0.1:8090", "--survey", "survey.json"],
    files: [("survey.json", example)],
    () => {
      udp_connect_to("phone", 8090)
      scenario()
    },
  )
}

// Sends a datagram, and returns the reply, which is empty if none comes.
fn send(bytes: [u8], from: Str = "phone") -> List<u8> { write_bytes(from, bytes, 1s).bytes() }

fn request(id: u32, heard: [(BeaconId, Dbm)]) -> List<u8> {
  phone.request(id, heard.map(((beacon, dbm)) => Reading { beacon, dbm }))
}

// What the survey has 15 m along corridor 1, and 20 m along corridor 4.
const upstairs: List<(BeaconId, Dbm)> = [
  (101, -78),
  (102, -61),
  (103, -74),
  (104, -83),
  (105, -87),
  (106, -89),
  (107, -84),
  (108, -85),
  (109, -88),
  (203, -85),
  (204, -85),
]

const downstairs: List<(BeaconId, Dbm)> = [
  (102, -88),
  (103, -86),
  (201, -81),
  (202, -73),
  (203, -58),
  (204, -73),
]

test "a phone is told its floor, place, uncertainty and nearest exit" {
  with_server(() => {
    expect phone.describe(send(request(7, upstairs)))
      == "7: floor -1, corridor 1, 1484±266, exit 1 in 1484"
    expect phone.describe(send(request(8, downstairs)))
      == "8: floor -2, corridor 4, 2000±250, exit 2 in 6200"
  })
}

fn way_request(id: u32, heard: [(BeaconId, Dbm)], exit: u16, size: Size = 100) -> List<u8> {
  phone.way_request(id, heard.map(((beacon, dbm)) => Reading { beacon, dbm }), 1, exit, size)
}

test "a phone that asks the way is told each leg, in a request of up to 1,284 bytes" {
  with_server(() => {
    expect phone.describe_way(send(way_request(8, downstairs, exit: 1, size: 1284)))
      == "8: floor -2, corridor 4, 2000±250, exit 1 in 7200, by 3: "
        + "(0, 4, 1, -2, 2000) (1, 1, 1, -1, 1200) (0, 1, 1, -1, 4000)"
    expect send(way_request(8, downstairs, exit: 1, size: 1285)).is_empty()
  })
}

test "phones that ask at once each get their own answer" {
  with_server(() => {
    requests = [
      request(0, upstairs),
      request(1, downstairs),
      request(2, upstairs[..2]),
      way_request(3, upstairs, exit: 2),
      way_request(4, downstairs, exit: 1),
    ]
    alone = requests.map(each => send(each))
    for i in 0..5 { udp_connect_to("phone-{i}", 8090) }
    together = simulate(only: [], () => tasks.map_index(5, i => send(requests[i], "phone-{i}")))
    expect together == alone
  })
}

test "a request may list a beacon twice" {
  with_server(() => {
    expect phone.describe(send(request(7, upstairs + [upstairs[0]])))
      == "7: floor -1, corridor 1, 1484±266, exit 1 in 1484"
  })
}

test "a phone that hears nothing is told that there are too few beacons" {
  with_server(() => {
    expect send(phone.request(7, [])) == phone.refusal(7, status: 2)
  })
}

test "a malformed request is refused under its id" {
  with_server(() => {
    expect send(phone.request(7, []) + [0]) == phone.refusal(7, status: 1)
  })
}

test "a datagram that isn't a request gets no reply, and the server carries on" {
  with_server(() => {
    expect send(phone.refusal(7, status: 2)).is_empty()
    expect send(phone.refusal(7, status: 2, mark: "WAY!")).is_empty()
    expect send("GET / HTTP/1.1\r\n\r\n").is_empty()
    expect send(phone.request(7, [])[..8]).is_empty()
    expect send(phone.request(7, []) + List.filled(2000, u8(0))).is_empty()
    expect send(phone.request(8, [])) == phone.refusal(8, status: 2)
  })
}

test "the largest request is answered, and one that's a byte longer isn't" {
  with_server(() => {
    strangers = List.filled_by(255 - upstairs.size, i => (u32(1000 + i), Dbm(-50)))
    largest = request(7, strangers + upstairs)
    expect largest.size == 1284 and send(largest) == send(request(7, upstairs))
    expect send(largest + [0]).is_empty()
  })
}

test "a shutdown is prompt and clean" {
  with_server(() => {
    since = checkpoint()
    send_sigterm()
    expect since.exit_codes() == [0] and checkpoint().at - since.at < 1000
  })
}
