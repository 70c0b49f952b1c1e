// These tests run the real main on a simulated network and clock.
import server/scenarios { checkpoint, send_sigterm, udp_connect_to, write_bytes }
import ./phone

with scenarios

fn with_server(scenario: fn()) {
  scenarios.run(main, settings: ["--listen", "127.0.0.1:8090"], () => {
    udp_connect_to("phone", 8090)
    scenario()
  })
}

// Sends a datagram, and returns the reply, which is empty if none comes.
fn send(bytes: [u8], from: Str = "phone") -> List<u8> { write_bytes(from, bytes, 1s).bytes() }

test "a phone that hears nothing is told that there are too few beacons" {
  with_server(() => {
    expect send(phone.request(7, [])) == phone.refusal(7, status: 2)
  })
}

test "a malformed request is refused under its id" {
  with_server(() => {
    expect send(phone.request(7, []) + [0]) == phone.refusal(7, status: 1)
  })
}

test "a datagram that isn't a request gets no reply, and the server carries on" {
  with_server(() => {
    expect send(phone.refusal(7, status: 2)).is_empty()
    expect send("GET / HTTP/1.1\r\n\r\n").is_empty()
    expect send(phone.request(7, [])[..8]).is_empty()
    expect send(phone.request(7, []) + List.filled(2000, u8(0))).is_empty()
    expect send(phone.request(8, [])) == phone.refusal(8, status: 2)
  })
}

test "a shutdown is prompt and clean" {
  with_server(() => {
    since = checkpoint()
    send_sigterm()
    expect since.exit_codes() == [0] and checkpoint().at - since.at < 1000
  })
}
