// These tests run the real main on a simulated network and clock. They build and read datagrams
// without src/wire.stet, so that they notice a change to the protocol.
import server/scenarios { checkpoint, run_command, send_sigterm, udp_connect_to, wait, write_bytes }

with scenarios

const studio_file = """
  \{
    "on_air": [0],
    "people": [
      \{ "id": 0, "name": "air", "role": "broadcast" },
      \{ "id": 1, "name": "ann", "role": "host" },
      \{ "id": 2, "name": "bob", "role": "host" },
      \{ "id": 3, "name": "gus", "role": "guest" },
      \{ "id": 4, "name": "pat", "role": "producer" }
    ]
  }
  """

fn token_of(name: Str) -> Text { "{name}-0123456789abcdef" }

fn tokens_setting() -> Text {
  pairs = ["air", "ann", "bob", "gus", "pat"].map(name => "{name}:{token_of(name)}")
  "TOKENS={pairs.join(",")}"
}

fn with_server(scenario: fn()) {
  scenarios.run(
    main,
    settings: ["--listen", "127.0.0.1:8090", "--studio", "studio.json", tokens_setting()],
    files: [("studio.json", studio_file)],
    scenario,
  )
}

fn packet(kind: u8, body: [u8]) -> List<u8> { concat(["TB", [1, kind], body]) }

// Sends a datagram, unless it's empty, and returns the next one that arrives within 100 ms.
fn exchange(device: Str, datagram: [u8]) -> List<u8> {
  udp_connect_to(device, 8090)
  write_bytes(device, datagram, 100ms).bytes()
}

fn hello() -> List<u8> { packet(0x01, [0; 40]) }

fn refusal(code: u8) -> List<u8> { packet(0xff, [code]) }

// Says hello, and returns the join request that would follow.
fn join_request(device: Str, token: Str) -> List<u8> {
  packet(0x02, concat([exchange(device, hello())[4..], token]))
}

type Client { device: Text, session: List<u8> }

fn join_from(device: Str, name: Str) -> Client {
  welcome = exchange(device, join_request(device, token_of(name)))
  expect welcome.starts_with(packet(0x82, [])) and welcome.size == 21
  Client { device, session: welcome[4..] }
}

fn join(name: Str) -> Client { join_from(name, name) }

fn Client.request(self, kind: u8, body: [u8] = []) -> List<u8> {
  exchange(@device, packet(kind, concat([@session, body])))
}

// Sends a keep-alive, which is only answered if the session is over.
fn Client.is_joined(self) -> Bool {
  reply = @request(0x03)
  expect reply.is_empty() or reply == refusal(4)
  reply.is_empty()
}

test "a hello gets a cookie that's no larger than it" {
  with_server(() => {
    reply = exchange("ann", hello())
    expect reply.starts_with(packet(0x81, [])) and reply.size == hello().size
  })
}

test "a datagram that isn't a request gets no reply" {
  with_server(() => {
    expect exchange("ann", packet(0x01, [0; 39])).is_empty()
    expect exchange("ann", packet(0x01, [0; 41])).is_empty()
    expect exchange("ann", packet(0x01, [0; 5000])).is_empty()
    expect exchange("ann", packet(0x81, [0; 40])).is_empty()
    expect exchange("ann", "GET / HTTP/1.1").is_empty()
  })
}

test "SIGTERM stops the server cleanly" {
  with_server(() => {
    since = checkpoint()
    send_sigterm()
    expect since.exit_codes() == [0] and checkpoint().at - since.at < 1000
  })
}

test "a person joins with their token, and stays until they leave" {
  with_server(() => {
    gus = join("gus")
    expect gus.session[0] == 3 and gus.is_joined()
    expect gus.request(0x04).is_empty()
    expect not gus.is_joined()
  })
}

test "a join needs the right token, and a fresh cookie for its own address" {
  with_server(() => {
    expect exchange("eve", join_request("eve", token_of("eve"))) == refusal(2)
    expect exchange("eve", join_request("eve", "")) == refusal(2)

    request = join_request("ann", token_of("ann"))
    expect exchange("eve", request) == refusal(1)
    wait(11s)
    expect exchange("ann", request) == refusal(1)
  })
}

test "a session works only from its address, with its key, for its person" {
  with_server(() => {
    ann = join("ann")
    pat = join("pat")
    expect not Client { ..ann, device: "eve" }.is_joined()
    expect not Client { ..ann, session: concat([[1], pat.session[1..]]) }.is_joined()
    expect not Client { ..ann, session: concat([[4], ann.session[1..]]) }.is_joined()
    expect ann.is_joined() and pat.is_joined()
  })
}

test "a repeated join gets the same session, and a delayed one can't replace a newer session" {
  with_server(() => {
    request = join_request("ann", token_of("ann"))
    welcome = exchange("ann", request)
    expect exchange("ann", request) == welcome

    wait(1s)
    spare = join_from("spare", "ann")
    expect exchange("ann", request) == refusal(1)
    expect spare.is_joined()
    expect not Client { device: "ann", session: welcome[4..] }.is_joined()
  })
}

test "a device that joins as someone else loses its old session" {
  with_server(() => {
    ann = join_from("rack", "ann")
    wait(1s)
    air = join_from("rack", "air")
    expect air.is_joined() and not ann.is_joined()
  })
}

test "the server doesn't start with a mistake in the studio file" {
  (right, wrong, complaint) = each(
    (`"id": 2`, `"id": 1`, "two people with the id 1"),
    (`"bob"`, `"ann"`, "two people called"),
    (`"bob"`, `"rob"`, "a name that isn't in the studio file"),
    (`"id": 2`, `"id": 128`, "id must be at most 127"),
    (`"guest"`, `"star"`, "role must be host, guest, producer or broadcast"),
    ("[0]", "[32]", "must be at most 31"),
  )
  file = studio_file.replace(right, wrong)
  scenarios.run(main, autostart: false, files: [("studio.json", file)], () => {
    outcome = run_command("{tokens_setting()} --listen 127.0.0.1:8090 --studio studio.json")
    expect outcome.exit_code == 2 and outcome.stderr.contains(complaint)
  })
}
