// These tests run the real main on a simulated network and clock. They build and read datagrams
// without src/wire.stet, so that they notice a change to the protocol.
import server/scenarios { checkpoint, send_sigterm, udp_connect_to, write_bytes }

with scenarios

fn with_server(scenario: fn()) {
  scenarios.run(main, settings: ["--listen", "127.0.0.1:8090"], scenario)
}

fn packet(kind: u8, body: [u8]) -> List<u8> { concat(["TB", [1, kind], body]) }

// Sends a datagram, unless it's empty, and returns the next one that arrives within 100 ms.
fn exchange(device: Str, datagram: [u8]) -> List<u8> {
  udp_connect_to(device, 8090)
  write_bytes(device, datagram, 100ms).bytes()
}

fn hello() -> List<u8> { packet(0x01, [0; 40]) }

test "a hello gets a cookie that's no larger than it" {
  with_server(() => {
    reply = exchange("ann", hello())
    expect reply.starts_with(packet(0x81, [])) and reply.size == hello().size
  })
}

test "a datagram that isn't a request gets no reply" {
  with_server(() => {
    expect exchange("ann", packet(0x01, [0; 39])).is_empty()
    expect exchange("ann", packet(0x01, [0; 41])).is_empty()
    expect exchange("ann", packet(0x01, [0; 5000])).is_empty()
    expect exchange("ann", packet(0x81, [0; 40])).is_empty()
    expect exchange("ann", "GET / HTTP/1.1").is_empty()
  })
}

test "SIGTERM stops the server cleanly" {
  with_server(() => {
    since = checkpoint()
    send_sigterm()
    expect since.exit_codes() == [0] and checkpoint().at - since.at < 1000
  })
}
