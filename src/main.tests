// Starting and stopping the server, and what it ignores. Other subjects are in src/scenarios.
import server/scenarios { checkpoint, run_command, send_sigterm, wait }
import ./testing/clients { exchange, new_device }
import ./testing/datagrams { packet }
import ./testing/stage { studio_file, tokens_setting, with_server }

with scenarios

test "a datagram that isn't a request gets no reply" {
  with_server(() => {
    expect exchange(new_device(), packet(0x01, [0; 39])).is_empty()
    expect exchange(new_device(), packet(0x01, [0; 41])).is_empty()
    expect exchange(new_device(), packet(0x01, [0; 5000])).is_empty()
    expect exchange(new_device(), packet(0x81, [0; 40])).is_empty()
    expect exchange(new_device(), "GET / HTTP/1.1").is_empty()
  })
}

test "SIGTERM stops the server cleanly" {
  with_server(() => {
    since = checkpoint()
    send_sigterm()
    expect since.exit_codes() == [0] and checkpoint().at - since.at < 1000
  })
}

test "the server exits with 1 if its socket fails, but not if a datagram is refused" {
  is_closed = each(true, false)
  with_server(() => {
    since = checkpoint()
    Udp.receive.answer_next(if is_closed { :closed } else { :refused })
    wait(50ms)
    expect since.was_logged("the socket failed") == is_closed
    expect since.exit_codes() == if is_closed { [1] } else { [] }
  })
}

test "the server doesn't start with a mistake in the studio file" {
  (right, wrong, complaint) = each(
    (`"id": 2`, `"id": 1`, "two people with the id 1"),
    (`"bob"`, `"ann"`, "two people called"),
    (`"bob"`, `"rob"`, "a name that isn't in the studio file"),
    (`"id": 2`, `"id": 128`, "id must be at most 127"),
    (`"guest"`, `"star"`, "role must be host, guest, producer or broadcast"),
    ("[0]", "[32]", "must be at most 31"),
    (`"gus"`, `"gus", "talk": [32]`, "talk must be at most 31"),
    (`"gus"`, `"gus", "listen": [0, -1]`, "listen must be"),
    (`"gus"`, `"gus", "talk": null`, "talk is null"),
    (`"gus"`, `"gus", "takl": []`, "takl"),
    (`"air"`, `"air", "listen": []`, "a talk or listen list for the broadcast"),
    (`"air"`, `"air", "talk": [0]`, "a talk or listen list for the broadcast"),
  )
  file = studio_file.replace(right, wrong)
  scenarios.run(main, autostart: false, files: [("studio.json", file)], () => {
    outcome = run_command("{tokens_setting()} --listen 127.0.0.1:8090 --studio studio.json")
    expect outcome.exit_code == 2 and outcome.stderr.contains(complaint)
  })
}
