// Runs the built server at its largest size, on real sockets: 128 people who all talk at once on
// all 32 circuits. A busy machine may make frames late, so their share is reported and not judged.
// But every mix has to be exactly right for the frames that are in it. Before that, it
// checks how a late server reads a real socket. After it, 127 producers listen in on one host, and
// then one of them sets all 128 patches.
import exec
import io
import net
import settings
import tasks

const people = 128
const host_id = people - 1
const frame_count = 500
const token_suffix = "0123456789abcdef"

// Person n's frames are `marker` at sample n, so a mix shows who's in it. After the markers comes a
// sample that's 1 for everyone, and the rest are at full scale.
const marker = 1000
const full_scale = 32_767

type Client { id: Int, socket: net.Socket, session: List<u8> }

fn packet(kind: u8, body: [u8]) -> List<u8> { concat(["TB", [1, kind], body]) }

fn send(socket: net.Socket, kind: u8, body: [u8]) {
  if Udp.write(socket, packet(kind, body)) is not :sent { panic("couldn't send") }
}

fn next_datagram(socket: net.Socket) -> List<u8> {
  var datagram = List<u8>()
  outcome = tasks.limit_waits(10s, () => Udp.receive(socket, edit datagram, 2000))
  if outcome is not :ok(_, _) { panic("no reply") }
  if datagram[3] == 0xff { panic("a request was refused") }
  datagram
}

// Returns the body of the next datagram of this kind.
fn receive(socket: net.Socket, kind: u8) -> List<u8> {
  tasks.limit_waits(10s, () => {
    loop {
      datagram = next_datagram(socket)
      if datagram[3] == kind { return copy datagram[4..] }
    }
  })
}

fn join(id: Int, port: net.Port) -> Client {
  :ok(socket) = Udp.connect("127.0.0.1", port) else panic("no socket")
  send(socket, 0x01, [0; 40])
  send(socket, 0x02, concat([receive(socket, 0x81), "{id}-{token_suffix}"]))
  session = receive(socket, 0x82)
  client = Client { id, socket, session }
  client.subscribe()
  _ = receive(client.socket, 0x83)
  client
}

fn Client.subscribe(self, revision: u64 = 0) {
  send(@socket, 0x05, concat([@session, revision.be_bytes(), [200; 32]]))
}

fn Client.listen_in_on_host(self, revision: u64) {
  send(@socket, 0x0a, concat([@session, revision.be_bytes(), [u8(host_id)]]))
  if receive(@socket, 0x83) != revision.be_bytes() { panic("a producer isn't listening in") }
}

fn Client.samples(self) -> List<u8> {
  var bytes = List<u8>()
  for i in 0..people {
    bytes.put_be16(if i == @id { marker } else { 0 })
  }

  bytes.put_be16(1)
  for _ in people + 1..480 { bytes.put_be16(full_scale) }
  bytes
}

// Checks a mix at 200% volume, and returns who's in it.
fn Client.speakers_in(self, samples: [u8]) -> List<Int> {
  var speakers = List<Int>(), expected = List<u8>()
  for id in 0..people {
    is_heard = id != @id and samples.be16(2 * id) != 0
    if is_heard { speakers.push(id) }
    expected.put_be16(if is_heard { 2 * marker } else { 0 })
  }

  expected.put_be16(u16(2 * speakers.size))
  for _ in people + 1..480 {
    expected.put_be16(if speakers.is_empty() { 0 } else { full_scale })
  }

  if samples != expected { panic("a mix is wrong") }
  speakers
}

// Sends a frame for each mix, and returns how many of the others' frames were heard.
fn Client.converse(self, first_number: Int, may_hear: fn(Int) -> Bool) -> Int {
  samples = @samples()
  var frames_heard = List.filled(people, 0)
  for number in first_number..first_number + frame_count {
    send(@socket, 0x06, concat([@session, u64(number).be_bytes(), [0xff; 4], samples]))
    mix = receive(@socket, 0x84)
    for id in @speakers_in(mix[25..]) { frames_heard[id] += 1 }
  }

  for id, count in frames_heard {
    if count == 0 and id != @id and may_hear(id) { panic("someone was never heard") }
    if count > 0 and not may_hear(id) { panic("someone was heard despite a patch") }
  }

  frames_heard.sum()
}

fn Client.revision_of(self, id: Int) -> u64 {
  send(@socket, 0x09, concat([@session, [u8(id)]]))
  receive(@socket, 0x85).be64(1) else panic("a patch has no revision")
}

// Leaves each person with one circuit, which three others share.
fn Client.split_into_fours(self) {
  for id in 0..people {
    circuit: u32 = 1 << (id % 32)
    revision = @revision_of(id) + 1
    patch = concat([[u8(id)], revision.be_bytes(), circuit.be_bytes(), circuit.be_bytes()])
    send(@socket, 0x08, concat([@session, patch]))
    if receive(@socket, 0x85) != concat([patch, [1]]) { panic("a patch wasn't set") }
  }
}

// Two requests wait in a stopped server's socket, with junk between them. It has to answer both
// before its next tick. A simulated socket can't show this, since it skips any amount of junk.
fn Client.check_backlog(self, server: exec.Child, junk_size: Size) {
  if Exec.signal(server, :stop, group: false) is not :done { panic("the server didn't pause") }
  _ = tasks.sleep(40ms)
  @subscribe()
  for _ in 0..100 { send(@socket, 0x00, List.filled(junk_size, u8(0))) }
  @subscribe()
  if Exec.signal(server, :cont, group: false) is not :done { panic("the server didn't resume") }

  _ = receive(@socket, 0x83)
  if next_datagram(@socket)[3] != 0x83 { panic("a tick ran before the backlog was read") }
}

fn main() {
  program = Env.get("PROGRAM") else panic("PROGRAM isn't set")
  port = settings.port("PORT") else panic("PORT isn't set")
  entries = List.filled_by(people, id => {
    role = if id == host_id { "host" } else { "producer" }
    "\{\"id\":{id},\"name\":\"person{id}\",\"role\":\"{role}\"}"
  })

  io.save("studio.json", "\{\"on_air\":[0],\"people\":[{entries.join(",")}]}")
  tokens = List.filled_by(people, id => "person{id}:{id}-{token_suffix}").join(",")

  command = exec.any_program("env", [
    "TOKENS={tokens}",
    copy Str(program),
    "--listen",
    "127.0.0.1:{port}",
    "--studio",
    "studio.json",
  ])
  :started(server) =
    exec.start(command, exec.Start { output: :pipe }) else panic("the server didn't start")
  if Exec.stream(server, :output)?.next() is none { panic("the server didn't start") }

  for junk_size in [1000, 1500] { join(0, port).check_backlog(server, junk_size) }

  clients = List.filled_by(people, id => join(id, port))
  heard = tasks.map(clients, client => client.converse(0, _ => true)).sum()
  Console.print("{heard} of {people * (people - 1) * frame_count} frames were heard")

  _ = tasks.map(clients, client => {
    if client.id != host_id { client.listen_in_on_host(revision: 1) }
    _ = client.converse(frame_count, id => id != host_id)
    client.subscribe(revision: 2)
    receive(client.socket, 0x83)
  })

  clients[0].split_into_fours()
  _ = tasks.map(clients, client => {
    // Reading up to this reply skips the mixes that were sent before the patches were set.
    _ = client.revision_of(client.id)
    client.converse(2 * frame_count, id => id % 32 == client.id % 32)
  })

  if exec.stop(server, :term, 10s) is not :exited(0) { panic("the server didn't stop cleanly") }
}
