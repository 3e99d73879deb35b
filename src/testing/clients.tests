// The devices that talk to the simulated server. A Client is a device that has joined.
import net
import tasks
import ./datagrams {
  hello, is_mix, packet, patch_fields, patch_reply, refusal, revision_in, steady, subscribed,
}
import ./stage { studio_file, token_of, with_server }

// Devices are plain sockets. A scene's `write_bytes` takes 10 ms, so it would fall behind the
// mixes.
pub fn new_device() -> net.Socket {
  :ok(device) = Udp.connect("127.0.0.1", 8090) else panic("no socket")
  device
}

pub fn send(device: net.Socket, datagram: [u8]) { expect Udp.write(device, datagram) is :sent }

// Returns the next datagram, or an empty one if none arrives in time.
pub fn receive(device: net.Socket, limit: Duration) -> List<u8> {
  var datagram = List<u8>()
  _ = tasks.limit_waits(limit, () => Udp.receive(device, edit datagram, 2000))
  datagram
}

// Sends a datagram, and returns the reply that arrives within 100 ms, if any. Mixes are skipped.
pub fn exchange(device: net.Socket, datagram: [u8]) -> List<u8> {
  send(device, datagram)
  deadline = Clock.monotonic() + 100ms
  loop {
    reply = receive(device, deadline - Clock.monotonic())
    if not is_mix(reply) { return reply }
  }
}

// Says hello, and returns the join request that would follow.
pub fn join_request(device: net.Socket, token: Str) -> List<u8> {
  packet(0x02, concat([exchange(device, hello())[4..], token]))
}

// Sends a keep-alive, which is only answered if the session is over.
pub fn accepts_session(device: net.Socket, session: [u8]) -> Bool {
  reply = exchange(device, packet(0x03, session))
  expect reply.is_empty() or reply == refusal(4)
  reply.is_empty()
}

pub data Client { device: net.Socket, session: List<u8> }

pub fn join_from(take device: net.Socket, name: Str) -> Client {
  welcome = exchange(device, join_request(device, token_of(name)))
  expect welcome.starts_with(packet(0x82, [])) and welcome.size == 21
  Client { device, session: welcome[4..] }
}

pub fn join(name: Str) -> Client { join_from(new_device(), name) }

pub fn join_and_subscribe(name: Str, first_volumes: [u8]) -> Client {
  client = join(name)
  expect client.subscribe(0, first_volumes) == subscribed(0)
  client
}

pub fn Client.id(self) -> u8 { @session[0] }

// A datagram that has this client's session.
pub fn Client.packet(self, kind: u8, body: [u8] = []) -> List<u8> {
  packet(kind, concat([@session, body]))
}

pub fn Client.request(self, kind: u8, body: [u8] = []) -> List<u8> {
  exchange(@device, @packet(kind, body))
}

pub fn Client.keep_alive(self) { send(@device, @packet(0x03)) }

pub fn Client.leave(self) { send(@device, @packet(0x04)) }

pub fn Client.is_joined(self) -> Bool { accepts_session(@device, @session) }

pub fn Client.subscribe(self, revision: u64, first_volumes: [u8]) -> List<u8> {
  others = List.filled(32 - first_volumes.size, u8(0))
  @request(0x05, concat([revision.be_bytes(), first_volumes, others]))
}

pub fn Client.listen_in(self, revision: u64, person: u8) -> List<u8> {
  @request(0x0a, concat([revision.be_bytes(), [person]]))
}

pub fn Client.get_patch(self, person: u8) -> List<u8> { @request(0x09, [person]) }

pub fn Client.set_patch(self, person: u8, revision: u64, talk: u32, listen: u32) -> List<u8> {
  @request(0x08, patch_fields(person, revision, talk, listen))
}

pub fn Client.revision_of(self, person: u8) -> u64 { revision_in(@get_patch(person)) }

// Sets the patch of someone who has joined, and expects that to work.
pub fn Client.repatch(self, person: u8, talk: u32, listen: u32) {
  revision = @revision_of(person) + 1
  expect @set_patch(person, revision, talk, listen) == patch_reply(person, revision, talk, listen)
}

pub fn Client.frame(self, number: Int, circuits: u32, level: i16) -> List<u8> {
  @packet(0x06, concat([u64(number).be_bytes(), circuits.be_bytes(), steady(level)]))
}

pub fn Client.private_frame(self, number: Int, host: u8, level: i16) -> List<u8> {
  @packet(0x07, concat([u64(number).be_bytes(), [host], steady(level)]))
}

pub fn Client.talk(self, number: Int, circuits: u32, level: i16) {
  send(@device, @frame(number, circuits, level))
}

pub fn Client.talk_privately(self, number: Int, host: u8, level: i16) {
  send(@device, @private_frame(number, host, level))
}

pub fn Client.skip_mixes(self) {
  while is_mix(receive(@device, 1ms)) {}
}

// Reads the next mix, and returns its tick.
pub fn Client.next_tick(self) -> Int { @tick_and_level(receive(@device, 10s)).0 }

pub fn Client.count_mixes_until_they_stop(self) -> Int {
  var count = 0
  while is_mix(receive(@device, 1s)) { count += 1 }
  count
}

pub fn Client.tick_and_level(self, mix: [u8]) -> (Int, i16) {
  expect mix.starts_with(packet(0x84, @session))
  level = i16.wrap(mix.be16(29) else panic("the mix is too short"))
  expect mix[29..] == steady(level)
  (Int(mix.be64(21) else panic("the mix is too short")), level)
}

// The six people in the studio file, once they've joined.
pub data Cast { air: Client, ann: Client, bob: Client, gus: Client, pat: Client, sam: Client }

pub fn join_everyone() -> Cast {
  Cast {
    air: join("air"),
    ann: join("ann"),
    bob: join("bob"),
    gus: join("gus"),
    pat: join("pat"),
    sam: join("sam"),
  }
}

// These are in the order of their ids.
pub fn Cast.everyone(self) -> List<read Client> { [@air, @ann, @bob, @gus, @pat, @sam] }

// Starts the server, and has everyone join.
pub fn with_cast(file: Str = studio_file, scenario: fn(Cast)) {
  with_server(file, () => scenario(join_everyone()))
}
