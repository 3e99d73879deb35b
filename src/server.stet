// The server's loop. One task owns all of the state. It answers datagrams until a tick is due, and
// then sends everyone their mix.
import clock
import net
import sockets { Datagrams }
import tasks
import server/auth_throttle
import server/config
import ./audio
import ./cookie
import ./roster { Person, Roster }
import ./studio { Caller, Login, Refusal, Session, Studio, session_key_size }
import ./wire { Command, Reply, Request }

const max_late_ticks = 5

// The most datagrams to read once a tick is due, so that a flood can't put the tick off forever.
const max_backlog = audio.max_people * max_late_ticks

// Patches start at a random revision below this, so that a set from before a restart doesn't have
// the next one. The date wouldn't do, since a machine can boot with the same one again.
const first_revision_limit = 1 << 52

type SocketFailed {}

type Server {
  socket: read net.Socket,
  cookies: cookie.Signer,
  started_at: MonotonicTime,
  tokens: config.Tokens,
  studio: Studio<net.Peer>,
  next_tick: Size = 1,
}

// Serves until the task is canceled or the socket fails.
pub fn run(socket: net.Socket, roster: Roster, tokens: config.Tokens) {
  // There's no way around the functions whose claims say who's let in and what's sent.
  claim never uses Studio.join except [Server.join]
  claim never uses Studio.talk except [Server.handle]
  claim never uses Studio.set_patch except [Server.handle]
  claim never uses Studio.listen_in except [Server.handle]
  claim never uses Studio.tick except [Server.send_mixes]
  claim never uses Udp except [Server.send, Udp.receive, Udp.receive_now]
  claim never uses Server.send except [Server.handle, Server.send_mixes]

  var server = Server {
    socket,
    cookies: cookie.Signer(),
    started_at: Clock.monotonic(),
    tokens,
    studio: Studio(roster, first_revision: clock.random_id(first_revision_limit)),
  }

  while tasks.yield_now() {
    server.receive_until(server.next_tick * audio.tick) catch SocketFailed(_) { return }
    server.receive_backlog()
    server.expire_sessions()
    server.next_tick = tick_to_run(server.next_tick, server.uptime())
    server.send_mixes(server.next_tick)
    server.next_tick += 1
  }
}

// After a short stall, the missed ticks run at once. After a long one they're skipped, since their
// mixes would be too late to play.
fn tick_to_run(due: Size, now: Duration) -> Size {
  current = now / audio.tick
  if current - due > max_late_ticks { current } else { due }
}

expect tick_to_run(101, 1010ms) == 101
expect tick_to_run(101, 1069ms) == 101
expect tick_to_run(101, 1070ms) == 107

// How many ticks are about to run at once, because their time has already come.
fn overdue_ticks(due: Size, now: Duration) -> Size {
  max(now / audio.tick + 1 - tick_to_run(due, now), 0)
}

test overdue_ticks {
  101, 1009ms => 0
  101, 1010ms => 1
  101, 1069ms => 6
  101, 1070ms => 1
}

fn Server.uptime(self) -> Duration { Clock.monotonic() - @started_at }

fn Server.receive_until(edit self, deadline: Duration) {
  while @uptime() < deadline {
    var datagram = List<u8>()
    outcome = tasks.limit_waits(deadline - @uptime(), () => {
      Udp.receive(@socket, edit datagram, wire.max_datagram_size)
    })

    match outcome {
      :ok(_, sender) => @handle(sender, datagram)
      :refused => {}
      :timed_out | :canceled => return
      :closed | :malformed => fail SocketFailed {}
    }
  }
}

// Frames that arrived in time mustn't count as missing because the server itself was late.
fn Server.receive_backlog(edit self) {
  // It handles everything that's waiting, or else five frames for each of 128 people.
  claim Server.handle.calls.size >= 5 * 128
    or (last Udp.receive_now returned outcome and outcome is not :ok(_, _))

  // No read drops a datagram for its size. After many of those it would wrongly answer :empty.
  claim before Udp.receive_now(_, _, max_bytes) { max_bytes >= u16.max_value() }

  for _ in 0..max_backlog {
    var datagram = List<u8>()
    :ok(_, sender) = Udp.receive_now(@socket, edit datagram, wire.max_datagram_size) else return
    @handle(sender, datagram)
  }
}

fn Server.expire_sessions(edit self) {
  for id in @studio.expire_sessions(@uptime()) { Log.line("person {id} timed out") }
}

fn Server.send_mixes(edit self, tick: Size) {
  // Each mix of one tick is sent once, to its own address.
  claim Studio<net.Peer>.tick.calls.size == 1 and Server.send.calls.size == @studio.member_count()
  claim before Server.send(_, receiver, reply) {
    last Studio<net.Peer>.tick returned mixes
      and mixes.get(Server.send.calls.size) is some(mix)
      and receiver == mix.address
      and reply == :mix(mix.session, tick, mix.samples)
  }

  for mix in @studio.tick() { @send(mix.address, :mix(mix.session, tick, mix.samples)) }
}

fn Server.handle(edit self, sender: net.Peer, datagram: [u8]) {
  // An answer goes only to whoever asked, and never has sound in it.
  claim before Server.send(_, receiver, reply) { receiver == sender and reply is not :mix(_, _, _) }

  // A frame is queued as it was sent, for the person whose session came with it from that address.
  claim before Studio<net.Peer>.talk(_, caller, number, frame, _) {
    wire.decode(datagram) is some(:command(session, command))
      and command == :talk(number, frame)
      and caller.id == session.person
      and Studio<net.Peer>.authenticate(_, session, sender, _) returned _
  }

  // The same goes for a patch that's set.
  claim before Studio<net.Peer>.set_patch(_, caller, person, patch) {
    wire.decode(datagram) is some(:command(session, command))
      and command == :set_patch(person, patch)
      and caller.id == session.person
      and Studio<net.Peer>.authenticate(_, session, sender, _) returned _
  }

  // Nobody can listen in by passing for a producer.
  claim before Studio<net.Peer>.listen_in(_, caller, revision, person) {
    wire.decode(datagram) is some(:command(session, command))
      and command == :listen_in(revision, person)
      and caller.id == session.person
      and Studio<net.Peer>.authenticate(_, session, sender, _) returned _
  }

  // Only requests get a reply. Two servers that refused each other's refusals would never stop.
  request = wire.decode(datagram) else return
  answer = @answer(sender, request) catch refusal { return @send(sender, :refused(refusal)) }
  if answer is some(reply) { @send(sender, reply) }
}

fn Server.answer(edit self, sender: net.Peer, request: Request) -> Reply? {
  match request {
    :hello => :cookie(@cookies.issue(address_of(sender), @uptime()))
    :join(given_cookie, token) => :welcome(@join(sender, given_cookie, token))
    :command(session, command) => @obey(@studio.authenticate(session, sender, @uptime()), command)
  }
}

fn Server.join(edit self, sender: net.Peer, given_cookie: [u8], token: Str) -> Session {
  // Nobody joins without their own token, and a cookie for the address that gets their mixes.
  claim before Studio<net.Peer>.join(_, person, _, _, _) {
    last auth_throttle.verify_token_text(_, token, _) returned :valid(name) and name == person.name
  }

  claim before Studio<net.Peer>.join(_, _, login, _, _) {
    login.address == sender
      and last cookie.Signer.verify(_, given_cookie, address, _) returned issued_at
      and address == address_of(sender)
      and issued_at == login.hello_at
  }

  now = @uptime()
  hello_at = @cookies.verify(given_cookie, address_of(sender), now) else fail Refusal.bad_cookie
  person = @owner_of(token, sender)
  login = Login { address: sender, hello_at }
  session = @studio.join(person, login, Random.bytes(session_key_size), now)
  Log.line("person {person.id} ({person.name}) joined from {address_of(sender)}")
  session
}

// Wrong tokens count against the sender's address, so check its cookie first.
fn Server.owner_of(self, token: Str, sender: net.Peer) -> Person {
  connection = Datagrams.accept_sender(@socket, sender) else fail Refusal.try_later
  match auth_throttle.verify_token_text(connection, token, @tokens) {
    :valid(name) =>
      @studio.roster.person_named(name) else panic("each token's owner is in the roster")
    :invalid => fail Refusal.bad_token
    :try_later => fail Refusal.try_later
  }
}

fn Server.obey(edit self, caller: Caller, command: Command) -> Reply? {
  match command {
    :keep_alive => {}
    :subscribe(revision, volumes) =>
      return :subscribed(@studio.subscribe(caller, revision, volumes))
    :listen_in(revision, person) => return :subscribed(@studio.listen_in(caller, revision, person))
    :talk(number, frame) =>
      @studio.talk(caller, number, frame, overdue_ticks(@next_tick, @uptime()))
    :set_patch(person, patch) => return :patch(@studio.set_patch(caller, person, patch))
    :get_patch(person) => return :patch(@studio.get_patch(caller, person))
    :leave => {
      @studio.leave(caller)
      Log.line("person {caller.id} left")
    }
  }

  none
}

// A datagram that can't be sent is lost like any other, which clients already allow for. Waiting
// long for room would hold up everyone's sound.
fn Server.send(self, receiver: net.Peer, reply: Reply) {
  claim before Udp.reply(_, to, bytes) { to == receiver and bytes == wire.encode(reply) }

  datagram = wire.encode(reply)
  _ = tasks.limit_waits(audio.tick, () => Udp.reply(@socket, receiver, datagram))
}

fn address_of(peer: net.Peer) -> Text {
  endpoint = peer.endpoint() else panic("a UDP sender has an address")
  "{endpoint}"
}
