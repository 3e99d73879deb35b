// The server's loop. One task owns all of the state, and answers each datagram in turn.
import net
import sockets { Datagrams }
import server/auth_throttle
import server/config
import ./cookie
import ./roster { Person, Roster }
import ./studio { Caller, Login, Refusal, Session, Studio, session_key_size }
import ./wire { Command, Reply, Request }

type Server {
  socket: read net.Socket,
  cookies: cookie.Signer,
  started_at: MonotonicTime,
  roster: Roster,
  tokens: config.Tokens,
  studio: Studio<net.Peer>,
}

// Serves until the task is canceled or the socket fails.
pub fn run(socket: net.Socket, roster: Roster, tokens: config.Tokens) {
  var server = Server {
    socket,
    cookies: cookie.Signer(),
    started_at: Clock.monotonic(),
    roster,
    tokens,
    studio: Studio(roster.broadcast_volumes()),
  }

  loop {
    var datagram = List<u8>()
    match Udp.receive(server.socket, edit datagram, wire.max_datagram_size) {
      :ok(_, sender) => server.handle(sender, datagram)
      :refused | :timed_out => {}
      :closed | :canceled | :malformed => return
    }
  }
}

fn Server.uptime(self) -> Duration { Clock.monotonic() - @started_at }

fn Server.handle(edit self, sender: net.Peer, datagram: [u8]) {
  // Only requests get a reply. Two servers that refused each other's refusals would never stop.
  request = wire.decode(datagram) else return
  answer = @answer(sender, request) catch refusal { return @send(sender, :refused(refusal)) }
  if answer is some(reply) { @send(sender, reply) }
}

fn Server.answer(edit self, sender: net.Peer, request: Request) -> Reply? {
  match request {
    :hello => :cookie(@cookies.issue(address_of(sender), @uptime()))
    :join(given_cookie, token) => :welcome(@join(sender, given_cookie, token))
    :command(session, command) => @obey(@studio.authenticate(session, sender), command)
  }
}

fn Server.join(edit self, sender: net.Peer, given_cookie: [u8], token: Str) -> Session {
  now = @uptime()
  hello_at = @cookies.verify(given_cookie, address_of(sender), now) else fail Refusal.bad_cookie
  person = @owner_of(token, sender)
  login = Login { address: sender, hello_at }
  session = @studio.join(person, login, Random.bytes(session_key_size))
  Log.line("person {person.id} ({person.name}) joined from {address_of(sender)}")
  session
}

// Wrong tokens count against the sender's address, so check its cookie first.
fn Server.owner_of(self, token: Str, sender: net.Peer) -> Person {
  connection = Datagrams.accept_sender(@socket, sender) else fail Refusal.try_later
  match auth_throttle.verify_token_text(connection, token, @tokens) {
    :valid(name) => @roster.person_named(name) else panic("each token's owner is in the roster")
    :invalid => fail Refusal.bad_token
    :try_later => fail Refusal.try_later
  }
}

fn Server.obey(edit self, caller: Caller, command: Command) -> Reply? {
  match command {
    :keep_alive => {}
    :leave => {
      @studio.leave(caller)
      Log.line("person {caller.id} left")
    }
  }

  none
}

// A datagram that can't be sent is lost like any other, which clients already allow for.
fn Server.send(self, receiver: net.Peer, reply: Reply) {
  _ = Udp.reply(@socket, receiver, wire.encode(reply))
}

fn address_of(peer: net.Peer) -> Text {
  endpoint = peer.endpoint() else panic("a UDP sender has an address")
  "{endpoint}"
}
