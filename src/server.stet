// The server's loop. One task owns all of the state, and answers each datagram in turn.
import net
import ./cookie
import ./wire { Reply, Request }

type Server { socket: read net.Socket, cookies: cookie.Signer, started_at: MonotonicTime }

// Serves until the task is canceled or the socket fails.
pub fn run(socket: net.Socket) {
  server = Server { socket, cookies: cookie.Signer(), started_at: Clock.monotonic() }
  loop {
    var datagram = List<u8>()
    match Udp.receive(server.socket, edit datagram, wire.max_datagram_size) {
      :ok(_, sender) => server.handle(sender, datagram)
      :refused | :timed_out => {}
      :closed | :canceled | :malformed => return
    }
  }
}

fn Server.uptime(self) -> Duration { Clock.monotonic() - @started_at }

fn Server.handle(self, sender: net.Peer, datagram: [u8]) {
  // Only requests get a reply. Two servers that refused each other's refusals would never stop.
  request = wire.decode(datagram) else return
  @send(sender, @answer(sender, request))
}

fn Server.answer(self, sender: net.Peer, request: Request) -> Reply {
  match request {
    :hello => :cookie(@cookies.issue(address_of(sender), @uptime()))
  }
}

// A datagram that can't be sent is lost like any other, which clients already allow for.
fn Server.send(self, receiver: net.Peer, reply: Reply) {
  _ = Udp.reply(@socket, receiver, wire.encode(reply))
}

fn address_of(peer: net.Peer) -> Text {
  endpoint = peer.endpoint() else panic("a UDP sender has an address")
  "{endpoint}"
}
