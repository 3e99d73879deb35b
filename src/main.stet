// talkback --listen HOST:PORT --studio FILE
//
// A UDP intercom that gives everyone in a television studio a personal mix of the others. The
// variable TOKENS has the token that each person joins with, as in "ann:TOKEN,bob:TOKEN".

// A panic would silence the whole studio.
must only panic explicitly

import cli
import io
import net
import serving
import sockets { Datagrams }
import tasks
import server/config
import ./roster
import ./server

data Options is cli.Cli {
  listen: net.Address,  // where clients send their datagrams
  studio: cli.File,     // who may join, and which circuits are on air
}

// The exit code is 2 for a bad setting, and 1 for any other failure.
fn main() -> u8 {
  options = cli.read<Options>("talkback") catch e { return cli.report(e) }
  tokens = config.tokens_from_env("TOKENS")
  studio = roster.load(options.studio.path(), tokens.names())

  _serving = serving.begin()
  socket = net.listen_udp(options.listen.host, options.listen.port)
  local = Datagrams.local_address(socket)?.endpoint() else panic("a UDP socket has an address")
  Console.line("listening on {options.listen.line_with_port(local.port)}")
  was_told_to_stop = tasks.cancel_when(
    () => {
      server.run(socket, studio, tokens)
      tasks.is_canceled()
    },
    () => { _ = Signal.wait_for_term() },
  )
  if was_told_to_stop { 0 } else { io.report(1, "talkback: the socket failed") }
}
