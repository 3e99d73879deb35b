// How a scenario finds out what people hear.
//
// Every sample of a test's frame has the same level, and so does every sample of a mix. What a
// person heard is written in runs: "0x2 500x3" is two silent ticks, and then three at level 500.
import ./clients { Client, receive }
import ./datagrams { is_mix }

// Waits for a tick, which counts as tick 0, and calls `after_tick` with 0, 1 and so on. Returns
// what each listener heard from tick 1 on, under their id.
//
// `replies` is all that they may be sent besides mixes, in order, each with its receiver's id. It
// leaves out those that `after_tick` waits for. To carry on from a tick that has just been, without
// waiting for another, pass its number as `tick_0`.
pub fn record(
  listeners: [read Client],
  ticks: Size = 40,
  replies: [(u8, List<u8>)] = [],
  tick_0: Int? = none,
  after_tick: fn(Int),
) -> Map<u8, Text> {
  var levels = Map<u8, List<i16>>(), received = List<(u8, List<u8>)>()
  began_at = tick_0 else wait_for_tick(listeners)
  for tick in 0..ticks {
    after_tick(tick)
    for listener in listeners {
      var datagram = receive(listener.device, 10s)
      while not is_mix(datagram) and not datagram.is_empty() {
        received.push((listener.id(), datagram))
        datagram = receive(listener.device, 10s)
      }

      (number, level) = listener.tick_and_level(datagram)
      expect number == began_at + tick + 1
      levels.get_or_insert(listener.id(), []).push(level)
    }
  }

  expect received == replies
  Map.of_pairs(levels.map((id, heard) => (id, runs_of(heard))))
}

// The runs for one tick at each level from 1 to `last`.
pub fn rising(last: Size) -> Text { runs_of(List.filled_by(last, i => i16(i + 1))) }

// Returns a tick's number at the instant of that tick, with no listener having a mix left to read.
pub fn wait_for_tick(listeners: [read Client]) -> Int {
  listeners[0].skip_mixes()
  tick = listeners[0].next_tick()
  for other in listeners[1..] {
    while other.next_tick() < tick {}
  }

  tick
}

fn runs_of(levels: [i16]) -> Text {
  levels.chunks_by(level => level).map(run => "{run[0]}x{run.size}").join(" ")
}
