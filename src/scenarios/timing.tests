// Frames whose count goes back or that come in batches, and a server that's late.
import net
import tasks
import server/scenarios { main_host }
import ../testing/clients { join, join_everyone, send, with_cast }
import ../testing/datagrams { packet, refusal }
import ../testing/people { air_id, ann_id, gus_id, pat_id }
import ../testing/recording { record, rising, wait_for_tick }
import ../testing/stage { file_with_waiting_guest, with_server }

with scenarios

type Millis = Int where 0 <= it < 60

// The simulated socket always has room. This one has none for Ann's mixes from tick 100 to 200.
type FullSocket {}

FullSocket is Udp {
  forward listen, connect, connect_public, write, write_all, send, send_public
  forward receive, receive_now, reply_all, close

  fn reply(self, socket: net.Socket, to: net.Peer, bytes: [u8]) -> Udp.reply {
    if bytes.starts_with(packet(0x84, [ann_id]))
        and bytes.be64(21) is some(tick)
        and 100 <= tick < 200 {
      if tasks.sleep((200 - Int(tick)) * 10ms) is not :woke { return :timed_out }
    }

    Udp.reply(socket, to, bytes)
  }
}

test "a microphone whose count begins again is refused, and is heard once it has joined afresh" {
  with_server(file_with_waiting_guest(), () => {
    var cast = join_everyone()
    refusals = List.filled(100, (ann_id, refusal(9)))
    stuck = record(cast.everyone(), ticks: 200, replies: refusals, tick => {
      if tick < 100 { cast.ann.talk(5000 + tick, 1, 7) } else { cast.ann.talk(tick - 100, 1, 8) }
    })

    expect stuck[air_id] == "0x2 7x100 0x98"

    cast.ann = join("ann")
    afresh =
      record(cast.everyone(), ticks: 110, tick => if tick < 100 { cast.ann.talk(tick, 1, 8) })
    expect afresh[air_id] == "0x2 8x100 0x8"
  })
}

test "a count that goes back by less than 100 isn't refused, and is unheard until it catches up" {
  with_cast(cast => {
    heard = record(cast.everyone(), ticks: 130, tick => {
      if tick < 60 { cast.ann.talk(tick, 1, 100) }
      if 60 <= tick < 120 { cast.ann.talk(tick - 50, 1, 200) }
    })

    expect heard[air_id] == "0x2 100x60 0x50 200x10 0x8"
  })
}

test "a frame is refused from 100 below the highest of its own kind" {
  with_cast(file_with_waiting_guest(), cast => {
    // Each has a frame, who hears it, and its refusal.
    cases: List<(List<u8>, u8?, u8?)> = [
      (cast.pat.frame(1000, 1, 7), air_id, none),
      (cast.pat.frame(901, 1, 7), none, none),
      (cast.pat.frame(900, 1, 7), none, 9),
      (cast.pat.private_frame(0, ann_id, 7), ann_id, none),
      (cast.pat.private_frame(5000, ann_id, 7), ann_id, none),
      (cast.pat.frame(1001, 1, 7), air_id, none),
      (cast.pat.private_frame(4900, ann_id, 7), none, 9),
      (cast.pat.private_frame(4900, gus_id, 7), none, 6),
    ]
    for (frame, listener, code) in cases {
      refusals = [code].filter_map(given => (pat_id, refusal(try given)))
      heard = record(cast.everyone(), ticks: 20, replies: refusals, tick => {
        if tick == 0 { send(cast.pat.device, frame) }
      })

      for id, runs in heard {
        expect runs == if listener == id { "0x2 7x1 0x17" } else { "0x20" }
      }
    }
  })
}

test "a device that sends four frames at once is heard whole, even if its first four are late" {
  lateness = each(0, 2)
  with_cast(file_with_waiting_guest(), cast => {
    heard = record(cast.everyone(), ticks: lateness + 123, tick => {
      for number in 0..120 {
        arrives_after = if number < 4 { lateness } else { number / 4 * 4 }
        if tick == arrives_after { cast.ann.talk(number, 1, i16(number + 1)) }
      }
    })

    expect heard[air_id] == "0x{lateness + 2} {rising(120)} 0x1"
  })
}

test "ticks catch up after a short stall, and are skipped after a long one" {
  with_server(() => {
    air = join("air")
    first = wait_for_tick([air])
    main_host().pause(45ms)
    for later in 1..=10 { expect air.next_tick() == first + later }

    main_host().pause(1s)
    expect air.next_tick() == first + 110
  })
}

test "every frame that arrives while the server is late is heard on its tick" {
  stall = each(15ms, 45ms, 59ms)

  // With `early` frames sent ahead, Ann's voice is already that much further behind.
  early = each(0, 5)
  with_cast(cast => {
    heard = record([cast.air], tick => if tick == 0 {
      _ = tasks.sleep(1ms)
      _ = tasks.all(
        () => for number in 1..=20 {
          // Each frame has to queue behind other requests. A simulated socket holds 256 in all.
          for _ in 0..40 { cast.gus.keep_alive() }
          cast.ann.talk(number, 1, i16(number))
          if number > early { _ = tasks.sleep(10ms) }
        },
        () => {
          _ = tasks.sleep(58ms)  // This ends 1 ms before a tick.
          main_host().pause(stall)
        },
      )
    })

    expect heard[air_id] == "0x2 {rising(20)} 0x18"
  })
}

test "a voice that starts while the server is late is heard with no gap" {
  with_cast(cast => {
    heard = record([cast.air], tick => if tick == 0 {
      _ = tasks.sleep(1ms)
      _ = tasks.all(
        () => main_host().pause(55ms),
        () => {
          _ = tasks.sleep(51ms)  // Five ticks are overdue by now.
          for number in 1..=5 {
            cast.ann.talk(number, 1, i16(number))
            _ = tasks.sleep(10ms)
          }
        },
      )
    })

    expect heard[air_id] == "0x7 {rising(5)} 0x28"
  })
}

test "wherever a short stall falls, a voice is heard whole, and at most a tick later" (
  stall: Millis,
  starts_after: Millis,
  has_jitter: Bool,
) {
  with_server(() => {
    air = join("air")
    ann = join("ann")
    heard = record([air], tick => if tick == 0 {
      _ = tasks.sleep(500us)  // So no frame arrives just as a tick is due.
      _ = tasks.all(
        () => {
          _ = tasks.sleep(9ms)
          main_host().pause(stall * 1ms)
        },
        () => tasks.map_index(12, i => {
          jitter = if has_jitter and i == 9 { 19ms } else { 0ms }
          _ = tasks.sleep(starts_after * 1ms + i * 10ms + jitter)
          ann.talk(i, 1, i16(i + 1))
        }),
      )
    })

    silent_ticks = starts_after / 10 + 2
    on_time = "0x{silent_ticks} {rising(12)} 0x{28 - silent_ticks}"
    a_tick_later = "0x{silent_ticks + 1} {rising(12)} 0x{27 - silent_ticks}"
    expect heard[air_id] == on_time or heard[air_id] == a_tick_later
  })
}

test "a mix that the socket has no room for is given up within 10 ms" with Udp = FullSocket {} {
  with_server(() => {
    ann = join("ann")
    bob = join("bob")
    while ann.next_tick() < 99 {}
    tick_99_at = Clock.monotonic()
    bob.skip_mixes()

    // Bob's mix is sent after Ann's, so it waits for as long as hers does.
    for tick in 100..=200 {
      expect bob.next_tick() == tick
      expect Clock.monotonic() <= tick_99_at + (tick - 99) * 10ms + 10ms
    }

    expect ann.next_tick() == 200
  })
}
