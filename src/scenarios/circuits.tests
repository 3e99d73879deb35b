// Talking on circuits, subscribing to them, and what goes on air.
import sim
import tasks
import server/scenarios
import ../testing/clients { join, join_and_subscribe, with_cast }
import ../testing/datagrams { subscribed }
import ../testing/people { air_id, ann_id, bob_id, gus_id, pat_id }
import ../testing/recording { record }
import ../testing/stage { studio_file, with_server }

with scenarios

test "everyone talks at once, and each hears only the others" {
  with_server(() => {
    air = join("air")
    ann = join_and_subscribe("ann", [100, 100])
    bob = join_and_subscribe("bob", [50, 100])
    gus = join_and_subscribe("gus", [100])
    pat = join_and_subscribe("pat", [0, 200])
    heard = simulate(only: [], () => {
      // The order of the speakers varies, but not the tick that they start on.
      sim.set_max_delay(0s)
      record([air, ann, bob, gus, pat], tick => {
        _ = tasks.all(
          () => if tick < 30 { ann.talk(tick, 0b11, 1000) },
          () => if tick < 30 { gus.talk(500 + tick, 0b01, 200) },
          () => if tick < 3 { pat.talk_privately(tick, ann_id, 7000) },
        )
      })
    })

    expect heard[air_id] == "0x2 1200x30 0x8"
    expect heard[ann_id] == "0x2 7050x3 50x24 200x3 0x8"
    expect heard[bob_id] == "0x2 1100x30 0x8"
    expect heard[gus_id] == "0x2 1000x30 0x8"
    expect heard[pat_id] == "0x2 2000x30 0x8"
  })
}

test "the broadcast carries the circuits that the studio file puts on air, and no others" {
  (on_air, expected) =
    each(("[]", "0x40"), ("[5]", "0x7 1005x1 0x32"), ("[31, 1, 1]", "0x3 1001x1 0x29 1031x1 0x6"))
  with_cast(studio_file.replace("[0]", on_air), cast => {
    heard = record(cast.everyone(), tick => {
      if tick < 32 { cast.gus.talk(tick, 1 << tick, i16(1000 + tick)) }
    })

    expect heard[air_id] == expected
  })
}

test "a missing frame is silence for that voice alone, and loud voices are clamped" {
  with_cast(cast => {
    heard = record(cast.everyone(), tick => {
      if tick < 3 { cast.ann.talk(tick, 1, 30_000) }
      if tick is 0 | 2 { cast.gus.talk(tick, 1, 20_000) }
    })

    expect heard[air_id] == "0x2 32767x1 30000x1 32767x1 0x35"
  })
}

test "a subscription that was overtaken doesn't undo a later one" {
  with_server(() => {
    ann = join("ann")
    gus = join("gus")
    expect ann.subscribe(2, concat([List.filled(31, u8(0)), [50]])) == subscribed(2)
    expect ann.subscribe(1, [100; 32]) == subscribed(2)
    expect ann.subscribe(3, [201]).is_empty()
    heard = record([ann, gus], tick => if tick == 0 { gus.talk(0, 1 << 31, 80) })
    expect heard[ann_id] == "0x2 40x1 0x37"
  })
}
