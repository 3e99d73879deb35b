// A producer who listens in on a host's or a guest's earpiece.
import codec
import sim
import tasks
import server/scenarios
import ../testing/clients { Client, exchange, join, join_and_subscribe, with_cast }
import ../testing/datagrams { all_32, packet, refusal, subscribed }
import ../testing/people { air_id, ann_id, bob_id, gus_id, pat_id, sam_id }
import ../testing/recording { record }
import ../testing/stage { file_with_guest_on_air, with_server }

with scenarios

test "a producer hears a host's mix from the tick after she listens in, until she subscribes" {
  with_cast(file_with_guest_on_air(), cast => {
    expect cast.ann.subscribe(0, [50, 0, 200]) == subscribed(0)
    expect cast.pat.subscribe(1, [100, 100]) == subscribed(1)
    heard = record(cast.everyone(), tick => {
      cast.ann.talk(tick, 0b001, 7)
      cast.bob.talk(tick, 0b001, 100)
      cast.sam.talk(tick, 0b010, 1000)
      cast.gus.talk(tick, 0b100, 10)
      if tick == 10 {
        reply = cast.pat.request(0x0a, [0, 0, 0, 0, 0, 0, 0, 2, 1])
        expect codec.hex(reply) == "544201830000000000000002"
      }

      if tick == 20 { expect cast.pat.subscribe(3, [100, 100]) == subscribed(3) }
    })

    expect heard[pat_id] == "0x2 1107x8 70x10 1107x20"
    expect heard[ann_id] == "0x2 70x38"
    expect heard[air_id] == "0x2 107x38"
  })
}

test "listening in follows a guest's patch and subscribes as they change" {
  with_cast(file_with_guest_on_air(), cast => {
    expect cast.gus.subscribe(0, [50, 200]) == subscribed(0)
    expect cast.pat.listen_in(0, gus_id) == subscribed(0)
    heard = record(cast.everyone(), tick => {
      cast.bob.talk(tick, 0b011, 100)
      if tick == 10 { cast.pat.repatch(gus_id, talk: 0b101, listen: 0b011) }
      if tick == 20 { expect cast.gus.subscribe(1, [30]) == subscribed(1) }
    })

    expect heard[pat_id] == "0x2 50x8 200x10 30x20"
    expect heard[gus_id] == heard[pat_id]
  })
}

test "listening in is silent while the guest has no session, and follows each one that he starts" {
  with_server(file_with_guest_on_air(), () => {
    bob = join("bob")
    pat = join_and_subscribe("pat", [100])
    expect pat.listen_in(1, gus_id) == subscribed(1)

    var gus: Client? = none
    heard = record([pat], ticks: 540, tick => {
      bob.talk(tick, 0b001, 100)
      if tick == 10 { gus = join_and_subscribe("gus", [50]) }
      if tick == 20 and gus is some(leaver) { leaver.leave() }
      if tick == 30 { gus = join_and_subscribe("gus", [200]) }
      pat.keep_alive()
    })

    // His last request comes at the instant of tick 30, so he has just timed out on tick 530.
    expect heard[pat_id] == "0x10 50x10 0x10 200x499 0x11"
  })
}

test "listening in and subscribing share a revision, and a new session starts with neither" {
  with_server(file_with_guest_on_air(), () => {
    ann = join_and_subscribe("ann", [50])
    gus = join_and_subscribe("gus", [200])
    bob = join("bob")
    pat = join("pat")
    expect pat.listen_in(5, ann_id) == subscribed(5)
    expect pat.listen_in(6, gus_id) == subscribed(6)
    expect pat.listen_in(5, ann_id) == subscribed(6)
    expect pat.subscribe(6, [100]) == subscribed(6)
    heard = record([pat, ann, gus, bob], tick => if tick == 0 { bob.talk(0, 1, 100) })
    expect heard[pat_id] == "0x2 200x1 0x37" and heard[gus_id] == "0x2 200x1 0x37"
    expect heard[ann_id] == "0x2 50x1 0x37"

    rejoined = join("pat")
    heard_afresh = record([rejoined], tick => {
      bob.talk(100 + tick, 0b001, 100)
      if tick == 10 { expect rejoined.listen_in(0, ann_id) == subscribed(0) }
      if tick == 20 { expect rejoined.subscribe(1, [100]) == subscribed(1) }
      if tick == 30 { expect rejoined.listen_in(1, gus_id) == subscribed(1) }
    })

    expect heard_afresh[pat_id] == "0x10 50x10 100x20"
  })
}

test "two producers listen in on one host at once, and each stops by herself" {
  with_cast(file_with_guest_on_air(), cast => {
    expect cast.ann.subscribe(0, [200]) == subscribed(0)
    replies = simulate(only: [], () => {
      sim.set_max_delay(0s)
      tasks.map([pat_id, sam_id], id => cast.everyone()[id].listen_in(0, ann_id))
    })

    expect replies == [subscribed(0), subscribed(0)]
    heard = record(cast.everyone(), tick => {
      cast.bob.talk(tick, 0b001, 10_000)
      cast.gus.talk(tick, 0b001, 10_000)
      if tick == 10 { expect cast.sam.subscribe(1, [10]) == subscribed(1) }
    })

    expect heard[ann_id] == "0x2 32767x38" and heard[pat_id] == "0x2 32767x38"
    expect heard[sam_id] == "0x2 32767x8 2000x30"
    expect heard[air_id] == "0x2 20000x38"
  })
}

test "a producer who listens in doesn't hear her own voice, though the host does" {
  with_cast(cast => {
    expect cast.ann.subscribe(0, [100]) == subscribed(0)
    expect cast.pat.listen_in(0, ann_id) == subscribed(0)
    heard = record(cast.everyone(), tick => if tick == 0 {
      cast.pat.talk(0, 1, 1000)
      cast.bob.talk(0, 1, 100)
    })

    expect heard[ann_id] == "0x2 1100x1 0x37" and heard[pat_id] == "0x2 100x1 0x37"
  })
}

test "a producer who listens in hears neither a cue for the host nor its ducking" {
  speaker_id = each(pat_id, sam_id)
  with_cast(cast => {
    speaker = cast.everyone()[speaker_id]
    expect cast.ann.subscribe(0, [100]) == subscribed(0)
    expect cast.pat.listen_in(0, ann_id) == subscribed(0)
    heard = record(cast.everyone(), tick => {
      cast.bob.talk(tick, 0b001, 400)
      if tick == 10 { speaker.talk_privately(0, ann_id, 1000) }
    })

    expect heard[ann_id] == "0x2 400x10 1100x1 100x24 400x3"
    expect heard[pat_id] == "0x2 400x38"
  })
}

test "listening in doesn't get a producer a circuit that her own patch forbids" {
  with_cast(cast => {
    expect cast.ann.subscribe(0, [50, 200]) == subscribed(0)
    expect cast.pat.listen_in(0, ann_id) == subscribed(0)
    heard = record(cast.everyone(), tick => {
      cast.bob.talk(tick, 0b011, 100)
      if tick == 10 { cast.sam.repatch(pat_id, talk: all_32, listen: 0b001) }
      if tick == 20 { cast.sam.repatch(pat_id, talk: all_32, listen: 0) }
      if tick == 30 { cast.sam.repatch(pat_id, talk: all_32, listen: all_32) }
    })

    expect heard[pat_id] == "0x2 200x8 50x10 0x10 200x10"
    expect heard[ann_id] == "0x2 200x38"
  })
}

test "only a producer listens in, and only on a host or guest" {
  with_cast(file_with_guest_on_air(), cast => {
    for id in [ann_id, gus_id, air_id] {
      expect cast.everyone()[id].listen_in(9, bob_id) == refusal(5)
    }

    expect cast.ann.listen_in(9, 99) == refusal(5)
    for person in [air_id, pat_id, sam_id, 99] {
      expect cast.pat.listen_in(9, person) == refusal(8)
    }

    revision = u64(9).be_bytes()
    wrong_key = concat([[pat_id], cast.gus.session[1..]])
    for person in [ann_id, 99] {
      expect exchange(cast.pat.device, packet(0x0a, concat([wrong_key, revision, [person]])))
        == refusal(4)
    }

    expect cast.pat.listen_in(9, 128).is_empty() and cast.pat.request(0x0a, revision).is_empty()
    expect cast.pat.subscribe(1, [100]) == subscribed(1)
      and cast.ann.subscribe(1, [100]) == subscribed(1)
  })
}

test "a listen in is refused whatever its revision, and the producer hears what she did before" {
  revision = u64(each(4, 5, 6))
  with_cast(cast => {
    expect cast.ann.subscribe(5, [50]) == subscribed(5)
    expect cast.pat.listen_in(5, ann_id) == subscribed(5)
    expect cast.ann.listen_in(revision, bob_id) == refusal(5)
    expect cast.pat.listen_in(revision, sam_id) == refusal(8)
    expect cast.pat.subscribe(0, [100]) == subscribed(5)
    heard = record(cast.everyone(), tick => if tick == 0 { cast.bob.talk(0, 1, 100) })
    expect heard[pat_id] == "0x2 50x1 0x37"
  })
}
