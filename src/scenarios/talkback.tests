// Private talkback. A cue is what a producer says privately, and a line is what she says on air.
import server/scenarios
import ../testing/clients {
  Cast, Client, exchange, join, join_everyone, join_from, new_device, receive, send, with_cast,
}
import ../testing/datagrams { is_mix, packet, patch_fields, refusal, revision_in, subscribed }
import ../testing/people { air_id, ann_id, bob_id, gus_id, pat_id, sam_id }
import ../testing/recording { record, rising, wait_for_tick }
import ../testing/stage { file_with_guest_and_pat_off_air, file_with_waiting_guest, with_server }

with scenarios

// Pat's frames for the air or for Ann. Frame n has the level 100 * (n + 1).
fn say_line(pat: Client, numbers: [Int]) {
  for n in numbers { pat.talk(n, 1, i16(100 * (n + 1))) }
}

fn cue_ann(pat: Client, numbers: [Int]) {
  for n in numbers { pat.talk_privately(n, ann_id, i16(100 * (n + 1))) }
}

fn with_hosts_and_pat_subscribed(scenario: fn(Cast)) {
  with_cast(cast => {
    for id in [ann_id, bob_id, pat_id] {
      expect cast.everyone()[id].subscribe(0, [100]) == subscribed(0)
    }

    scenario(cast)
  })
}

// Bob has to hear just what's on air, and Pat nothing.
fn expect_heard(heard: Map<u8, Text>, on_air: Str, by_ann: Str) {
  expect heard[air_id] == on_air and heard[ann_id] == by_ann
  expect heard[bob_id] == on_air and heard[pat_id] == "0x40"
}

type Transcript = List<List<u8>>

// Reads all that a client has been sent, and takes out what's random. That's the session, and where
// a patch's revisions began.
fn transcript(client: Client, first_revision: u64) -> Transcript {
  var received: Transcript = []
  loop {
    datagram = receive(client.device, 1ms)
    if datagram.is_empty() { break }
    if datagram.starts_with(packet(0x85, [])) {
      revision = revision_in(datagram) - first_revision
      received.push(concat([datagram[..5], revision.be_bytes(), datagram[13..]]))
    } else {
      received.push(datagram.replace(client.session, ""))
    }
  }

  expect received.count(datagram => is_mix(datagram)) >= 40
  received
}

// As `turn` goes up, this is each kind of request in turn, including some that are refused.
fn probe(client: Client, turn: Int, first_revision: u64) -> List<u8> {
  person = u8(turn / 6)
  match turn % 6 {
    0 => client.frame(turn, 1, 100)
    1 => client.private_frame(turn, person, 100)
    2 => client.packet(0x05, concat([u64(turn).be_bytes(), [200; 32]]))
    3 => client.packet(0x08, patch_fields(person, first_revision + 1, 0, 0))
    4 => client.packet(0x09, [person])
    else => packet(0x03, concat([[person], client.session[1..]]))
  }
}

// What the others are sent while Pat talks privately to Ann, or while she says nothing.
fn sent_to_outsiders(has_talkback: Bool) -> List<Transcript> {
  var transcripts = List<Transcript>()
  with_server(() => {
    ann = join("ann")
    pat = join("pat")
    outsiders = ["air", "bob", "gus"].map(name => join(name))
    first_revision = pat.revision_of(ann_id)
    heard = record([ann, pat], tick => if tick < 30 {
      for outsider in outsiders { send(outsider.device, probe(outsider, tick, first_revision)) }
      if has_talkback { pat.talk_privately(tick, ann_id, 7000) } else { pat.keep_alive() }
    })

    expect heard[ann_id] == if has_talkback { "0x2 7000x30 0x8" } else { "0x40" }
    transcripts = outsiders.map(outsider => transcript(outsider, first_revision))
  })

  transcripts
}

test "only a producer talks privately, only to a host who's there, and the broadcast only listens" {
  with_server(() => {
    air = join("air")
    _ann = join("ann")
    gus = join("gus")
    pat = join("pat")
    expect exchange(gus.device, gus.private_frame(0, ann_id, 5)) == refusal(5)
    expect exchange(air.device, air.frame(0, 1, 5)) == refusal(5)
    expect air.subscribe(0, [100, 100]) == refusal(5)
    for person in [air_id, bob_id, gus_id, pat_id, 127] {
      expect exchange(pat.device, pat.private_frame(0, person, 5)) == refusal(6)
    }
  })
}

test "private frames stay off the air when they're reordered with on-air ones" {
  with_cast(cast => {
    heard = record(cast.everyone(), tick => {
      if tick == 0 { cast.pat.talk(0, 1, 10) }
      if tick == 1 { cast.pat.talk(2, 1, 12) }
      if tick is 2 | 3 { cast.pat.talk_privately(1, ann_id, -9) }
    })

    expect heard[air_id] == "0x2 10x1 0x1 12x1 0x35"
    expect heard[ann_id] == "0x4 -9x1 0x35" and heard[pat_id] == "0x40"
  })
}

test "nobody else can tell from any datagram that a host is being talked to" {
  expect sent_to_outsiders(has_talkback: true) == sent_to_outsiders(has_talkback: false)
}

test "empty patches don't stop private talkback, or its ducking" {
  with_cast(file_with_guest_and_pat_off_air(), cast => {
    expect cast.ann.subscribe(0, [100]) == subscribed(0)
    cast.pat.repatch(ann_id, talk: 0, listen: 0)
    cast.pat.repatch(pat_id, talk: 0, listen: 0)
    heard = record(cast.everyone(), tick => {
      cast.bob.talk(tick, 0b001, 400)
      if tick == 10 { cast.pat.talk_privately(0, ann_id, 1000) }
      if tick == 20 { cast.pat.repatch(ann_id, talk: 0, listen: 0b001) }
    })

    expect heard[ann_id] == "0x12 1000x1 0x7 100x17 400x3"
    expect heard[air_id] == "0x2 400x38"
  })
}

test "a line on air and then a cue are both heard whole when they arrive together" {
  with_hosts_and_pat_subscribed(cast => {
    heard = record(cast.everyone(), tick => if tick == 0 {
      say_line(cast.pat, [0, 1, 2, 3])
      cue_ann(cast.pat, [4, 5, 6, 7])
    })

    expect_heard(
      heard,
      on_air: "0x2 100x1 200x1 300x1 400x1 0x34",
      by_ann: "0x2 525x1 650x1 775x1 900x1 0x34",
    )
  })
}

test "a cue and then a line on air are both heard whole when they arrive together" {
  with_hosts_and_pat_subscribed(cast => {
    heard = record(cast.everyone(), tick => if tick == 0 {
      cue_ann(cast.pat, [0, 1, 2, 3])
      say_line(cast.pat, [4, 5, 6, 7])
    })

    expect_heard(
      heard,
      on_air: "0x2 500x1 600x1 700x1 800x1 0x34",
      by_ann: "0x2 225x1 350x1 475x1 600x1 0x34",
    )
  })
}

test "a cue doesn't move a later frame on air to another tick" {
  with_hosts_and_pat_subscribed(cast => {
    heard = record(cast.everyone(), tick => {
      if tick == 0 { cue_ann(cast.pat, [0]) }
      if tick == 3 { say_line(cast.pat, [1]) }
    })

    expect_heard(heard, on_air: "0x5 200x1 0x34", by_ann: "0x2 100x1 0x2 50x1 0x34")
  })
}

test "a cue in the middle of a steady line is heard in its place" {
  with_hosts_and_pat_subscribed(cast => {
    heard = record(cast.everyone(), tick => {
      if tick is 0 | 1 | 4 | 5 { say_line(cast.pat, [tick]) }
      if tick is 2 | 3 { cue_ann(cast.pat, [tick]) }
    })

    expect_heard(
      heard,
      on_air: "0x2 100x1 200x1 0x2 500x1 600x1 0x32",
      by_ann: "0x2 100x1 200x1 300x1 400x1 125x1 150x1 0x32",
    )
  })
}

test "a number that a cue has used is still new on air, and each plays once" {
  with_hosts_and_pat_subscribed(cast => {
    heard = record(cast.everyone(), tick => if tick == 0 {
      for _ in 0..2 {
        cue_ann(cast.pat, [0])
        say_line(cast.pat, [0])
      }
    })

    expect_heard(heard, on_air: "0x2 100x1 0x37", by_ann: "0x2 125x1 0x37")
  })
}

test "a cue that's sent to two hosts reaches the first, and is refused for the second" {
  with_cast(file_with_waiting_guest(), cast => {
    expect cast.bob.subscribe(0, [0, 0, 100]) == subscribed(0)
    refusals = List.filled(100, (pat_id, refusal(10)))
    heard = record(cast.everyone(), ticks: 110, replies: refusals, tick => {
      cast.gus.talk(tick, 0b100, 400)  // This shows whether Bob is ducked.
      if tick < 100 {
        for host in [ann_id, ann_id, bob_id] { cast.pat.talk_privately(tick, host, i16(tick + 1)) }
      }

      // Frame 99 has just played.
      if tick == 102 { cast.pat.talk_privately(99, bob_id, 100) }
    })

    expect heard[ann_id] == "0x2 {rising(100)} 0x8"
    expect heard[bob_id] == "0x2 400x108"
  })
}

test "a cue for a second host is refused after 4 and 6, and keeps its session alive" {
  with_cast(cast => {
    pat = cast.pat
    _ = wait_for_tick([pat])
    pat.talk_privately(0, ann_id, 7)
    _ = pat.next_tick()
    expect exchange(new_device(), pat.private_frame(0, bob_id, 7)) == refusal(4)
    expect exchange(pat.device, pat.private_frame(0, gus_id, 7)) == refusal(6)
    _ = pat.next_tick()
    pat.skip_mixes()
    expect exchange(pat.device, pat.private_frame(0, bob_id, 7)) == refusal(10)
    expect pat.count_mixes_until_they_stop() == 500
  })
}

test "two producers who swap hosts are both heard whole, and aren't refused" {
  with_cast(file_with_waiting_guest(), cast => {
    heard = record(cast.everyone(), ticks: 30, tick => {
      if tick >= 20 { return }
      (pats_host, sams_host) = if tick < 10 { (ann_id, bob_id) } else { (bob_id, ann_id) }
      cast.pat.talk_privately(tick, pats_host, 10)
      cast.sam.talk_privately(tick, sams_host, 200)
    })

    expect heard[ann_id] == "0x2 10x10 200x10 0x8"
    expect heard[bob_id] == "0x2 200x10 10x10 0x8"
  })
}

test "a cue of zeros ducks a host, and another producer's makes that last longer" {
  with_cast(cast => {
    expect cast.ann.subscribe(0, [100]) == subscribed(0)
    heard = record(cast.everyone(), ticks: 60, tick => {
      cast.bob.talk(tick, 1, 400)
      if tick == 10 { cast.pat.talk_privately(0, ann_id, 0) }
      if tick == 20 { cast.sam.talk_privately(0, ann_id, 0) }
    })

    expect heard[ann_id] == "0x2 400x10 100x35 400x13"
  })
}

test "a device that rejoins during a cue hears the rest as the host, but not as the broadcast" {
  (name, expected) = each(("ann", "200x1 300x1 400x1 0x37"), ("air", "0x40"))
  with_server(() => {
    cast = join_everyone()
    tick_0 = wait_for_tick([cast.ann])
    before = record([cast.ann], ticks: 3, tick_0: tick_0, tick => {
      if tick == 0 { cue_ann(cast.pat, [0, 1, 2, 3]) }
    })

    expect before[ann_id] == "0x2 100x1"

    rejoined = join_from(take cast.ann.device, name)
    after = record([rejoined], tick_0: tick_0 + 3, _ => {})
    expect after[rejoined.id()] == expected
  })
}

test "a cue to a device that has died isn't refused until its session times out" {
  with_cast(cast => {
    cast.ann.keep_alive()
    _ = record([cast.pat], ticks: 600, tick => if tick == 400 {
      for id in [air_id, bob_id, gus_id, sam_id] { cast.everyone()[id].keep_alive() }
      cast.pat.talk_privately(400, ann_id, 100)
    })

    expect exchange(cast.pat.device, cast.pat.private_frame(600, ann_id, 100)) == refusal(6)
  })
}
