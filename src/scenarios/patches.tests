// What patches let through, who may set and get them, and what outlasts a restart.
import codec
import sim
import tasks
import server/scenarios { kill, move_clock, send_sigterm, start, wait }
import ../testing/clients { exchange, join, join_and_subscribe, join_everyone, with_cast }
import ../testing/datagrams {
  all_32, packet, patch_fields, patch_reply, refusal, revision_in, subscribed,
}
import ../testing/people { air_id, ann_id, gus_id, pat_id }
import ../testing/recording { record }
import ../testing/stage {
  file_with_guest_and_pat_off_air, file_with_waiting_guest, studio_file, with_server,
}

with scenarios

fn guests_first_patch_in_hex(revision: u64) -> Text {
  "544201 85 03 {codec.hex(revision.be_bytes())} 00000004 00000005 00".replace(" ", "")
}

type FewSets = Int where 0 <= it <= 4

// One run of the server. The next begins at once, and perhaps with the date that this one began on.
data Run { sets: FewSets, is_killed: Bool, is_clock_put_back: Bool }

test "the studio file keeps a guest and a producer off the air, and the guest from the crew" {
  with_cast(file_with_guest_and_pat_off_air(), cast => {
    expect cast.ann.subscribe(0, [100; 3]) == subscribed(0)
    expect cast.gus.subscribe(0, [100; 3]) == subscribed(0)
    heard = record(cast.everyone(), tick => if tick == 0 {
      cast.gus.talk(0, 0b101, 100)
      cast.bob.talk(0, 0b001, 10)
      cast.pat.talk(0, 0b011, 1000)
    })

    expect heard[air_id] == "0x2 10x1 0x37" and heard[gus_id] == "0x2 10x1 0x37"
    expect heard[ann_id] == "0x2 1110x1 0x37"
  })
}

test "an empty list in the studio file allows no circuits" {
  with_server(studio_file.replace(`"gus"`, `"gus", "talk": [], "listen": []`), () => {
    ann = join_and_subscribe("ann", [100; 32])
    gus = join_and_subscribe("gus", [100; 32])
    heard = record([ann, gus], tick => if tick == 0 {
      ann.talk(0, all_32, 10)
      gus.talk(0, all_32, 100)
    })

    expect heard[ann_id] == "0x40" and heard[gus_id] == "0x40"
  })
}

test "a guest is on air from the frame after he's put on, until the tick after he's cut" {
  with_cast(file_with_guest_and_pat_off_air(), cast => {
    expect cast.pat.subscribe(0, [0, 0, 100]) == subscribed(0)
    heard = record(cast.everyone(), tick => {
      if tick <= 9 { cast.gus.talk(tick, 0b101, i16(100 * (tick + 1))) }

      if tick == 1 { cast.pat.repatch(gus_id, talk: 0b101, listen: 0b101) }
      if tick == 7 { cast.pat.repatch(gus_id, talk: 0b100, listen: 0b101) }
    })

    expect heard[air_id] == "0x4 300x1 400x1 500x1 0x33"
    expect heard[pat_id] == "0x2 100x1 200x1 300x1 400x1 500x1 600x1 700x1 800x1 900x1 1000x1 0x28"
  })
}

test "a frame with no circuit left still sets the timing, and its repeat isn't heard" {
  with_cast(file_with_guest_and_pat_off_air(), cast => {
    heard = record(cast.everyone(), tick => {
      if tick == 0 {
        cast.gus.talk(0, 0b001, 100)
        cast.pat.repatch(gus_id, talk: 0b001, listen: 0b101)
        cast.gus.talk(0, 0b001, 100)
      }

      if tick == 3 { cast.gus.talk(1, 0b001, 200) }
    })

    expect heard[air_id] == "0x3 200x1 0x36"
  })
}

test "a subscribed volume counts on just the ticks when its circuit is allowed" {
  with_cast(file_with_guest_and_pat_off_air(), cast => {
    expect cast.gus.subscribe(0, [50, 200]) == subscribed(0)
    heard = record(cast.everyone(), tick => {
      cast.bob.talk(tick, 0b011, 100)
      if tick == 10 { cast.pat.repatch(gus_id, talk: 0b100, listen: 0b011) }
      if tick == 20 { cast.pat.repatch(gus_id, talk: 0b100, listen: 0) }
      if tick == 30 { cast.pat.repatch(gus_id, talk: 0b100, listen: 0b001) }
    })

    expect heard[gus_id] == "0x2 50x8 200x10 0x10 50x10"
    expect heard[air_id] == "0x2 100x38"
  })
}

test "only a producer sets a patch or gets another's, and only for someone who has one" {
  with_cast(file_with_guest_and_pat_off_air(), cast => {
    before = List.filled_by(6, id => cast.pat.get_patch(u8(id)))
    anns_revision = revision_in(before[ann_id])
    next = revision_in(before[gus_id]) + 1
    expect cast.gus.set_patch(gus_id, next, all_32, all_32) == refusal(5)
    for person in [gus_id, 99] {
      expect cast.ann.set_patch(person, next, all_32, all_32) == refusal(5)
      expect cast.ann.get_patch(person) == refusal(5)
    }

    expect cast.air.get_patch(air_id) == refusal(5)
    for person in [air_id, 99] {
      expect cast.pat.set_patch(person, next, all_32, all_32) == refusal(7)
      expect cast.pat.get_patch(person) == refusal(7)
    }

    fields = patch_fields(gus_id, next, all_32, all_32)
    wrong_key = concat([[pat_id], cast.gus.session[1..]])
    expect exchange(cast.pat.device, packet(0x08, concat([wrong_key, fields]))) == refusal(4)
    expect exchange(cast.pat.device, packet(0x09, concat([wrong_key, [99]]))) == refusal(4)
    expect cast.pat.set_patch(128, next, all_32, all_32).is_empty()
      and cast.pat.get_patch(128).is_empty()
    expect cast.pat.request(0x08, fields[..16]).is_empty() and cast.pat.request(0x09).is_empty()

    expect List.filled_by(6, id => cast.pat.get_patch(u8(id))) == before
    expect cast.ann.get_patch(ann_id) == patch_reply(ann_id, anns_revision, all_32, all_32)
  })
}

test "when two producers set one patch at once, one wins and both are told which" {
  with_server(file_with_guest_and_pat_off_air(), () => {
    producers = [join("pat"), join("sam")]
    next = producers[0].revision_of(gus_id) + 1
    replies = simulate(only: [], () => {
      sim.set_max_delay(0s)
      tasks.map_index(2, i => producers[i].set_patch(gus_id, next, talk: 1 << i, listen: 1 << i))
    })

    in_force = producers[0].get_patch(gus_id)
    expect replies.all(reply => reply == in_force)
    expect [u32(0b01), 0b10].any(
      mask => in_force == patch_reply(gus_id, next, mask, mask, joined: 0)
    )
  })
}

test "a cut outlasts stale sets, leaving, timing out and rejoining, but not a restart" {
  with_server(file_with_guest_and_pat_off_air(), () => {
    pat = join("pat")
    sam = join("sam")
    first = pat.revision_of(gus_id)
    expect codec.hex(pat.get_patch(gus_id)) == guests_first_patch_in_hex(first)

    on_air = patch_reply(gus_id, first + 1, talk: 0b001, listen: 0b101, joined: 0)
    expect pat.set_patch(gus_id, first + 1, talk: 0b001, listen: 0b101) == on_air
    expect sam.set_patch(gus_id, first + 1, talk: 0b010, listen: 0b101) == on_air

    cut = patch_reply(gus_id, first + 2, talk: 0, listen: 0b101, joined: 0)
    expect sam.set_patch(gus_id, first + 2, talk: 0, listen: 0b101) == cut
    for revision in [first + 1, first + 4, 1 << 56] {
      expect pat.set_patch(gus_id, revision, talk: 0b001, listen: 0b101) == cut
    }

    expect join("gus").request(0x04).is_empty()
    expect pat.get_patch(gus_id) == cut
    silent = join("gus")
    wait(6s)
    silent.skip_mixes()
    expect not silent.is_joined()

    gus = join("gus")
    expect gus.get_patch(gus_id) == patch_reply(gus_id, first + 2, talk: 0, listen: 0b101)
    air = join("air")
    ann = join_and_subscribe("ann", [100; 32])
    heard = record([air, ann, gus], tick => if tick == 0 { gus.talk(0, all_32, 100) })
    expect heard.values() == ["0x40", "0x40", "0x40"]

    kill()
    start([])
    expect pat.set_patch(gus_id, first + 1, talk: 0b001, listen: 0b101) == refusal(4)
    restored = join("pat").get_patch(gus_id)
    expect codec.hex(restored) == guests_first_patch_in_hex(revision_in(restored))
  })
}

test "a set from before a restart doesn't undo a later cut" {
  with_server(file_with_waiting_guest(), () => {
    earlier = join_everyone()
    r = earlier.pat.revision_of(gus_id)
    heard_earlier = record(earlier.everyone(), tick => {
      earlier.gus.talk(tick, 0b101, 100)
      if tick == 0 { earlier.pat.repatch(gus_id, talk: 0b101, listen: 0b101) }
      if tick == 10 { earlier.pat.repatch(gus_id, talk: 0b100, listen: 0b101) }
    })

    expect heard_earlier[air_id] == "0x3 100x7 0x30"
    kill()
    start([])

    cast = join_everyone()
    s = cast.sam.revision_of(gus_id)
    expect cast.sam.get_patch(gus_id) == patch_reply(gus_id, s, talk: 0b100, listen: 0b101)
    cut = patch_reply(gus_id, s + 2, talk: 0b100, listen: 0b101)
    heard = record(cast.everyone(), tick => {
      cast.gus.talk(tick, 0b101, 100)
      if tick == 0 { cast.sam.repatch(gus_id, talk: 0b101, listen: 0b101) }
      if tick == 10 { cast.sam.repatch(gus_id, talk: 0b100, listen: 0b101) }
      if tick == 11 {
        expect cast.pat.set_patch(gus_id, r + 3, talk: 0b101, listen: 0b101) == cut
      }

      if tick == 31 { cast.pat.repatch(gus_id, talk: 0b101, listen: 0b101) }
    })

    expect heard[air_id] == "0x3 100x7 0x24 100x6"
  })
}

test "a set from before a restart changes nothing, even if no patch was ever set" {
  with_server(file_with_waiting_guest(), () => {
    r = join_everyone().pat.revision_of(gus_id)
    kill()
    start([])

    cast = join_everyone()
    from_file = patch_reply(gus_id, cast.pat.revision_of(gus_id), talk: 0b100, listen: 0b101)
    expect cast.pat.set_patch(gus_id, r + 1, talk: 0b101, listen: 0b101) == from_file
  })
}

test "over any restarts, a set changes a patch only if it's based on the latest reply" (
  runs: [Run; 3],
  is_guests: Bool,
) {
  person = if is_guests { gus_id } else { ann_id }
  with_server(file_with_waiting_guest(), () => {
    var outdated = List<u64>()
    for run in runs {
      began_at = Clock.monotonic()
      cast = join_everyone()
      for done in 0..=run.sets {
        if done > 0 { cast.sam.repatch(person, talk: 0, listen: u32(done)) }
        in_force = cast.sam.get_patch(person)
        for revision in outdated {
          expect cast.pat.set_patch(person, revision + 1, all_32, all_32) == in_force
        }

        outdated.push(revision_in(in_force))
      }

      if run.is_killed { kill() } else { send_sigterm() }
      if run.is_clock_put_back { move_clock(began_at - Clock.monotonic()) }
      start([])
    }

    // Each left room for a million sets a second, for a century.
    expect outdated.all(revision => (1 << 56) - revision > 1_000_000 * 86_400 * 36_525)
  })
}
