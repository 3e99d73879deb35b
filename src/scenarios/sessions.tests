// Where a session works, what keeps it alive, and what ends it.
import server/scenarios { kill, start, wait }
import ../testing/clients {
  Client, accepts_session, exchange, join, join_from, join_request, new_device, with_cast,
}
import ../testing/datagrams { packet, refusal }
import ../testing/people { air_id, ann_id, gus_id, pat_id }
import ../testing/recording { record }
import ../testing/stage { token_of, with_server }

with scenarios

test "a person joins with their token, and stays until they leave" {
  with_server(() => {
    gus = join("gus")
    expect gus.id() == gus_id and gus.is_joined()
    expect gus.request(0x04).is_empty()
    expect not gus.is_joined()
  })
}

test "frames that are still waiting when their speaker leaves are dropped" {
  with_cast(cast => {
    heard = record([cast.air], tick => {
      if tick == 0 {
        for n in 0..4 { cast.ann.talk(n, 1, i16(100 * (n + 1))) }
      }

      if tick == 4 { cast.ann.leave() }
    })

    expect heard[air_id] == "0x2 100x1 200x1 0x36"
  })
}

test "a session works only from its address, with its key, for its person" {
  with_server(() => {
    ann = join("ann")
    pat = join("pat")
    expect not accepts_session(new_device(), ann.session)
    expect not accepts_session(ann.device, concat([[ann_id], pat.session[1..]]))
    expect not accepts_session(ann.device, concat([[pat_id], ann.session[1..]]))
    expect ann.is_joined() and pat.is_joined()
  })
}

test "a session's five seconds count from its join, however old its cookie is" {
  with_server(() => {
    ann = new_device()
    request = join_request(ann, token_of("ann"))
    wait(9s)
    welcome = exchange(ann, request)
    wait(1s)
    expect accepts_session(ann, welcome[4..])
  })
}

test "mixes stop after five seconds with no request, and keep-alives prevent that" {
  with_server(() => {
    air = join("air")
    for _ in 0..3 {
      wait(4s)
      air.skip_mixes()
      air.keep_alive()
    }

    expect air.count_mixes_until_they_stop() == 500 and not air.is_joined()
  })
}

test "a private frame, set, get or listen in keeps its session alive, even if it's refused" {
  kind = each(0x07, 0x08, 0x09, 0x0a)
  person = each(ann_id, air_id)
  with_server(() => {
    ann = join("ann")
    pat = join("pat")
    next = ann.revision_of(ann_id) + 1
    wait(2s)
    expect ann.is_joined()
    reply = match kind {
      0x07 => exchange(pat.device, pat.private_frame(0, person, 5))
      0x08 => pat.set_patch(person, next, talk: 0, listen: 0)
      0x09 => pat.get_patch(person)
      else => pat.listen_in(0, person)
    }

    expect reply.starts_with(packet(0xff, [])) == (person == air_id)
    wait(4s)
    pat.skip_mixes()
    expect pat.is_joined()
  })
}

test "a frame that's far behind keeps its session alive" {
  with_cast(cast => {
    cast.pat.talk(1 << 56, 1, 7)
    for _ in 0..3 {
      wait(3s)
      cast.pat.skip_mixes()
      expect exchange(new_device(), cast.pat.frame(0, 1, 7)) == refusal(4)
      expect exchange(cast.pat.device, cast.pat.frame(0, 1, 7)) == refusal(9)
    }
  })
}

test "after a crash, a client is told to join again, and can number its frames from 0" {
  with_server(() => {
    before = join("ann")
    before.talk(900, 1, 5)
    kill()
    start([])
    expect not before.is_joined()

    air = join("air")
    ann = join("ann")
    heard = record([air, ann], tick => if tick == 0 { ann.talk(0, 1, 7) })
    expect heard[air_id] == "0x2 7x1 0x37"
  })
}

test "a cookie and a session key from before a restart are no good after it" {
  with_server(() => {
    Client { device, session: old_session } = join("ann")
    old_request = join_request(device, token_of("ann"))
    kill()
    start([])
    expect exchange(device, old_request) == refusal(1)

    ann = join_from(device, "ann")
    expect ann.is_joined() and not accepts_session(ann.device, old_session)
  })
}
