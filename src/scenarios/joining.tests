// Hellos, cookies and tokens, and joins that are repeated or delayed.
import fake_net
import net
import sockets { Datagrams }
import tasks
import server/scenarios { kill, start, wait }
import ../testing/clients {
  Client, accepts_session, exchange, join, join_from, join_request, new_device, send,
}
import ../testing/datagrams { all_32, hello, packet, patch_reply, refusal, revision_in, subscribed }
import ../testing/people { ann_id, bob_id }
import ../testing/stage { token_of, tokens_setting, with_server }

with scenarios

// The simulated network has no route back to a public address, so this looks at what was sent.
fn reply_sent_for(device: net.Socket, datagram: [u8]) -> List<u8> {
  earlier_replies = Udp.reply.calls.size
  send(device, datagram)
  _ = tasks.sleep(1us)
  Udp.reply.calls[earlier_replies].args.bytes
}

fn try_token_from(address: Str, token: Str) -> List<u8> {
  fake_net.at(address)
  device = new_device()
  reply_sent_for(device, packet(0x02, concat([reply_sent_for(device, hello())[4..], token])))
}

// Sends from the same port every time, so that only the IP address differs.
fn reply_sent_to(address: Str, datagram: [u8]) -> List<u8> {
  fake_net.at(address)
  device = net.listen_udp("0.0.0.0", 5000)
  expect Datagrams.connect(device, "127.0.0.1", 8090) is :done
  reply_sent_for(device, datagram)
}

test "a hello gets a cookie that's no larger than it" {
  with_server(() => {
    reply = exchange(new_device(), hello())
    expect reply.starts_with(packet(0x81, [])) and reply.size == hello().size
  })
}

test "a join needs the right token, and a fresh cookie for its own address" {
  with_server(() => {
    ann = new_device()
    eve = new_device()
    expect exchange(eve, join_request(eve, token_of("eve"))) == refusal(2)
    expect exchange(eve, join_request(eve, "")) == refusal(2)

    request = join_request(ann, token_of("ann"))
    expect exchange(eve, request) == refusal(1)
    wait(11s)
    expect exchange(ann, request) == refusal(1)
  })
}

test "a person with no token can't join, but is otherwise like anyone who hasn't" {
  with_server(() => {
    kill()
    start([tokens_setting().replace("bob:{token_of("bob")},", "")])
    bob = new_device()
    expect exchange(bob, join_request(bob, token_of("bob"))) == refusal(2)

    _others = ["air", "ann", "gus", "sam"].map(name => join(name))
    pat = join("pat")
    patch = pat.get_patch(bob_id)
    expect patch == patch_reply(bob_id, revision_in(patch), all_32, all_32, joined: 0)
    expect exchange(pat.device, pat.private_frame(0, bob_id, 100)) == refusal(6)
    expect pat.listen_in(0, bob_id) == subscribed(0)
  })
}

test "the longest token that the server starts with can join" {
  with_server(() => {
    token = "a".repeat(16_384)
    kill()
    start(["TOKENS=ann:{token}"])
    ann = new_device()
    expect exchange(ann, join_request(ann, token.repeat(3))) == refusal(2)
    expect exchange(ann, join_request(ann, token)).starts_with(packet(0x82, [ann_id]))
  })
}

test "a public address that keeps guessing is told to try later, and locks nobody out" {
  eve = fake_net.nth_address(1)
  with_server(() => {
    for _ in 0..30 { expect try_token_from(eve, "guess") == refusal(2) }
    expect try_token_from(eve, "guess") == refusal(3)
    expect try_token_from(fake_net.nth_address(3), "guess") == refusal(2)
    expect try_token_from(eve, token_of("ann")).starts_with(packet(0x82, [ann_id]))
  })
}

test "a cookie is no good at the same port of another IP address" {
  with_server(() => {
    request = packet(0x02, concat([reply_sent_to("10.0.0.7", hello())[4..], token_of("ann")]))
    expect reply_sent_to("10.0.0.8", request) == refusal(1)
    expect reply_sent_to("10.0.0.7", request).starts_with(packet(0x82, [ann_id]))
  })
}

test "a repeated join gets the same session, and a delayed one can't replace a newer session" {
  with_server(() => {
    ann = new_device()
    request = join_request(ann, token_of("ann"))
    welcome = exchange(ann, request)
    expect exchange(ann, request) == welcome

    wait(1s)
    spare = join("ann")
    expect exchange(ann, request) == refusal(1)
    expect spare.is_joined()
    expect not accepts_session(ann, welcome[4..])
  })
}

test "a device that joins as someone else loses its old session" {
  with_server(() => {
    Client { device, session: anns_session } = join("ann")
    wait(1s)
    air = join_from(device, "air")
    expect air.is_joined() and not accepts_session(air.device, anns_session)
  })
}

test "a delayed copy of a host's join can't take back a device that has become the broadcast" {
  first_copy_arrived = each(true, false)
  with_server(() => {
    device = new_device()
    anns_join = join_request(device, token_of("ann"))
    if first_copy_arrived {
      expect exchange(device, anns_join).starts_with(packet(0x82, [ann_id]))
    }

    wait(1s)
    air = join_from(device, "air")
    expect exchange(air.device, anns_join) == refusal(1)
    expect air.is_joined()

    // The cookie in that join outlasts the broadcast's session.
    wait(6s)
    air.skip_mixes()
    expect not air.is_joined()
    expect exchange(air.device, anns_join) == refusal(1)
  })
}

test "a delayed copy of a join doesn't undo a leave, but a new join does" {
  with_server(() => {
    device = new_device()
    request = join_request(device, token_of("ann"))
    send(device, packet(0x04, exchange(device, request)[4..]))
    expect exchange(device, request) == refusal(1)
    wait(1ms)
    expect join_from(device, "ann").is_joined()
  })
}
