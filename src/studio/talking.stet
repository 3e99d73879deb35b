// Taking frames in. Each is either refused, or passed to the buffer for its speaker and kind.
part of studio

table may_talk(role: Role, route: Route) -> Bool {
  :producer       | _            => true
  :host or :guest | :circuits(_) => true
  _               | _            => false
}

fn Member.buffer_for(self, route: Route) -> edit jitter.Buffer {
  if route is :private(_) { @private_frames } else { @circuit_frames }
}

// Every reason to refuse a frame, in the protocol's order.
fn Studio.refusal_of(self, speaker: Caller, number: Size, route: Route) -> Refusal? {
  member = @member(speaker)
  if not may_talk(member.ear.role, route) { return :not_allowed }
  if route is :private(host) and @members.get(host)?.ear.role != :host { return :no_such_host }

  // The buffer would drop these as late or repeated, but their sender needs to know.
  buffer = member.buffer_for(route)
  if buffer.is_far_behind(number) { return :far_behind }
  rival = try buffer.waiting.get(number)
  if route is :private(_) and rival.route != route { :for_other_host } else { none }
}

// Queues a frame. A private one that can't be delivered is refused, so that the producer knows.
// So is a frame that's far behind, since a device whose count has gone back has to join again.
pub fn Studio.talk(edit self, caller: Caller, number: Size, frame: Frame, overdue_ticks: Size = 0) {
  claim if fails { identical(self, old self) }

  // Anyone but the broadcast can talk on circuits, and a producer to any host who has joined. After
  // that, only the session's own frames of this kind can get it refused.
  spec role = (old @members).get(caller.id)?.ear.role
  claim if role == :broadcast or (frame.route is :private(_) and role != :producer) {
    fails :not_allowed
  } else if frame.route is :private(host) and (old @members).get(host)?.ear.role != :host {
    fails :no_such_host
  } else if (old @members).get(caller.id) is some(before) {
    earlier = if frame.route is :private(_) { before.private_frames } else { before.circuit_frames }
    if number <= earlier.newest_received - 100 {
      fails :far_behind
    } else if frame.route is :private(wanted)
        and earlier.waiting.get(number)?.route is some(:private(other))
        and other != wanted {
      fails :for_other_host
    } else {
      succeeds
    }
  }

  // Unless a cue is late, either its host has a frame with that number waiting, or it's refused.
  claim if succeeds and frame.route is :private(_) {
    (old @members)[caller.id].private_frames.is_late(number, overdue_ticks)
      or @members[caller.id].private_frames.waiting.get(number)?.route == frame.route
  }

  // A frame can't be passed off as someone else's, which would let its speaker hear it.
  claim @has_same_others(old self, caller.id)

  // It's queued as it came, less the circuits that aren't allowed. Only the buffer for its own kind
  // changes.
  spec admitted = frame.limited_to((old self).talk_circuits(caller.id))
  claim if succeeds and (old @members).get(caller.id) is some(before) {
    if frame.route is :private(_) {
      private_frames = before.private_frames.after_add(number, frame, overdue_ticks)
      identical(@members[caller.id], Member { ..before, private_frames })
    } else {
      circuit_frames = before.circuit_frames.after_add(number, admitted, overdue_ticks)
      identical(@members[caller.id], Member { ..before, circuit_frames })
    }
  }

  if @refusal_of(caller, number, frame.route) is some(refusal) { fail refusal }

  // A frame with no circuit left is queued too, so that it sets the timing and uses its number.
  limited = frame.limited_to(@talk_circuits(caller.id))
  @member(caller).buffer_for(frame.route).add(number, limited, overdue_ticks)
}
