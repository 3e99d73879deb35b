// Who has joined, what each of them may do, and what each hears. Nothing here waits or uses the
// network.
part studio/sessions, studio/subscriptions, studio/patches
part studio/proofs/listening_in, studio/proofs/own_voice, studio/proofs/patches
part studio/proofs/replies, studio/proofs/steps, studio/proofs/talkback

import sha256
import ./audio { Circuits, Frame, Patch, PersonId, Route, Samples, Voice }
import ./jitter
import ./mixer { Ear, Role, Volumes }
import ./roster { Person, Roster, are_distinct }

// The codes are the protocol's.
pub table Refusal | code: u8 {
  bad_cookie      | 1
  bad_token       | 2
  try_later       | 3
  no_session      | 4
  not_allowed     | 5
  no_such_host    | 6
  no_such_patch   | 7
  no_such_ear     | 8
  far_behind      | 9
  for_other_host  | 10
}

type Member<Address> {
  login: Login<Address>,
  key: SessionKey,
  last_heard_at: Duration,
  ear: Ear,

  // Subscribing and listening in share this.
  subscription_revision: Size? = none,

  // Each kind has its own timing, or a cue could cut or shift what its producer says on air.
  circuit_frames: jitter.Buffer = jitter.Buffer(),
  private_frames: jitter.Buffer = jitter.Buffer(),
}

spec fn Member.holds(self, frame: Frame) -> Bool {
  @circuit_frames.holds(frame) or @private_frames.holds(frame)
}

// These frames would be dropped as late or repeated, but their sender needs to know.
fn Member.refusal_of(self, number: Size, route: Route) -> Refusal? {
  earlier = if route is :private(_) { @private_frames } else { @circuit_frames }
  if earlier.is_far_behind(number) { return :far_behind }
  rival = try earlier.waiting.get(number)
  if route is :private(_) and rival.route != route { :for_other_host } else { none }
}

// One tick of sound for one member.
pub data Mix<Address> { address: Address, session: Session, samples: Samples }

// The server's addresses are net.Peers, which tests can't make.
pub type Studio<Address> {
  pub readonly roster: Roster,
  members: Map<PersonId, Member<Address>> = Map(),

  // These outlast their sessions, since a delayed join's cookie can too.
  latest_logins: Map<PersonId, Login<Address>> = Map(),

  // Everyone but a broadcast has one, whether or not they've joined, so a rejoin can't undo a cut.
  patches: Map<PersonId, Patch>,
}
  claim every id, member in @members { member.ear.owner == id }
  claim every method except [member] { @roster == old @roster }

  // Each ear has its owner's role from the studio file, which decides if it can hear talkback.
  claim every id, member in @members { @roster.gives_role(id, member.ear.role) }

  // The broadcast listens to the circuits that the studio file puts on air, and to no others.
  claim every _, member in @members {
    if member.ear.role == :broadcast { @roster.is_just_on_air(member.ear.volumes) }
  }

  // No circuit frame ever waits among private ones, where they could affect its timing.
  claim every _, member in @members {
    every frame: Frame {
      if member.private_frames.holds(frame) { frame.route is :private(_) }
    }
  }

  // A session's login is remembered until that person joins again.
  claim every id, member in @members {
    @latest_logins.get(id) is some(latest) and identical(latest, member.login)
  }
  claim every method except [join, member] { identical(@latest_logins, old @latest_logins) }

  // Nothing but a set changes a patch, and nothing changes who has one.
  claim every method except [set_patch, member] { identical(@patches, old @patches) }
  claim every id: PersonId { @patches.has(id) == @roster.gives_patch(id) }

  // No address is sent two people's mixes.
  claim every id, member in @members {
    every other_id, other in @members {
      id == other_id or not identical(member.login.address, other.login.address)
    }
  }

pub fn Studio.new<Address>(roster: Roster, first_revision: Size) -> Studio<Address> {
  claim identical(result.patches, roster.first_patches(first_revision))

  Studio { roster, patches: roster.first_patches(first_revision) }
}

pub spec fn Studio.member_count(self) -> Int { @members.size }

spec fn Studio.has_same_others<Address>(self, before: Studio<Address>, id: PersonId) -> Bool {
  every other: PersonId {
    other == id or identical(@members.get(other), before.members.get(other))
  }
}

fn Studio.member<Address>(self, caller: Caller) -> edit Member<Address> {
  @members.get(caller.id) else panic("a Caller is used before anyone else can leave or join")
}

table may_talk(role: Role, route: Route) -> Bool {
  :producer       | _            => true
  :host or :guest | :circuits(_) => true
  _               | _            => false
}

// Queues a frame. A private one that can't be delivered is refused, so that the producer knows.
// So is a frame that's far behind, since a device whose count has gone back has to join again.
pub fn Studio.talk(edit self, caller: Caller, number: Size, frame: Frame, overdue_ticks: Size = 0) {
  claim if succeeds and frame.route is :private(_) { @members[caller.id].ear.role == :producer }
  claim if fails { identical(self, old self) }

  // Anyone but the broadcast can talk on circuits, and a producer to any host who has joined. After
  // that, only the session's own frames of this kind can get it refused.
  spec role = (old @members).get(caller.id)?.ear.role
  claim if role == :broadcast or (frame.route is :private(_) and role != :producer) {
    fails :not_allowed
  } else if frame.route is :private(host) and (old @members).get(host)?.ear.role != :host {
    fails :no_such_host
  } else if (old @members).get(caller.id) is some(before) {
    earlier = if frame.route is :private(_) { before.private_frames } else { before.circuit_frames }
    if number <= earlier.newest_received - 100 {
      fails :far_behind
    } else if frame.route is :private(wanted)
        and earlier.waiting.get(number)?.route is some(:private(other))
        and other != wanted {
      fails :for_other_host
    } else {
      succeeds
    }
  }

  // Unless a cue is late, either its host has a frame with that number waiting, or it's refused.
  claim if succeeds and frame.route is :private(_) {
    (old @members)[caller.id].private_frames.is_late(number, overdue_ticks)
      or @members[caller.id].private_frames.waiting.get(number)?.route == frame.route
  }

  // A frame can't be passed off as someone else's, which would let its speaker hear it.
  claim @has_same_others(old self, caller.id)

  // It's queued as it came, less the circuits that aren't allowed. A private frame stays private.
  spec admitted = frame.limited_to((old self).talk_circuits(caller.id))
  claim if succeeds {
    every queued: Frame {
      if @members[caller.id].holds(queued) {
        queued == admitted or (old @members)[caller.id].holds(queued)
      }
    }
  }

  // Only the buffer for its own kind changes.
  claim if succeeds and (old @members).get(caller.id) is some(before) {
    if frame.route is :private(_) {
      private_frames = before.private_frames.after_add(number, frame, overdue_ticks)
      identical(@members[caller.id], Member { ..before, private_frames })
    } else {
      circuit_frames = before.circuit_frames.after_add(number, admitted, overdue_ticks)
      identical(@members[caller.id], Member { ..before, circuit_frames })
    }
  }

  if not may_talk(@member(caller).ear.role, frame.route) { fail Refusal.not_allowed }
  if frame.route is :private(host) and @members.get(host)?.ear.role != :host {
    fail Refusal.no_such_host
  }

  if @member(caller).refusal_of(number, frame.route) is some(refusal) { fail refusal }

  match frame.route {
    :circuits(_) => {
      // A frame with no circuit left is queued too, so that it sets the timing and uses its number.
      limited = frame.limited_to(@talk_circuits(caller.id))
      @member(caller).circuit_frames.add(number, limited, overdue_ticks)
    }
    :private(_) => @member(caller).private_frames.add(number, frame, overdue_ticks)
  }
}

// Plays everyone's next frame of each kind, and returns a mix for every member.
pub fn Studio.tick<Address: Plain>(edit self) -> List<Mix<Address>> {
  // Each member's address is sent what their own ear and patch make of the frames that were due.
  claim result.size == @members.size
  claim every mix in result {
    @members.get(mix.session.person) is some(member)
      and identical(mix.address, member.login.address)
      and mix.session.key == member.key
      and mix.samples
        == @patched_ear(@tuned_ear(member.ear)).mix(@patched_voices((old self).due_voices()))
  }

  // Those same frames decide who's ducked.
  claim every id, member in @members {
    (old @members).get(id) is some(before)
      and member.ear.duck_ticks_left == before.ear.next_duck_ticks((old self).due_voices())
  }

  // Nobody goes without a mix, every buffer moves on by one tick, and no subscription changes.
  claim every id, before in old @members {
    @members.get(id) is some(member)
      and identical(member, Member {
        ..before,
        ear: member.ear,
        circuit_frames: before.circuit_frames.after_play(),
        private_frames: before.private_frames.after_play(),
      })
      and member.ear.volumes == before.ear.volumes
      and member.ear.follows == before.ear.follows
  }

  claim result.map(mix => mix.session.person) == (old @members).keys()

  voices = @play_frames()
  for _, edit member in @members { member.ear.update_ducking(voices) }
  @mixes(voices)
}

spec fn Studio.due_voices(self) -> [Voice] { @due_circuit_voices() + @due_private_voices() }

spec fn Studio.due_circuit_voices(self) -> [Voice] {
  @members.entry_list().filter_map(entry => due_voice(entry.key, entry.value.circuit_frames))
}

spec fn Studio.due_private_voices(self) -> [Voice] {
  @members.entry_list().filter_map(entry => due_voice(entry.key, entry.value.private_frames))
}

spec fn due_voice(speaker: PersonId, buffer: jitter.Buffer) -> Voice? {
  buffer.due_frame().map(frame => Voice { speaker, frame })
}

fn Studio.play_frames(edit self) -> List<Voice> {
  claim result == (old self).due_voices()
  claim result.size <= audio.max_voices
  claim every id, before in old @members {
    @members.get(id) is some(member) and identical(member, Member {
      ..before,
      circuit_frames: before.circuit_frames.after_play(),
      private_frames: before.private_frames.after_play(),
    })
  }

  proof pigeonhole_in_range(@members.keys(), id => Int(id), 0, audio.max_people)
  var on_circuits = List<Voice>(), private = List<Voice>()
  for speaker, edit member in @members {
    if member.circuit_frames.play() is some(frame) { on_circuits.push(Voice { speaker, frame }) }
    if member.private_frames.play() is some(frame) { private.push(Voice { speaker, frame }) }
  }

  on_circuits + private
}

// The member's own ear keeps its volumes, so each returns once its circuit is allowed again.
fn Studio.patched_ear(self, ear: Ear) -> Ear { ear.limited_to(@listen_circuits(ear.owner)) }

// A producer who listens in takes just the other person's volumes, after their patch. The ear stays
// hers, so it doesn't hear her own voice or their talkback, and isn't ducked.
fn Studio.tuned_ear(self, ear: Ear) -> Ear {
  claim result.owner == ear.owner and result.role == ear.role and result.follows == ear.follows
  claim result.duck_ticks_left == ear.duck_ticks_left
  claim if ear.follows is none { identical(result, ear) }

  person = ear.follows else return ear
  followed = @members.get(person) else return ear.with_volumes([0; audio.circuit_count])
  ear.with_volumes(@patched_ear(followed.ear).volumes)
}

// A frame was limited when it arrived, but its speaker may have been cut while it waited.
fn Studio.patched_voice(self, voice: Voice) -> Voice {
  // Under another name, a frame would be heard by its own speaker.
  claim result.speaker == voice.speaker
  claim result.frame.samples == voice.frame.samples

  Voice { ..voice, frame: voice.frame.limited_to(@talk_circuits(voice.speaker)) }
}

spec fn Studio.patched_voices(self, voices: [Voice]) -> [Voice] {
  voices.map(voice => @patched_voice(voice))
}

fn Studio.mixes<Address: Plain>(self, voices: [Voice]) -> List<Mix<Address>> {
  proved require voices.size <= audio.max_voices

  patched = voices.map(voice => @patched_voice(voice))
  @members.map((person, member) => Mix {
    address: member.login.address,
    session: Session { person, key: member.key },
    samples: @patched_ear(@tuned_ear(member.ear)).mix(patched),
  })
}
