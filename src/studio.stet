// Who has joined, what each of them may do, and what each hears. Nothing here waits or uses the
// network.
part studio/proofs/listening_in, studio/proofs/own_voice, studio/proofs/patches
part studio/proofs/replies, studio/proofs/steps, studio/proofs/talkback

import sha256
import ./audio { Circuits, Frame, Patch, PersonId, Route, Samples, Voice }
import ./jitter
import ./mixer { Ear, Role, Volumes }
import ./roster { Person, Roster, are_distinct }

const session_timeout = 5s

// A client shows this in every request after it has joined.
pub data Session { person: PersonId, key: SessionKey }
pub const session_key_size = 16
pub type SessionKey = List<u8> where it.size == session_key_size

// The codes are the protocol's.
pub table Refusal | code: u8 {
  bad_cookie      | 1
  bad_token       | 2
  try_later       | 3
  no_session      | 4
  not_allowed     | 5
  no_such_host    | 6
  no_such_patch   | 7
  no_such_ear     | 8
  far_behind      | 9
  for_other_host  | 10
}

// Where a person joined from. `hello_at` is when their cookie was issued, which tells a repeated
// or delayed join from a new one.
pub data Login<Address> { address: Address, hello_at: Duration }

type Member<Address> {
  login: Login<Address>,
  key: SessionKey,
  last_heard_at: Duration,
  ear: Ear,

  // Subscribing and listening in share this.
  subscription_revision: Size? = none,

  // Each kind has its own timing, or a cue could cut or shift what its producer says on air.
  circuit_frames: jitter.Buffer = jitter.Buffer(),
  private_frames: jitter.Buffer = jitter.Buffer(),
}

// Nothing is left over from an earlier session.
spec fn Member.is_fresh(self) -> Bool {
  @subscription_revision is none
    and identical(@circuit_frames, jitter.Buffer())
    and identical(@private_frames, jitter.Buffer())
    and @ear.duck_ticks_left == 0
    and @ear.follows is none
    and (@ear.role == :broadcast or every volume in @ear.volumes { volume == 0 })
}

spec fn Member.holds(self, frame: Frame) -> Bool {
  @circuit_frames.holds(frame) or @private_frames.holds(frame)
}

// These frames would be dropped as late or repeated, but their sender needs to know.
fn Member.refusal_of(self, number: Size, route: Route) -> Refusal? {
  earlier = if route is :private(_) { @private_frames } else { @circuit_frames }
  if earlier.is_far_behind(number) { return :far_behind }
  rival = try earlier.waiting.get(number)
  if route is :private(_) and rival.route != route { :for_other_host } else { none }
}

// Returns the revision that's in force, unless this one is higher.
fn Member.overtaking_revision(self, revision: Size) -> Size? {
  current = try @subscription_revision
  if current >= revision { current } else { none }
}

// One tick of sound for one member.
pub data Mix<Address> { address: Address, session: Session, samples: Samples }

// The server's addresses are net.Peers, which tests can't make.
pub type Studio<Address> {
  pub readonly roster: Roster,
  members: Map<PersonId, Member<Address>> = Map(),

  // These outlast their sessions, since a delayed join's cookie can too.
  latest_logins: Map<PersonId, Login<Address>> = Map(),

  // Everyone but a broadcast has one, whether or not they've joined, so a rejoin can't undo a cut.
  patches: Map<PersonId, Patch>,
}
  claim every id, member in @members { member.ear.owner == id }
  claim every method except [member] { @roster == old @roster }

  // Each ear has its owner's role from the studio file, which decides if it can hear talkback.
  claim every id, member in @members { @roster.gives_role(id, member.ear.role) }

  // The broadcast listens to the circuits that the studio file puts on air, and to no others.
  claim every _, member in @members {
    if member.ear.role == :broadcast { @roster.is_just_on_air(member.ear.volumes) }
  }

  // No circuit frame ever waits among private ones, where they could affect its timing.
  claim every _, member in @members {
    every frame: Frame {
      if member.private_frames.holds(frame) { frame.route is :private(_) }
    }
  }

  // A session's login is remembered until that person joins again.
  claim every id, member in @members {
    @latest_logins.get(id) is some(latest) and identical(latest, member.login)
  }
  claim every method except [join, member] { identical(@latest_logins, old @latest_logins) }

  // Nothing but a set changes a patch, and nothing changes who has one.
  claim every method except [set_patch, member] { identical(@patches, old @patches) }
  claim every id: PersonId { @patches.has(id) == @roster.gives_patch(id) }

  // No address is sent two people's mixes.
  claim every id, member in @members {
    every other_id, other in @members {
      id == other_id or not identical(member.login.address, other.login.address)
    }
  }

pub fn Studio.new<Address>(roster: Roster, first_revision: Size) -> Studio<Address> {
  claim identical(result.patches, roster.first_patches(first_revision))

  Studio { roster, patches: roster.first_patches(first_revision) }
}

pub spec fn Studio.member_count(self) -> Int { @members.size }

spec fn Studio.is_joined_by<Address: Equal>(self, id: PersonId, login: Login<Address>) -> Bool {
  @members.get(id) is some(member) and member.login == login
}

// Whether a login is newer than that person's latest, and than anyone's latest at that address.
spec fn Studio.is_newest<Address: Equal>(self, id: PersonId, login: Login<Address>) -> Bool {
  every other_id, other in @latest_logins {
    other.hello_at < login.hello_at or (other_id != id and other.address != login.address)
  }
}

// Starts a session, which replaces any other of this person's or at this address. So a device that
// rejoins as the broadcast isn't still sent a host's private talkback.
pub fn Studio.join<Address: Equal + Plain>(
  edit self,
  person: Person,
  login: Login<Address>,
  key: SessionKey,
  now: Duration,
) -> Session {
  proved require @roster.people.has(person)

  spec is_repeat = (old self).is_joined_by(person.id, login)
  claim succeeds == (is_repeat or (old self).is_newest(person.id, login))
  claim if fails { fails :bad_cookie and identical(self, old self) }
  claim if succeeds {
    result.person == person.id
      and @members.get(person.id) is some(member)
      and member.key == result.key
      and if is_repeat {
        identical(member, Member { ..(old @members)[person.id], last_heard_at: now })
      } else {
        identical(member.login, login)
          and member.key == key
          and member.ear.role == person.role
          and member.last_heard_at == now
          and member.is_fresh()
      }
  }

  // A delayed join never disturbs a newer session, and no join disturbs a bystander's.
  claim every id, member in old @members {
    is_bystander = id != person.id and member.login.address != login.address
    if is_bystander or member.login.hello_at > login.hello_at {
      @members.get(id) is some(kept) and identical(kept, member)
    }
  }

  // Nobody else is let in, or has their login forgotten.
  claim every id, _ in @members { id == person.id or (old @members).has(id) }
  claim every id: PersonId {
    id == person.id or identical(@latest_logins.get(id), (old @latest_logins).get(id))
  }

  if edit @members.get(person.id) is some(member) and member.login == login {
    member.last_heard_at = now
    return Session { person: person.id, key: member.key }
  }

  for id, latest in @latest_logins {
    is_replaced = id == person.id or latest.address == login.address
    if is_replaced and latest.hello_at >= login.hello_at { fail Refusal.bad_cookie }
  }

  var ear = Ear(person.id, person.role)
  if person.role == :broadcast { ear.subscribe(@roster.broadcast_volumes()) }
  @members.retain((_, member) => member.login.address != login.address)
  @members[person.id] = Member { login, key, last_heard_at: now, ear }
  @latest_logins[person.id] = login
  Session { person: person.id, key }
}

spec fn Studio.has_same_others<Address>(self, before: Studio<Address>, id: PersonId) -> Bool {
  every other: PersonId {
    other == id or identical(@members.get(other), before.members.get(other))
  }
}

// A member whose session has just been checked. Everything that a member does needs one.
pub check Caller { pub id: PersonId }

// Checks a request's session, and keeps that session alive.
pub fn Studio.authenticate<Address: Equal>(
  edit self,
  session: Session,
  sender: Address,
  now: Duration,
) -> Caller {
  claim succeeds
    == ((old @members).get(session.person) is some(joined)
      and joined.login.address == sender
      and joined.key == session.key)
  claim if succeeds { result.id == session.person }

  // A wrong guess changes nothing, and its refusal doesn't say which part was wrong.
  claim if fails { fails :no_session and identical(self, old self) }
  claim @has_same_others(old self, session.person)
  claim if succeeds {
    identical(@members[session.person], Member {
      ..(old @members)[session.person],
      last_heard_at: now,
    })
  }

  edit member = @members.get(session.person) else fail Refusal.no_session
  is_genuine = member.login.address == sender and sha256.constant_time_eq(member.key, session.key)
  if not is_genuine { fail Refusal.no_session }

  member.last_heard_at = now
  Caller { id: session.person }
}

pub fn Studio.leave(edit self, caller: Caller) {
  claim not @members.has(caller.id) and @has_same_others(old self, caller.id)

  _ = @members.swap_remove(caller.id)
}

// Ends the sessions of those who have sent nothing for too long, and returns who they were.
pub fn Studio.expire_sessions(edit self, now: Duration) -> List<PersonId> {
  claim every id: PersonId {
    if (old @members).get(id) is some(member) and now - member.last_heard_at < 5s {
      identical(@members.get(id), (old @members).get(id))
    } else {
      not @members.has(id)
    }
  }

  expired = @members.filter_map((id, member) => {
    if now - member.last_heard_at >= session_timeout { id } else { none }
  })

  for done, id in expired {
    invariant every other: PersonId {
      if expired[..done].has(other) {
        not @members.has(other)
      } else {
        identical(@members.get(other), (old @members).get(other))
      }
    }

    _ = @members.swap_remove(id)
  }

  expired
}

fn Studio.member<Address>(self, caller: Caller) -> edit Member<Address> {
  @members.get(caller.id) else panic("a Caller is used before anyone else can leave or join")
}

// Replaces all of the caller's volumes and ends any listening in, unless a later revision has
// overtaken this one. Returns the revision that's now in force.
pub fn Studio.subscribe(edit self, caller: Caller, revision: Size, volumes: Volumes) -> Size {
  claim succeeds == ((old @members).get(caller.id)?.ear.role != :broadcast)
  claim if fails { fails :not_allowed and identical(self, old self) }
  claim @has_same_others(old self, caller.id)
  claim if succeeds and (old @members).get(caller.id) is some(before) {
    member = @members[caller.id]
    current: Int = before.subscription_revision else -1
    result == max(revision, current)
      and member.ear.volumes == (if revision > current { volumes } else { before.ear.volumes })
      and member.ear.follows == (if revision > current { none } else { before.ear.follows })
      and member.ear.duck_ticks_left == before.ear.duck_ticks_left
      and identical(member, Member { ..before, ear: member.ear, subscription_revision: result })
  }

  edit member = @member(caller)
  if member.ear.role == :broadcast { fail Refusal.not_allowed }
  if member.overtaking_revision(revision) is some(current) { return current }

  member.ear.subscribe(volumes)
  member.subscription_revision = revision
  revision
}

// Takes the place of a subscribe, and likewise returns the revision that's now in force.
pub fn Studio.listen_in(edit self, caller: Caller, revision: Size, person: PersonId) -> Size {
  claim if (old @members).get(caller.id)?.ear.role != :producer {
    fails :not_allowed
  } else if @roster.gives_role(person, :host) or @roster.gives_role(person, :guest) {
    succeeds
  } else {
    fails :no_such_ear
  }

  claim if fails { identical(self, old self) }
  claim @has_same_others(old self, caller.id)
  claim if succeeds and (old @members).get(caller.id) is some(before) {
    member = @members[caller.id]
    current: Int = before.subscription_revision else -1
    result == max(revision, current)
      and member.ear.follows == (if revision > current { person } else { before.ear.follows })
      and identical(member, Member { ..before, ear: member.ear, subscription_revision: result })
  }

  if @member(caller).ear.role != :producer { fail Refusal.not_allowed }
  if not @roster.is_host_or_guest(person) { fail Refusal.no_such_ear }

  edit member = @member(caller)
  if member.overtaking_revision(revision) is some(current) { return current }

  member.ear.listen_in(person)
  member.subscription_revision = revision
  revision
}

// A patch as it's now in force, and whether its person has a session.
pub data PatchStatus { person: PersonId, patch: Patch, is_joined: Bool }

spec fn Studio.is_status_of(self, person: PersonId, status: PatchStatus) -> Bool {
  status.person == person
    and @patches.get(person) == status.patch
    and status.is_joined == @members.has(person)
}

table may_get_patch(role: Role, is_own: Bool) -> Bool {
  :producer       | _    => true
  :host or :guest | true => true
  _               | _    => false
}

pub fn Studio.get_patch(self, caller: Caller, person: PersonId) -> PatchStatus {
  spec role = @members.get(caller.id)?.ear.role
  claim if role != :producer and (role == :broadcast or person != caller.id) {
    fails :not_allowed
  } else if not @roster.gives_patch(person) {
    fails :no_such_patch
  } else {
    succeeds and @is_status_of(person, result)
  }

  if not may_get_patch(@member(caller).ear.role, person == caller.id) { fail Refusal.not_allowed }
  patch = @patches.get(person) else fail Refusal.no_such_patch
  PatchStatus { person, patch, is_joined: @members.has(person) }
}

// Replaces a patch only if the new one has the very next revision. So a repeat changes nothing, and
// nor does a set from a producer whom another has beaten.
pub fn Studio.set_patch(edit self, caller: Caller, person: PersonId, patch: Patch) -> PatchStatus {
  claim if (old @members).get(caller.id)?.ear.role != :producer {
    fails :not_allowed
  } else if not @roster.gives_patch(person) {
    fails :no_such_patch
  } else {
    succeeds and @is_status_of(person, result)
  }

  claim identical(self, Studio { ..old self, patches: @patches })
  claim every id, before in old @patches {
    is_replaced = succeeds and id == person and patch.revision == before.revision + 1
    @patches.get(id) == if is_replaced { patch } else { before }
  }

  // A revision is never used again, so no copy of a set that was applied or beaten can undo a cut.
  claim every id, before in old @patches {
    @patches[id] == before or before.revision < @patches[id].revision <= patch.revision
  }

  if @member(caller).ear.role != :producer { fail Refusal.not_allowed }
  edit current = @patches.get(person) else fail Refusal.no_such_patch
  if patch.revision == current.revision + 1 { current = patch }
  @get_patch(caller, person)
}

// A broadcast has no patch, and never talks.
fn Studio.talk_circuits(self, id: PersonId) -> Circuits {
  @patches.get(id)?.talk else audio.no_circuits
}

// A broadcast's volumes alone say what it carries.
fn Studio.listen_circuits(self, id: PersonId) -> Circuits {
  @patches.get(id)?.listen else audio.all_circuits
}

table may_talk(role: Role, route: Route) -> Bool {
  :producer       | _            => true
  :host or :guest | :circuits(_) => true
  _               | _            => false
}

// Queues a frame. A private one that can't be delivered is refused, so that the producer knows.
// So is a frame that's far behind, since a device whose count has gone back has to join again.
pub fn Studio.talk(edit self, caller: Caller, number: Size, frame: Frame, overdue_ticks: Size = 0) {
  claim if succeeds and frame.route is :private(_) { @members[caller.id].ear.role == :producer }
  claim if fails { identical(self, old self) }

  // Anyone but the broadcast can talk on circuits, and a producer to any host who has joined. After
  // that, only the session's own frames of this kind can get it refused.
  spec role = (old @members).get(caller.id)?.ear.role
  claim if role == :broadcast or (frame.route is :private(_) and role != :producer) {
    fails :not_allowed
  } else if frame.route is :private(host) and (old @members).get(host)?.ear.role != :host {
    fails :no_such_host
  } else if (old @members).get(caller.id) is some(before) {
    earlier = if frame.route is :private(_) { before.private_frames } else { before.circuit_frames }
    if number <= earlier.newest_received - 100 {
      fails :far_behind
    } else if frame.route is :private(wanted)
        and earlier.waiting.get(number)?.route is some(:private(other))
        and other != wanted {
      fails :for_other_host
    } else {
      succeeds
    }
  }

  // Unless a cue is late, either its host has a frame with that number waiting, or it's refused.
  claim if succeeds and frame.route is :private(_) {
    (old @members)[caller.id].private_frames.is_late(number, overdue_ticks)
      or @members[caller.id].private_frames.waiting.get(number)?.route == frame.route
  }

  // A frame can't be passed off as someone else's, which would let its speaker hear it.
  claim @has_same_others(old self, caller.id)

  // It's queued as it came, less the circuits that aren't allowed. A private frame stays private.
  spec admitted = frame.limited_to((old self).talk_circuits(caller.id))
  claim if succeeds {
    every queued: Frame {
      if @members[caller.id].holds(queued) {
        queued == admitted or (old @members)[caller.id].holds(queued)
      }
    }
  }

  // Only the buffer for its own kind changes.
  claim if succeeds and (old @members).get(caller.id) is some(before) {
    if frame.route is :private(_) {
      private_frames = before.private_frames.after_add(number, frame, overdue_ticks)
      identical(@members[caller.id], Member { ..before, private_frames })
    } else {
      circuit_frames = before.circuit_frames.after_add(number, admitted, overdue_ticks)
      identical(@members[caller.id], Member { ..before, circuit_frames })
    }
  }

  if not may_talk(@member(caller).ear.role, frame.route) { fail Refusal.not_allowed }
  if frame.route is :private(host) and @members.get(host)?.ear.role != :host {
    fail Refusal.no_such_host
  }

  if @member(caller).refusal_of(number, frame.route) is some(refusal) { fail refusal }

  match frame.route {
    :circuits(_) => {
      // A frame with no circuit left is queued too, so that it sets the timing and uses its number.
      limited = frame.limited_to(@talk_circuits(caller.id))
      @member(caller).circuit_frames.add(number, limited, overdue_ticks)
    }
    :private(_) => @member(caller).private_frames.add(number, frame, overdue_ticks)
  }
}

// Plays everyone's next frame of each kind, and returns a mix for every member.
pub fn Studio.tick<Address: Plain>(edit self) -> List<Mix<Address>> {
  // Each member's address is sent what their own ear and patch make of the frames that were due.
  claim result.size == @members.size
  claim every mix in result {
    @members.get(mix.session.person) is some(member)
      and identical(mix.address, member.login.address)
      and mix.session.key == member.key
      and mix.samples
        == @patched_ear(@tuned_ear(member.ear)).mix(@patched_voices((old self).due_voices()))
  }

  // Those same frames decide who's ducked.
  claim every id, member in @members {
    (old @members).get(id) is some(before)
      and member.ear.duck_ticks_left == before.ear.next_duck_ticks((old self).due_voices())
  }

  // Nobody goes without a mix, every buffer moves on by one tick, and no subscription changes.
  claim every id, before in old @members {
    @members.get(id) is some(member)
      and identical(member, Member {
        ..before,
        ear: member.ear,
        circuit_frames: before.circuit_frames.after_play(),
        private_frames: before.private_frames.after_play(),
      })
      and member.ear.volumes == before.ear.volumes
      and member.ear.follows == before.ear.follows
  }

  claim result.map(mix => mix.session.person) == (old @members).keys()

  voices = @play_frames()
  for _, edit member in @members { member.ear.update_ducking(voices) }
  @mixes(voices)
}

spec fn Studio.due_voices(self) -> [Voice] { @due_circuit_voices() + @due_private_voices() }

spec fn Studio.due_circuit_voices(self) -> [Voice] {
  @members.entry_list().filter_map(entry => due_voice(entry.key, entry.value.circuit_frames))
}

spec fn Studio.due_private_voices(self) -> [Voice] {
  @members.entry_list().filter_map(entry => due_voice(entry.key, entry.value.private_frames))
}

spec fn due_voice(speaker: PersonId, buffer: jitter.Buffer) -> Voice? {
  buffer.due_frame().map(frame => Voice { speaker, frame })
}

fn Studio.play_frames(edit self) -> List<Voice> {
  claim result == (old self).due_voices()
  claim result.size <= audio.max_voices
  claim every id, before in old @members {
    @members.get(id) is some(member) and identical(member, Member {
      ..before,
      circuit_frames: before.circuit_frames.after_play(),
      private_frames: before.private_frames.after_play(),
    })
  }

  proof pigeonhole_in_range(@members.keys(), id => Int(id), 0, audio.max_people)
  var on_circuits = List<Voice>(), private = List<Voice>()
  for speaker, edit member in @members {
    if member.circuit_frames.play() is some(frame) { on_circuits.push(Voice { speaker, frame }) }
    if member.private_frames.play() is some(frame) { private.push(Voice { speaker, frame }) }
  }

  on_circuits + private
}

// The member's own ear keeps its volumes, so each returns once its circuit is allowed again.
fn Studio.patched_ear(self, ear: Ear) -> Ear { ear.limited_to(@listen_circuits(ear.owner)) }

// A producer who listens in takes just the other person's volumes, after their patch. The ear stays
// hers, so it doesn't hear her own voice or their talkback, and isn't ducked.
fn Studio.tuned_ear(self, ear: Ear) -> Ear {
  claim result.owner == ear.owner and result.role == ear.role and result.follows == ear.follows
  claim result.duck_ticks_left == ear.duck_ticks_left
  claim if ear.follows is none { identical(result, ear) }

  person = ear.follows else return ear
  followed = @members.get(person) else return ear.with_volumes([0; audio.circuit_count])
  ear.with_volumes(@patched_ear(followed.ear).volumes)
}

// A frame was limited when it arrived, but its speaker may have been cut while it waited.
fn Studio.patched_voice(self, voice: Voice) -> Voice {
  // Under another name, a frame would be heard by its own speaker.
  claim result.speaker == voice.speaker
  claim result.frame.samples == voice.frame.samples

  Voice { ..voice, frame: voice.frame.limited_to(@talk_circuits(voice.speaker)) }
}

spec fn Studio.patched_voices(self, voices: [Voice]) -> [Voice] {
  voices.map(voice => @patched_voice(voice))
}

fn Studio.mixes<Address: Plain>(self, voices: [Voice]) -> List<Mix<Address>> {
  proved require voices.size <= audio.max_voices

  patched = voices.map(voice => @patched_voice(voice))
  @members.map((person, member) => Mix {
    address: member.login.address,
    session: Session { person, key: member.key },
    samples: @patched_ear(@tuned_ear(member.ear)).mix(patched),
  })
}
