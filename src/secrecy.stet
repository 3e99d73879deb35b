// Proves that private talkback changes no reply except to its sender's private frames, and nobody
// else's mixes over any number of ticks. Nothing calls this.
part of studio

pub type Probe =
  | join(name: Text, login: Login<u8>, key: SessionKey)
  | subscribe(session: Session, revision: Size, volumes: Volumes)
  | listen_in(session: Session, revision: Size, person: PersonId)

type Outcome = welcomed(Session) | subscribed(Size) | refused(Refusal)

fn answer(edit studio: Studio<u8>, probe: Probe, sender: u8, now: Duration) -> Outcome {
  match probe {
    :join(name, login, key) => {
      person = studio.roster.person_named(name) else fail Refusal.bad_token
      :welcomed(studio.join(person, login, key, now))
    }
    :subscribe(session, revision, volumes) =>
      :subscribed(studio.subscribe(studio.authenticate(session, sender, now), revision, volumes))
    :listen_in(session, revision, person) =>
      :subscribed(studio.listen_in(studio.authenticate(session, sender, now), revision, person))
  }
}

fn outcome(take studio: Studio<u8>, probe: Probe, sender: u8, now: Duration) -> Outcome {
  answer(edit studio, probe, sender, now) catch refusal { :refused(refusal) }
}

// Each of those gets the same answer or refusal, whether or not a frame has been sent.
pub fn replies_keep_frames_secret(
  edit studio: Studio<u8>,
  speaker: Caller,
  number: Size,
  secret_frame: Frame,
  probe: Probe,
  sender: u8,
  now: Duration,
) -> Bool fails nothing {
  claim result

  before = outcome(studio, probe, sender, now)
  studio.talk(speaker, number, secret_frame) catch _ {}
  outcome(studio, probe, sender, now) == before
}

type PatchOutcome = told(PatchStatus) | refused(Refusal)

// With no patch, this is a get.
fn patch_outcome(
  take studio: Studio<u8>,
  caller: Caller,
  person: PersonId,
  patch: Patch?,
) -> PatchOutcome {
  :told(match patch {
    some(given) => studio.set_patch(caller, person, given)
    none => studio.get_patch(caller, person)
  }) catch refusal {
    :refused(refusal)
  }
}

// The same goes for setting or getting a patch.
pub fn patches_keep_frames_secret(
  edit studio: Studio<u8>,
  speaker: Caller,
  number: Size,
  secret_frame: Frame,
  caller: Caller,
  person: PersonId,
  patch: Patch?,
) -> Bool fails nothing {
  claim result

  before = patch_outcome(studio, caller, person, patch)
  studio.talk(speaker, number, secret_frame) catch _ {}
  patch_outcome(studio, caller, person, patch) == before
}

fn talk_refusal(
  take studio: Studio<u8>,
  session: Session,
  number: Size,
  frame: Frame,
  sender: u8,
  now: Duration,
) -> Refusal? {
  studio.talk(studio.authenticate(session, sender, now), number, frame) catch refusal {
    return refusal
  }

  none
}

fn is_allowed(refusal: Refusal?) -> Bool { refusal is none | some(:far_behind | :for_other_host) }

// The same goes for another frame, unless it's of the same kind and from the same speaker. Even
// then, all that can change is whether it's refused for its number.
pub fn refusals_keep_frames_secret(
  edit studio: Studio<u8>,
  speaker: Caller,
  secret_number: Size,
  secret_frame: Frame,
  session: Session,
  number: Size,
  frame: Frame,
  sender: u8,
  now: Duration,
) -> Bool fails nothing {
  claim result

  before = talk_refusal(studio, session, number, frame, sender, now)
  studio.talk(speaker, secret_number, secret_frame) catch _ {}
  after = talk_refusal(studio, session, number, frame, sender, now)
  is_same_kind = (frame.route is :private(_)) == (secret_frame.route is :private(_))
  if is_same_kind and session.person == speaker.id and is_allowed(before) {
    is_allowed(after)
  } else {
    after == before
  }
}

pub type Event = talk(speaker: Caller, number: Size, frame: Frame, overdue_ticks: Size) | tick

spec fn Studio.has_no_talkback_for(self, listener: PersonId) -> Bool {
  every _, member in @members {
    every frame: Frame {
      if member.private_frames.holds(frame) { frame.route != :private(listener) }
    }
  }
}

// Whether two studios agree on everything that this listener will hear.
spec fn sound_alike(a: Studio<u8>, b: Studio<u8>, listener: PersonId) -> Bool {
  a.members.keys() == b.members.keys()
    and identical(a.patches, b.patches)
    and a.has_no_talkback_for(listener)
    and b.has_no_talkback_for(listener)
    and every id, member in a.members {
      b.members.get(id) is some(twin)
        and identical(member.circuit_frames, twin.circuit_frames)
        and member.ear.role == twin.ear.role
        and member.ear.volumes == twin.ear.volumes
        and (id != listener or identical(member.ear, twin.ear))
    }
}

fn talk_in_both(
  edit real: Studio<u8>,
  edit quiet: Studio<u8>,
  listener: PersonId,
  speaker: Caller,
  number: Size,
  frame: Frame,
  overdue_ticks: Size,
) {
  proved require sound_alike(real, quiet, listener)
  proved require frame.route != :private(listener) or real.members.get(listener)?.ear.role != :host
  claim sound_alike(real, quiet, listener)

  real.talk(speaker, number, frame, overdue_ticks) catch _ {}
  if frame.route is :circuits(_) {
    quiet.talk(speaker, number, frame, overdue_ticks) catch _ {}
  }
}

spec fn are_private_for_others(voices: [Voice], listener: PersonId) -> Bool {
  every voice in voices { voice.frame.route is :private(host) and host != listener }
}

proof fn talkback_for_others_adds_nothing(ear: Ear, voices: [Voice], talkback: [Voice]) {
  require voices.size + talkback.size <= audio.max_voices
  require are_private_for_others(talkback, ear.owner)
  claim ear.next_duck_ticks(voices + talkback) == ear.next_duck_ticks(voices)
  claim ear.mix(voices + talkback) == ear.mix(voices)
}

fn next_mix(edit studio: Studio<u8>, listener: PersonId) -> Samples? {
  proved require studio.has_no_talkback_for(listener)
  spec voices = (old studio).due_circuit_voices()
  claim studio.has_no_talkback_for(listener)
  claim studio.members.keys() == (old studio).members.keys()
  claim every id, before in (old studio).members {
    studio.members.get(id) is some(member)
      and identical(member.circuit_frames, before.circuit_frames.after_play())
      and member.ear.role == before.ear.role
      and member.ear.volumes == before.ear.volumes
      and member.ear.follows == before.ear.follows
  }

  claim if (old studio).members.get(listener) is some(before) {
    ear = studio.members[listener].ear
    ear.duck_ticks_left == before.ear.next_duck_ticks(voices)
      and result == studio.patched_ear(studio.tuned_ear(ear)).mix(studio.patched_voices(voices))
  } else {
    result is none
  }

  spec talkback = studio.due_private_voices()
  prove are_private_for_others(talkback, listener)
  mixes = studio.tick()
  prove voices.size + talkback.size <= audio.max_voices
  if studio.members.get(listener) is some(member) {
    proof talkback_for_others_adds_nothing((old studio).members[listener].ear, voices, talkback)
    spec patched = studio.patched_voices(voices)
    prove studio.patched_voices(talkback) == talkback
    prove studio.patched_voices(voices + talkback) == patched + talkback
    proof talkback_for_others_adds_nothing(
      studio.patched_ear(studio.tuned_ear(member.ear)),
      patched,
      talkback,
    )
  }

  mixes.first_where(mix => mix.session.person == listener)?.samples
}

type MemberEntry = MapEntry<PersonId, Member<u8>>

proof fn same_buffers_play_alike(a: [MemberEntry], b: [MemberEntry]) {
  require a.size == b.size
  require every i in 0..a.size {
    a[i].key == b[i].key and identical(a[i].value.circuit_frames, b[i].value.circuit_frames)
  }

  claim a.filter_map(entry => due_voice(entry.key, entry.value.circuit_frames))
    == b.filter_map(entry => due_voice(entry.key, entry.value.circuit_frames))

  if a.size > 0 { same_buffers_play_alike(a[..a.size - 1], b[..b.size - 1]) }
}

proof fn same_volumes_tune_alike(a: Studio<u8>, b: Studio<u8>, ear: Ear) {
  require identical(a.patches, b.patches)
  require every id: PersonId {
    a.members.get(id)?.ear.volumes == b.members.get(id)?.ear.volumes
  }

  claim identical(a.tuned_ear(ear), b.tuned_ear(ear))
}

fn tick_in_both(edit real: Studio<u8>, edit quiet: Studio<u8>, listener: PersonId) -> Bool {
  proved require sound_alike(real, quiet, listener)
  claim sound_alike(real, quiet, listener)
  claim result

  proof same_buffers_play_alike(real.members.entry_list(), quiet.members.entry_list())
  prove identical(real.due_circuit_voices(), quiet.due_circuit_voices())
  are_same = next_mix(edit real, listener) == next_mix(edit quiet, listener)
  if real.members.get(listener) is some(member) {
    proof same_volumes_tune_alike(real, quiet, member.ear)
  }

  are_same
}

// Whatever frames arrive, and however they fall among the ticks, a listener who isn't a host that
// they address gets the same mix on every tick as in a studio that's sent no private frames.
pub fn talkback_changes_no_other_mix(
  take real: Studio<u8>,
  events: [Event],
  listener: PersonId,
) -> Bool fails nothing {
  proved require real.has_no_talkback_for(listener)
  proved require real.members.get(listener)?.ear.role != :host or every event in events {
    if event is :talk(_, _, frame, _) { frame.route != :private(listener) }
  }

  claim result

  var quiet = copy real
  for event in events {
    // This is what carries the rule from each tick to the next.
    invariant sound_alike(real, quiet, listener)

    match event {
      :talk(speaker, number, frame, overdue_ticks) =>
        talk_in_both(edit real, edit quiet, listener, speaker, number, frame, overdue_ticks)
      :tick => if not tick_in_both(edit real, edit quiet, listener) { return false }
    }
  }

  true
}
