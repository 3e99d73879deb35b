// Proves that private talkback changes nobody else's mix, on one tick or over any number of them.
part of studio

// The broadcast is just what it would be if nobody had talked privately.
pub proof fn talkback_is_never_broadcast(ear: Ear, voices: [Voice]) {
  require voices.size <= audio.max_voices, ear.role == :broadcast
  claim ear.mix(voices) == ear.mix(voices.filter(voice => voice.frame.route is not :private(_)))
}

// The same goes for everyone but the host who's being talked to.
pub proof fn talkback_is_not_overheard(ear: Ear, voices: [Voice], host: PersonId) {
  require voices.size <= audio.max_voices, ear.owner != host
  claim ear.mix(voices) == ear.mix(voices.filter(voice => voice.frame.route != :private(host)))
}

pub type Event = talk(speaker: Caller, number: Size, frame: Frame, overdue_ticks: Size) | tick

// Whether two studios agree on everything that this listener will hear.
spec fn sound_alike(a: Studio<u8>, b: Studio<u8>, listener: PersonId) -> Bool {
  a.members.keys() == b.members.keys()
    and identical(a.patches, b.patches)
    and a.has_no_talkback_for(listener)
    and b.has_no_talkback_for(listener)
    and every id, member in a.members {
      b.members.get(id) is some(twin)
        and identical(member.circuit_frames, twin.circuit_frames)
        and member.ear.role == twin.ear.role
        and member.ear.volumes == twin.ear.volumes
        and (id != listener or identical(member.ear, twin.ear))
    }
}

fn talk_in_both(
  edit real: Studio<u8>,
  edit quiet: Studio<u8>,
  listener: PersonId,
  speaker: Caller,
  number: Size,
  frame: Frame,
  overdue_ticks: Size,
) {
  proved require sound_alike(real, quiet, listener)
  proved require frame.route != :private(listener) or real.members.get(listener)?.ear.role != :host
  claim sound_alike(real, quiet, listener)

  real.talk(speaker, number, frame, overdue_ticks) catch _ {}
  if frame.route is :circuits(_) {
    quiet.talk(speaker, number, frame, overdue_ticks) catch _ {}
  }
}

spec fn are_private_for_others(voices: [Voice], listener: PersonId) -> Bool {
  every voice in voices { voice.frame.route is :private(host) and host != listener }
}

proof fn talkback_for_others_adds_nothing(ear: Ear, voices: [Voice], talkback: [Voice]) {
  require voices.size + talkback.size <= audio.max_voices
  require are_private_for_others(talkback, ear.owner)
  claim ear.next_duck_ticks(voices + talkback) == ear.next_duck_ticks(voices)
  claim ear.mix(voices + talkback) == ear.mix(voices)
}

proof fn only_circuits_are_heard(studio: Studio<u8>, ear: Ear) {
  require studio.has_no_talkback_for(ear.owner)

  spec voices = studio.due_circuit_voices()
  spec talkback = studio.due_private_voices()
  claim ear.next_duck_ticks(studio.due_voices()) == ear.next_duck_ticks(voices)
  claim ear.mix(studio.patched_voices(studio.due_voices()))
    == ear.mix(studio.patched_voices(voices))

  pigeonhole_in_range(studio.members.keys(), id => Int(id), 0, audio.max_people)
  prove are_private_for_others(talkback, ear.owner)
  prove voices.size + talkback.size <= audio.max_voices
  talkback_for_others_adds_nothing(ear, voices, talkback)
  spec patched = studio.patched_voices(voices)
  prove studio.patched_voices(talkback) == talkback
  prove studio.patched_voices(voices + talkback) == patched + talkback
  talkback_for_others_adds_nothing(ear, patched, talkback)
}

fn tick_in_both(edit real: Studio<u8>, edit quiet: Studio<u8>, listener: PersonId) -> Bool {
  proved require sound_alike(real, quiet, listener)
  claim sound_alike(real, quiet, listener)
  claim result

  proof same_buffers_play_alike(real.members.entry_list(), quiet.members.entry_list(), :circuit)
  prove identical(real.due_circuit_voices(), quiet.due_circuit_voices())
  are_same = next_mix(edit real, listener) == next_mix(edit quiet, listener)
  if real.members.get(listener) is some(member) {
    // The listener is ducked alike in both, and then has the same mix.
    proof only_circuits_are_heard(old real, (old real).members[listener].ear)
    proof only_circuits_are_heard(old quiet, (old quiet).members[listener].ear)
    proof same_volumes_tune_alike(real, quiet, member.ear)
    proof only_circuits_are_heard(old real, real.effective_ear(member.ear))
    proof only_circuits_are_heard(old quiet, quiet.effective_ear(member.ear))
  }

  are_same
}

// Whatever frames arrive, and however they fall among the ticks, a listener who isn't a host that
// they address gets the same mix on every tick as in a studio that's sent no private frames.
pub fn talkback_changes_no_other_mix(
  take real: Studio<u8>,
  events: [Event],
  listener: PersonId,
) -> Bool fails nothing {
  proved require real.has_no_talkback_for(listener)
  proved require real.members.get(listener)?.ear.role != :host or every event in events {
    if event is :talk(_, _, frame, _) { frame.route != :private(listener) }
  }

  claim result

  var quiet = copy real
  for event in events {
    // This is what carries the rule from each tick to the next.
    invariant sound_alike(real, quiet, listener)

    match event {
      :talk(speaker, number, frame, overdue_ticks) =>
        talk_in_both(edit real, edit quiet, listener, speaker, number, frame, overdue_ticks)
      :tick => if not tick_in_both(edit real, edit quiet, listener) { return false }
    }
  }

  true
}
