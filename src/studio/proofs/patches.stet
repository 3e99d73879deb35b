// Proves what patches let into the mixes that Studio.tick makes.
part of studio

// Whether a frame is on this circuit, its speaker may talk there, and the listener may listen.
spec fn Studio.lets_through(self, voice: Voice, listener: PersonId, circuit: Int) -> Bool {
  (voice.frame.route is :circuits(named) and named.get(circuit) == true)
    and (@patches.get(voice.speaker) is some(speakers) and speakers.talk.get(circuit) == true)
    and if @patches.get(listener) is some(listeners) {
      listeners.listen.get(circuit) == true
    } else {
      true
    }
}

spec fn Studio.may_reach(self, voice: Voice, listener: PersonId) -> Bool {
  voice.frame.route is :private(_) or any c in 0..32 { @lets_through(voice, listener, c) }
}

proof fn forbidden_voices_add_nothing(studio: Studio<u8>, ear: Ear, voices: [Voice], i: Int) {
  spec allowed = voices.filter(voice => studio.may_reach(voice, ear.owner))
  claim studio.patched_ear(ear).exact_total(studio.patched_voices(voices), i)
    == studio.patched_ear(ear).exact_total(studio.patched_voices(allowed), i)

  if voices.last() is some(last) {
    forbidden_voices_add_nothing(studio, ear, voices[..voices.size - 1], i)
    loudest_allowed_circuit_counts(studio, ear, last)
  }
}

// Whatever a listener has subscribed to, their mix is just what it would be without the frames that
// have no allowed way to them.
pub proof fn forbidden_voices_are_left_out(studio: Studio<u8>, ear: Ear, voices: [Voice]) {
  require voices.size <= audio.max_voices

  spec allowed = voices.filter(voice => studio.may_reach(voice, ear.owner))
  claim studio.patched_ear(ear).mix(studio.patched_voices(voices))
    == studio.patched_ear(ear).mix(studio.patched_voices(allowed))

  prove every i in 0..audio.frame_size {
    studio.patched_ear(ear).exact_total(studio.patched_voices(voices), i)
      == studio.patched_ear(ear).exact_total(studio.patched_voices(allowed), i)
  } by {
    forbidden_voices_add_nothing(studio, ear, voices, i)
  }
}

// A voice has the loudest of the listener's volumes for the circuits that both patches leave.
pub proof fn loudest_allowed_circuit_counts(studio: Studio<u8>, ear: Ear, voice: Voice) {
  claim if studio.patched_voice(voice).frame.route is :circuits(circuits) {
    volume = studio.patched_ear(ear).loudest_volume(circuits)
    (every c in 0..32 {
      if studio.lets_through(voice, ear.owner, c) { ear.volumes[c] <= volume }
    })
      and (volume == 0 or any c in 0..32 {
        studio.lets_through(voice, ear.owner, c) and ear.volumes[c] == volume
      })
  }
}

// No patch can take a circuit off the broadcast.
pub proof fn broadcast_keeps_its_circuits(studio: Studio<u8>, id: PersonId) {
  require are_distinct(studio.roster.people)
  claim if studio.members.get(id) is some(member) and member.ear.role == :broadcast {
    studio.roster.is_just_on_air(studio.patched_ear(member.ear).volumes)
  }
}
