// Proves what a producer hears when she listens in, and that nobody else's mix changes.
part of studio

// She has the other person's volume for each circuit that both may listen to, and no other volume.
pub proof fn listener_has_their_volumes(studio: Studio<u8>, ear: Ear, person: PersonId) {
  require ear.follows == person

  claim if studio.patches.get(ear.owner) is some(hers)
      and studio.patches.get(person) is some(theirs)
      and studio.members.get(person) is some(followed) {
    every c in 0..32 {
      studio.effective_ear(ear).volumes[c]
        == if hers.listen[c] and theirs.listen[c] { followed.ear.volumes[c] } else { 0 }
    }
  }
}

// Unless they're ducked or her patch is narrower, her mix is just what theirs would be without her
// own frames and the private ones.
pub proof fn listener_hears_their_mix(studio: Studio<u8>, ear: Ear, theirs: Ear, voices: [Voice]) {
  require voices.size <= audio.max_voices
  require ear.follows == theirs.owner and theirs.role is :host | :guest
  require studio.members.get(theirs.owner) is some(followed) and identical(followed.ear, theirs)
  require theirs.duck_ticks_left == 0
  require every c in 0..32 {
    if studio.listen_circuits(theirs.owner)[c] { studio.listen_circuits(ear.owner)[c] }
  }

  spec public =
    voices.filter(voice => voice.speaker != ear.owner and voice.frame.route is :circuits(_))
  claim studio.effective_ear(ear).mix(voices) == studio.effective_ear(theirs).mix(public)

  same_volumes_mix_alike(studio.effective_ear(ear), studio.effective_ear(theirs), voices)
}

proof fn same_volumes_mix_alike(hers: Ear, theirs: Ear, voices: [Voice]) {
  require voices.size <= audio.max_voices
  require hers.follows == theirs.owner and theirs.follows is none and theirs.duck_ticks_left == 0
  require every c in 0..32 { hers.volumes[c] == theirs.volumes[c] }

  spec public =
    voices.filter(voice => voice.speaker != hers.owner and voice.frame.route is :circuits(_))
  claim hers.mix(voices) == theirs.mix(public)
}

pub proof fn absent_person_is_silence(studio: Studio<u8>, ear: Ear, voices: [Voice]) {
  require voices.size <= audio.max_voices
  require ear.follows is some(person) and not studio.members.has(person)

  claim every sample in studio.effective_ear(ear).mix(voices) { sample == 0 }
}

// In any studio, everyone else is sent the same mix whether or not the caller listens in first.
pub fn listening_in_changes_no_other_mix(
  take real: Studio<u8>,
  caller: Caller,
  revision: Size,
  person: PersonId,
  other: PersonId,
) -> Bool fails nothing {
  proved require other != caller.id
  claim result

  var untouched = copy real
  _ = real.listen_in(caller, revision, person) catch _ {}
  proof same_buffers_play_alike(real.members.entry_list(), untouched.members.entry_list(), :private)
  prove identical(real.due_voices(), untouched.due_voices())
  are_same = next_mix(edit real, other) == next_mix(edit untouched, other)
  if real.members.get(other) is some(member) {
    proof same_volumes_tune_alike(real, untouched, member.ear)
  }

  are_same
}
