// Steps that the proofs of talkback and of listening in share. None is a promise to a user.
part of studio

fn tick_for(edit studio: Studio<u8>, listener: PersonId) -> Samples? {
  spec voices = (old studio).due_voices()
  claim every id: PersonId {
    studio.members.get(id)?.ear.volumes == (old studio).members.get(id)?.ear.volumes
  }

  claim if (old studio).members.get(listener) is some(before) {
    ear = studio.members[listener].ear
    ear.role == before.ear.role
      and ear.follows == before.ear.follows
      and ear.duck_ticks_left == before.ear.next_duck_ticks(voices)
      and result == studio.effective_ear(ear).mix(studio.patched_voices(voices))
  } else {
    result is none
  }

  studio.tick().first_where(mix => mix.session.person == listener)?.samples
}

type MemberEntry = MapEntry<PersonId, Member<u8>>

proof fn same_buffers_play_alike(a: [MemberEntry], b: [MemberEntry]) {
  require a.size == b.size
  require every i in 0..a.size {
    a[i].key == b[i].key and identical(a[i].value.circuit_frames, b[i].value.circuit_frames)
  }

  claim a.filter_map(entry => due_voice(entry.key, entry.value.circuit_frames))
    == b.filter_map(entry => due_voice(entry.key, entry.value.circuit_frames))

  if a.size > 0 { same_buffers_play_alike(a[..a.size - 1], b[..b.size - 1]) }
}

proof fn same_talkback_plays_alike(a: [MemberEntry], b: [MemberEntry]) {
  require a.size == b.size
  require every i in 0..a.size {
    a[i].key == b[i].key and identical(a[i].value.private_frames, b[i].value.private_frames)
  }

  claim a.filter_map(entry => due_voice(entry.key, entry.value.private_frames))
    == b.filter_map(entry => due_voice(entry.key, entry.value.private_frames))

  if a.size > 0 { same_talkback_plays_alike(a[..a.size - 1], b[..b.size - 1]) }
}

proof fn same_volumes_tune_alike(a: Studio<u8>, b: Studio<u8>, ear: Ear) {
  require identical(a.patches, b.patches)
  require every id: PersonId {
    a.members.get(id)?.ear.volumes == b.members.get(id)?.ear.volumes
  }

  claim identical(a.tuned_ear(ear), b.tuned_ear(ear))
}
