// Steps that the proofs of talkback and of listening in share. None is a promise to a user.
part of studio

spec fn Studio.has_no_talkback_for(self, listener: PersonId) -> Bool {
  every _, member in @members {
    every frame: Frame {
      if member.private_frames.holds(frame) { frame.route != :private(listener) }
    }
  }
}

// Runs a tick, and returns this listener's mix.
fn next_mix(edit studio: Studio<u8>, listener: PersonId) -> Samples? {
  claim if (old studio).has_no_talkback_for(listener) { studio.has_no_talkback_for(listener) }
  claim studio.members.keys() == (old studio).members.keys()
  claim every id, before in (old studio).members {
    studio.members.get(id) is some(member)
      and identical(member.circuit_frames, before.circuit_frames.after_play())
      and member.ear.role == before.ear.role
      and member.ear.follows == before.ear.follows
  }

  claim every id: PersonId {
    studio.members.get(id)?.ear.volumes == (old studio).members.get(id)?.ear.volumes
  }

  spec voices = (old studio).due_voices()
  claim if (old studio).members.get(listener) is some(before) {
    ear = studio.members[listener].ear
    ear.duck_ticks_left == before.ear.next_duck_ticks(voices)
      and result == studio.effective_ear(ear).mix(studio.patched_voices(voices))
  } else {
    result is none
  }

  studio.tick().first_where(mix => mix.session.person == listener)?.samples
}

type MemberEntry = MapEntry<PersonId, Member<u8>>
type FrameKind = circuit | private

spec fn Member.frames(self, kind: FrameKind) -> jitter.Buffer {
  if kind == :private { @private_frames } else { @circuit_frames }
}

proof fn same_buffers_play_alike(a: [MemberEntry], b: [MemberEntry], kind: FrameKind) {
  require a.size == b.size
  require every i in 0..a.size {
    a[i].key == b[i].key and identical(a[i].value.frames(kind), b[i].value.frames(kind))
  }

  claim a.filter_map(entry => due_voice(entry.key, entry.value.frames(kind)))
    == b.filter_map(entry => due_voice(entry.key, entry.value.frames(kind)))

  if a.size > 0 {
    same_buffers_play_alike(a[..a.size - 1], b[..b.size - 1], kind)
  }
}

proof fn same_volumes_tune_alike(a: Studio<u8>, b: Studio<u8>, ear: Ear) {
  require identical(a.patches, b.patches)
  require every id: PersonId {
    a.members.get(id)?.ear.volumes == b.members.get(id)?.ear.volumes
  }

  claim identical(a.tuned_ear(ear), b.tuned_ear(ear))
}
