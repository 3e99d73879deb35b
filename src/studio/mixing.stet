// A tick, which plays the frames that are due and makes each member's mix of them.
part of studio

// One tick of sound for one member.
pub data Mix<Address> { address: Address, session: Session, samples: Samples }

spec fn Studio.due_voices(self) -> [Voice] { @due_circuit_voices() + @due_private_voices() }

spec fn Studio.due_circuit_voices(self) -> [Voice] {
  @members.entry_list().filter_map(entry => due_voice(entry.key, entry.value.circuit_frames))
}

spec fn Studio.due_private_voices(self) -> [Voice] {
  @members.entry_list().filter_map(entry => due_voice(entry.key, entry.value.private_frames))
}

spec fn due_voice(speaker: PersonId, buffer: jitter.Buffer) -> Voice? {
  buffer.due_frame().map(frame => Voice { speaker, frame })
}

// The ear that a member's mix is made with, after any listening in and then their own patch. The
// code works this out for itself, so that one slip can't change both.
spec fn Studio.effective_ear(self, ear: Ear) -> Ear { @patched_ear(@tuned_ear(ear)) }

spec fn Studio.patched_voices(self, voices: [Voice]) -> [Voice] {
  voices.map(voice => @patched_voice(voice))
}

// Plays everyone's next frame of each kind, and returns a mix for every member.
pub fn Studio.tick<Address: Plain>(edit self) -> List<Mix<Address>> {
  // Each member gets one mix.
  claim result.map(mix => mix.session.person) == (old @members).keys()

  // Each member's address is sent what their own ear and patch make of the frames that were due.
  claim every mix in result {
    @members.get(mix.session.person) is some(member)
      and identical(mix.address, member.login.address)
      and mix.session.key == member.key
      and mix.samples == @effective_ear(member.ear).mix(@patched_voices((old self).due_voices()))
  }

  // Those same frames decide who's ducked.
  claim every id, member in @members {
    (old @members).get(id) is some(before)
      and member.ear.duck_ticks_left == before.ear.next_duck_ticks((old self).due_voices())
  }

  // No session ends, every buffer moves on by one tick, and no subscription changes.
  claim every id, before in old @members {
    @members.get(id) is some(member)
      and identical(member, Member {
        ..before,
        ear: member.ear,
        circuit_frames: before.circuit_frames.after_play(),
        private_frames: before.private_frames.after_play(),
      })
      and member.ear.volumes == before.ear.volumes
      and member.ear.follows == before.ear.follows
  }

  voices = @play_frames()
  for _, edit member in @members { member.ear.update_ducking(voices) }
  @mixes(voices)
}

fn Studio.play_frames(edit self) -> List<Voice> {
  claim result == (old self).due_voices()
  claim result.size <= audio.max_voices
  claim every id, before in old @members {
    @members.get(id) is some(member) and identical(member, Member {
      ..before,
      circuit_frames: before.circuit_frames.after_play(),
      private_frames: before.private_frames.after_play(),
    })
  }

  proof pigeonhole_in_range(@members.keys(), id => Int(id), 0, audio.max_people)
  var on_circuits = List<Voice>(), private = List<Voice>()
  for speaker, edit member in @members {
    if member.circuit_frames.play() is some(frame) { on_circuits.push(Voice { speaker, frame }) }
    if member.private_frames.play() is some(frame) { private.push(Voice { speaker, frame }) }
  }

  on_circuits + private
}

fn Studio.mixes<Address: Plain>(self, voices: [Voice]) -> List<Mix<Address>> {
  proved require voices.size <= audio.max_voices

  patched = voices.map(voice => @patched_voice(voice))
  @members.map((person, member) => Mix {
    address: member.login.address,
    session: Session { person, key: member.key },
    samples: @patched_ear(@tuned_ear(member.ear)).mix(patched),
  })
}

// A producer who listens in takes just the other person's volumes, after their patch. The ear stays
// hers, so it doesn't hear her own voice or their talkback, and isn't ducked.
fn Studio.tuned_ear(self, ear: Ear) -> Ear {
  claim result.owner == ear.owner and result.role == ear.role and result.follows == ear.follows
  claim result.duck_ticks_left == ear.duck_ticks_left
  claim if ear.follows is none { identical(result, ear) }

  person = ear.follows else return ear
  followed = @members.get(person) else return ear.with_volumes([0; audio.circuit_count])
  ear.with_volumes(@patched_ear(followed.ear).volumes)
}

// The member's own ear keeps its volumes, so each returns once its circuit is allowed again.
fn Studio.patched_ear(self, ear: Ear) -> Ear { ear.limited_to(@listen_circuits(ear.owner)) }

// A frame was limited when it arrived, but its speaker may have been cut while it waited.
fn Studio.patched_voice(self, voice: Voice) -> Voice {
  // Under another name, a frame would be heard by its own speaker.
  claim result.speaker == voice.speaker
  claim result.frame.samples == voice.frame.samples

  Voice { ..voice, frame: voice.frame.limited_to(@talk_circuits(voice.speaker)) }
}
