// Decides how loudly a listener hears each voice, and adds the voices up.
import json { Json }
import ./audio { Circuits, PersonId, Samples, Voice, circuit_count, frame_size }

// A percentage of a voice's own level. At 0, the listener isn't subscribed to the circuit.
pub type Volume = u8 where it <= 200
pub type Volumes = [Volume; circuit_count]

// While a host is talked to privately, their circuits are ducked (lowered) to this percentage. That
// lasts a little longer than the talk does, so that a lost frame doesn't make the level jump.
const ducked_percent = 25
const duck_ticks = 25

// What a voice's samples are multiplied by. It's a percentage of a percentage, kept as a whole
// number so that sums are exact.
type Gain = Int where 0 <= it <= 2 * unity_gain
const unity_gain = 100 * 100

// A sum of samples times their gains. There's room for every voice to be as loud as possible.
type Total = Int where -max_total <= it <= max_total
const max_term = 32_768 * 2 * unity_gain
const max_total = audio.max_voices * max_term

// :broadcast is the feed that goes to air. It listens as a person does, but never talks.
pub type Role = host | guest | producer | broadcast
pub Role is Json

pub type Ear {
  pub readonly owner: PersonId,
  pub readonly role: Role,
  pub readonly volumes: Volumes = [0; circuit_count],
  pub readonly duck_ticks_left: Size = 0,

  // The person whom the owner is listening in on.
  pub readonly follows: PersonId? = none,
}
  // Only hosts are ducked, so the broadcast never dips when a producer talks.
  claim @role == :host or @duck_ticks_left == 0

  // Only a producer can listen in.
  claim @role == :producer or @follows is none

pub fn Ear.new(owner: PersonId, role: Role) -> Ear { Ear { owner, role } }

pub fn Ear.subscribe(edit self, volumes: Volumes) {
  @volumes = volumes
  @follows = none
}

pub fn Ear.listen_in(edit self, person: PersonId) {
  proved require @role == :producer

  @follows = person
}

pub fn Ear.with_volumes(self, volumes: Volumes) -> Ear { Ear { ..self, volumes } }

// This ear, with a volume of 0 for each circuit that isn't allowed.
pub fn Ear.limited_to(self, allowed: Circuits) -> Ear {
  claim result.owner == @owner and result.role == @role and result.follows == @follows
  claim result.duck_ticks_left == @duck_ticks_left
  claim every c in 0..circuit_count {
    result.volumes[c] == if allowed[c] { @volumes[c] } else { 0 }
  }

  claim never panics

  var volumes: Volumes = [0; circuit_count]
  for c in 0..circuit_count {
    volumes[c] = if allowed[c] { @volumes[c] } else { 0 }
  }

  Ear { ..self, volumes }
}

// A voice that's on several circuits is heard once, at the loudest of their volumes.
pub fn Ear.loudest_volume(self, circuits: Circuits) -> Volume {
  claim every c in 0..circuit_count {
    if circuits[c] { @volumes[c] <= result }
  }

  claim result == 0 or any c in 0..circuit_count { circuits[c] and @volumes[c] == result }

  var loudest: Volume = 0
  for circuit in 0..circuit_count {
    if circuits[circuit] { loudest = max(loudest, @volumes[circuit]) }
  }

  loudest
}

fn Ear.hears_privately(self, voice: Voice) -> Bool {
  @role == :host and voice.frame.route == :private(@owner) and voice.speaker != @owner
}

spec fn Ear.is_talked_to(self, voices: [Voice]) -> Bool {
  @role == :host and any voice in voices {
    voice.speaker != @owner and voice.frame.route == :private(@owner)
  }
}

pub spec fn Ear.next_duck_ticks(self, voices: [Voice]) -> Int {
  if @is_talked_to(voices) { 25 } else { max(@duck_ticks_left - 1, 0) }
}

// Call this once for each tick, before `mix`.
pub fn Ear.update_ducking(edit self, voices: [Voice]) {
  claim @duck_ticks_left == (old self).next_duck_ticks(voices)

  if voices.any(voice => @hears_privately(voice)) {
    @duck_ticks_left = duck_ticks
  } else if @duck_ticks_left > 0 {
    @duck_ticks_left -= 1
  }
}

fn Ear.circuits_percent(self) -> Int {
  if @duck_ticks_left > 0 { ducked_percent } else { 100 }
}

fn Ear.gain(self, voice: Voice) -> Gain {
  spec is_someone_else = voice.speaker != @owner and voice.speaker != @follows
  claim if is_someone_else and voice.frame.route is :circuits(circuits) {
    result == @loudest_volume(circuits) * if @duck_ticks_left > 0 { 25 } else { 100 }
  }

  claim if voice.speaker != @owner and voice.frame.route is :private(host) {
    result == if @role == :host and host == @owner { 10_000 } else { 0 }
  }

  if voice.speaker == @owner or voice.speaker == @follows { return 0 }
  match voice.frame.route {
    :circuits(circuits) => @loudest_volume(circuits) * @circuits_percent()
    :private(_) => if @hears_privately(voice) { unity_gain } else { 0 }
  }
}

pub spec fn Ear.exact_total(self, voices: [Voice], i: Int) -> Int {
  voices.sum(voice => @gain(voice) * (voice.frame.samples.get(i) else 0))
}

pub fn Ear.mix(self, voices: [Voice]) -> Samples {
  require voices.size <= audio.max_voices
  claim every i in 0..frame_size { result[i] == rounded_and_clamped(@exact_total(voices, i)) }
  claim never panics

  var totals = [0; frame_size]
  for done, voice in voices {
    invariant every i in 0..frame_size { totals[i] == @exact_total(voices[..done], i) }

    gain = @gain(voice)
    if gain == 0 { continue }
    for i in 0..frame_size { totals[i] += gain * voice.frame.samples[i] }
  }

  var samples: Samples = [0; frame_size]
  for i in 0..frame_size { samples[i] = to_sample(totals[i]) }
  samples
}

spec fn rounded_and_clamped(total: Int) -> Int {
  min(max((total + 5000).floor_div(10_000), -32_768), 32_767)
}

// This is the only place where sound is rounded or clamped.
fn to_sample(total: Total) -> i16 {
  claim result == rounded_and_clamped(total)

  nearest = (total + unity_gain / 2).floor_div(unity_gain)
  i16(nearest.clamp(i16.min_value(), i16.max_value()))
}

// Nothing wraps around: a larger total never comes out as a smaller sample.
pub proof fn louder_is_never_quieter(total: Total, larger_total: Total) {
  require total <= larger_total
  claim to_sample(total) <= to_sample(larger_total)
}
