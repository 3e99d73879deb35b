// Decides how loudly a listener hears each voice, and adds the voices up.
import json { Json }
import ./audio { Circuits, PersonId, Samples, Voice, circuit_count, frame_size }

// A percentage of a voice's own level. At 0, the listener isn't subscribed to the circuit.
pub type Volume = u8 where it <= 200
pub type Volumes = [Volume; circuit_count]

// While a host is talked to privately, their circuits are ducked (lowered) to this percentage. That
// lasts a little longer than the talk does, so that a lost frame doesn't make the level jump.
const ducked_percent = 25
const duck_ticks = 25

// What a voice's samples are multiplied by. It's a percentage of a percentage, kept as a whole
// number so that sums are exact.
type Gain = Int where 0 <= it <= 2 * unity_gain
const unity_gain = 100 * 100

// :broadcast is the feed that goes to air. It listens as a person does, but never talks.
pub type Role = host | guest | producer | broadcast
pub Role is Json

pub type Ear {
  pub readonly owner: PersonId,
  pub readonly role: Role,
  volumes: Volumes = [0; circuit_count],
  duck_ticks_left: Size = 0,
}

pub fn Ear.new(owner: PersonId, role: Role) -> Ear { Ear { owner, role } }

pub fn Ear.subscribe(edit self, volumes: Volumes) { @volumes = volumes }

// A voice that's on several circuits is heard once, at the loudest of their volumes.
fn Ear.loudest_volume(self, circuits: Circuits) -> Volume {
  var loudest: Volume = 0
  for circuit in 0..circuit_count {
    if circuits[circuit] { loudest = max(loudest, @volumes[circuit]) }
  }

  loudest
}

fn Ear.hears_privately(self, voice: Voice) -> Bool {
  @role == :host and voice.frame.route == :private(@owner) and voice.speaker != @owner
}

// Call this once for each tick, before `mix`.
pub fn Ear.update_ducking(edit self, voices: [Voice]) {
  if voices.any(voice => @hears_privately(voice)) {
    @duck_ticks_left = duck_ticks
  } else if @duck_ticks_left > 0 {
    @duck_ticks_left -= 1
  }
}

fn Ear.circuits_percent(self) -> Int {
  if @duck_ticks_left > 0 { ducked_percent } else { 100 }
}

fn Ear.gain(self, voice: Voice) -> Gain {
  if voice.speaker == @owner { return 0 }
  match voice.frame.route {
    :circuits(circuits) => @loudest_volume(circuits) * @circuits_percent()
    :private(_) => if @hears_privately(voice) { unity_gain } else { 0 }
  }
}

pub fn Ear.mix(self, voices: [Voice]) -> Samples {
  require voices.size <= audio.max_people

  var totals = [0; frame_size]
  for voice in voices {
    gain = @gain(voice)
    if gain == 0 { continue }
    for i in 0..frame_size { totals[i] += gain * voice.frame.samples[i] }
  }

  var samples: Samples = [0; frame_size]
  for i in 0..frame_size { samples[i] = to_sample(totals[i]) }
  samples
}

// This is the only place where sound is rounded or clamped.
fn to_sample(total: Int) -> i16 {
  nearest = (total + unity_gain / 2).floor_div(unity_gain)
  i16(nearest.clamp(i16.min_value(), i16.max_value()))
}
