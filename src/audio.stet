// Frames of sound, and who they're from and for.

// A frame is one tick of 16-bit mono audio at 48 kHz.
pub const tick = 10ms
pub const frame_size = 480
pub type Samples = [i16; frame_size]

pub const max_people = 128
pub type PersonId = u8 where it < max_people

pub const circuit_count = 32

// Whether each circuit is in the set.
pub type Circuits = [Bool; circuit_count]
pub const all_circuits: Circuits = [true; circuit_count]
pub const no_circuits: Circuits = [false; circuit_count]

// The circuits that a person may talk on, and those that they may listen to.
pub data Patch { revision: Size, talk: Circuits, listen: Circuits }

// Every frame carries its own route. If a separate message switched a producer to private, losing
// it or receiving it late would put private words on air.
pub type Route = circuits(Circuits) | private(host: PersonId)

pub data Frame { route: Route, samples: Samples }

// Takes a frame off the circuits that aren't allowed. A private frame isn't on any.
pub fn Frame.limited_to(self, allowed: Circuits) -> Frame {
  claim result.samples == @samples
  claim if @route is :circuits(named) {
    result.route is :circuits(left)
      and every c in 0..circuit_count { left[c] == (named[c] and allowed[c]) }
  } else {
    result == self
  }

  claim never panics

  :circuits(circuits) = @route else return self
  var remaining = no_circuits
  for c in 0..circuit_count { remaining[c] = circuits[c] and allowed[c] }
  Frame { route: :circuits(remaining), samples: @samples }
}

// One person's frame for the tick that's being mixed.
pub data Voice { speaker: PersonId, frame: Frame }

// One tick can play a circuit frame and a private one from each person.
pub const max_voices = 2 * max_people
