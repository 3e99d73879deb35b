// Short ways for tests to write circuits, routes, volumes and frames.
import ../audio { Circuits, Frame, Route, circuit_count, frame_size }
import ../mixer { Volume, Volumes }

pub fn only(numbers: [Int]) -> Circuits {
  var circuits = [false; circuit_count]
  for number in numbers { circuits[number] = true }
  circuits
}

pub fn on(numbers: [Int]) -> Route { :circuits(only(numbers)) }

// Takes the volumes of the first few circuits. The others are off.
pub fn volumes(first: [Volume]) -> Volumes {
  var all: Volumes = [0; circuit_count]
  for circuit, volume in first { all[circuit] = volume }
  all
}

// A frame in which every sample is `level`.
pub fn steady(route: Route, level: i16) -> Frame { Frame { route, samples: [level; frame_size] } }
