import ./audio { Route }
import ./testing/shorthand { on, steady, volumes }

const ann: PersonId = 1
const bob: PersonId = 2
const gus: PersonId = 3
const pat: PersonId = 4

fn voice(speaker: PersonId, route: Route, level: i16) -> Voice {
  Voice { speaker, frame: steady(route, level) }
}

fn anns_ear(first_volumes: [Volume], role: Role = :host) -> Ear {
  var ear = Ear(ann, role)
  ear.subscribe(volumes(first_volumes))
  ear
}

// Returns the level of a mix of steady voices.
fn Ear.level(self, voices: [Voice]) -> i16 {
  samples = @mix(voices)
  expect samples == [samples[0]; frame_size]
  samples[0]
}

fn Ear.next_level(edit self, voices: [Voice]) -> i16 {
  @update_ducking(voices)
  @level(voices)
}

// What Ann hears when a different person talks at each of these levels.
fn sum_at(volume: Volume, levels: [i16]) -> i16 {
  anns_ear([volume]).level(List.filled_by(levels.size, i => voice(u8(bob + i), on([0]), levels[i])))
}

test "each circuit is heard at its own volume" {
  voices = [voice(bob, on([0]), 1000), voice(gus, on([1]), 200), voice(pat, on([2]), 7)]
  expect anns_ear([100, 50]).level(voices) == 1100
  expect anns_ear([0, 0, 200]).level(voices) == 14
  expect anns_ear([]).level(voices) == 0
  expect anns_ear([100]).level([]) == 0
}

test "overlapping circuits carry another's voice once, and never the listener's own" {
  voices = [voice(ann, on([0, 1]), 7777), voice(bob, on([0, 1]), 1000)]
  expect anns_ear([30, 80, 200]).level(voices) == 800
  expect anns_ear([80, 80]).level(voices) == 800
}

test "loud voices are clamped, and only after all of them are added" {
  expect sum_at(100, [30_000, 30_000]) == 32_767
  expect sum_at(100, [-30_000, -30_000]) == -32_768
  expect sum_at(100, [30_000, 30_000, -30_000]) == 30_000
  expect sum_at(200, [30_000, -29_000]) == 2000
  expect sum_at(200, [32_767; 126]) == 32_767
  expect sum_at(200, [-32_768; 126]) == -32_768
}

test "a sum is rounded once, to the nearest sample, with halves going up" {
  expect sum_at(10, [1; 10]) == 1
  expect sum_at(49, [1]) == 0 and sum_at(50, [1]) == 1
  expect sum_at(50, [-1]) == 0 and sum_at(51, [-1]) == -1
}

test "private talkback lowers everything else, until 250 ms after its last frame began" {
  var ear = anns_ear([80])
  guest = voice(gus, on([0]), 1000)
  expect ear.next_level([guest]) == 800
  expect ear.next_level([guest, voice(pat, :private(ann), 5000)]) == 5200
  for _ in 0..24 { expect ear.next_level([guest]) == 200 }
  expect ear.next_level([guest]) == 800
}

test "two producers who talk to one host are both heard in full, with no subscription" {
  var ear = anns_ear([])
  expect ear.next_level([voice(pat, :private(ann), 500), voice(bob, :private(ann), 30)]) == 530
}

test "private talkback to someone else changes nothing" {
  var ear = anns_ear([100], each(Role.all))
  expect ear.next_level([voice(gus, on([0]), 1000), voice(pat, :private(bob), 5000)]) == 1000
}

test "only a host hears private talkback, even if it's addressed to the broadcast" {
  var ear = anns_ear([100], each(Role.broadcast, Role.guest, Role.producer))
  expect ear.next_level([voice(gus, on([0]), 1000), voice(pat, :private(ann), 5000)]) == 1000
}
