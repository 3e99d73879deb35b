import ./testing/shorthand { on, steady }

// In `events`, a number is a frame's arrival and a dot is a tick. Returns the number of the frame
// that each tick played, or a dash for silence.
fn played(events: Str) -> Text {
  var buffer = Buffer(), ticks = List<Text>()
  for event in events.words() {
    if event.to_int() is some(number) {
      buffer.add(number, steady(on([0]), i16(number)))
    } else {
      ticks.push(if buffer.play() is some(frame) { "{frame.samples[0]}" } else { "-" })
    }
  }

  ticks.join(" ")
}

test "frames play in order after two ticks, whatever order they came in" {
  expect played("0 . 1 . 2 . . . .") == "- - 0 1 2 -"
  expect played("70 . 72 . 71 . . .") == "- - 70 71 72"
  expect played("1 0 . . .") == "- 0 1"
}

test "a missing frame is silence, and is dropped if it turns up after its tick" {
  expect played("0 . . 2 . . .") == "- - 0 - 2"
  expect played("0 . . 2 . . 1 . . . .") == "- - 0 - 2 - - -"
}

test "a repeated frame plays once, however late the copy is" {
  expect played("0 0 . 0 . . 0 . . .") == "- - 0 - - -"
  expect played("0 {". ".repeat(20)} 0 . . .").count("0") == 1
}

test "a speaker is heard again after a pause, whether or not their numbers went on meanwhile" {
  next = each(1..40)
  expect played("0 {". ".repeat(20)} {next} . . .").ends_with("- - {next}")
}

test "a speaker whose clock is slow loses no frame" {
  expect played("0 . . 1 . . 2 . . 3 . . 4 . .") == "- - 0 1 2 - - - 3 4"
}

test "a long burst is skipped through, so that the voice doesn't fall behind" {
  expect played("0 1 2 3 4 5 . . . . . . . .") == "- - 0 1 2 3 4 5"
  expect played("0 1 2 3 4 5 6 . . . .") == "4 5 6 -"
}

type Lateness = Int where 0 <= it <= 2

// Returns the numbers that play when a device sends batches, each of which is some ticks late.
fn heard_from_batches(batch_size: Size, latenesses: [Lateness]) -> List<Int> {
  var arrivals: List<Text> = List.filled(batch_size * latenesses.size + window, "")
  for batch, lateness in latenesses {
    first = batch * batch_size
    for number in first..first + batch_size { arrivals[first + lateness].add("{number} ") }
  }

  played(arrivals.join(". ")).words().filter_map(word => word.to_int())
}

test "batches of up to four lose nothing when their delay varies by 20 ms" (
  latenesses: [Lateness; 12],
) {
  for size in 1..=4 {
    expect heard_from_batches(size, latenesses) == List.filled_by(12 * size, number => number)
  }
}

test "batches of five or six lose frames when their delay varies, and larger ones always do" {
  for size in 5..=6 {
    expect heard_from_batches(size, [0, 0, 0]).size == 3 * size
    expect heard_from_batches(size, [2, 0, 0]).size < 3 * size
  }

  expect heard_from_batches(7, [0; 15]).size < 105
  expect heard_from_batches(8, [0; 15]).size == 60
}

test "frames that wait for overdue ticks don't count toward a long burst" {
  (count, first_played) = each((12, 0), (13, 10))
  var buffer = Buffer()
  for number in 0..count {
    buffer.add(number, steady(on([0]), i16(number)), overdue_ticks: 6)
  }

  var heard = List<i16>()
  for _ in 0..20 { heard.push(buffer.play()?.samples[0] else continue) }
  expect heard == List.filled_by(count - first_played, i => i16(first_played + i))
}

test "the largest number plays" {
  var buffer = Buffer()
  buffer.add(Size.largest(), steady(on([0]), 1))
  for tick in 0..20 { expect (buffer.play() is not none) == (tick == 2) }
}

type SmallNumber = Int where 0 <= it < 24
type Event = arrive(SmallNumber) | tick

test "in any traffic, what plays is in order, and ends with the newest frame" (
  events: List<Event>,
) {
  script = events.map(event => if event is :arrive(number) { "{number}" } else { "." }).join(" ")
  sent = script.words().filter_map(word => word.to_int())
  heard = played("{script} . . . . . . . .").words().filter_map(word => word.to_int())
  for i in 1..heard.size { expect heard[i - 1] < heard[i] }
  expect heard.last() == sent.max()
}
