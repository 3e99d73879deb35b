// A jitter buffer, which turns one speaker's numbered frames of one kind into one frame for each
// tick, however the network loses, repeats, reorders or delays them.
import ./audio { Frame }

// How many ticks the first frame is held, so that those after it can be that much later.
const delay = 2

// The most frames that can wait for ticks to come, which limits how far behind a voice can fall.
const window = 8

// A frame that's this far below the newest is a second late, or else its speaker's count is wrong.
const far_behind = 100

pub type Buffer {
  pub readonly waiting: Map<Int, Frame> = Map(),
  playhead: Int? = none,  // the number that's due next, or none during a pause
  held_ticks: Size = 0,   // how many overdue ticks are to pass before the playhead moves
  pub readonly newest_received: Int = -1,
  last_played: Int = -1,
}
  claim every number, _ in @waiting {
    @last_played < number and @playhead is some(due) and due <= number
  }
  claim every number, _ in @waiting { number <= @newest_received }
  claim @newest_received <= Size.largest()
  claim -1 <= @last_played <= @newest_received

pub fn Buffer.new() -> Buffer { Buffer {} }

fn Buffer.is_on_schedule(self, number: Size, overdue_ticks: Size) -> Bool {
  @playhead is some(due) and due <= number < due + overdue_ticks + window
}

pub fn Buffer.is_far_behind(self, number: Size) -> Bool { @newest_received - number >= far_behind }

spec fn Buffer.is_new(self, number: Int) -> Bool {
  number > @last_played and not @waiting.has(number)
}

// Its tick hasn't been played, and is less than 8 ticks away by the clock.
spec fn Buffer.is_in_time(self, number: Int, overdue_ticks: Int) -> Bool {
  @playhead is some(due) and 0 <= number - due < 8 + overdue_ticks
}

pub spec fn Buffer.is_late(self, number: Int, overdue_ticks: Int) -> Bool {
  number <= @last_played or (number <= @newest_received and not @is_in_time(number, overdue_ticks))
}

// The frame that's waiting to play after this many ticks.
pub spec fn Buffer.frame_after(self, ticks: Int) -> Frame? {
  if ticks < @held_ticks { none } else { @waiting.get((try @playhead) + ticks - @held_ticks) }
}

// `overdue_ticks` have had their time, but haven't been played yet. Their frames are still here
// because the server is late, and that mustn't look like a speaker who has run ahead.
pub fn Buffer.add(edit self, number: Size, frame: Frame, overdue_ticks: Size = 0) {
  claim @last_played == old @last_played and @newest_received == max(old @newest_received, number)
  claim every other, kept in @waiting {
    (old @waiting).get(other) == kept or (other == number and kept == frame)
  }

  // A new frame is kept if it's in time for its tick, or is the speaker's newest.
  spec is_in_time = (old self).is_in_time(number, overdue_ticks)
  claim if (old self).is_new(number) and (is_in_time or number > old @newest_received) {
    @waiting.get(number) == frame
  }

  // Only a newest frame that isn't in time can restart the timing or push out another frame. It
  // then plays on the third tick by the clock. Any other frame can only shorten a hold, and never
  // so much that the speaker's newest frame has less of a wait.
  claim if is_in_time or number <= old @newest_received {
    @playhead == old @playhead
      and 0 <= old @held_ticks - @held_ticks <= @newest_received - old @newest_received
      and every other, kept in old @waiting { @waiting.get(other) == kept }
  } else {
    @frame_after(overdue_ticks + 2) == frame
  }

  if number <= @last_played or @waiting.has(number) { return }
  if not @is_on_schedule(number, overdue_ticks) {
    if number <= @newest_received { return }

    // Even the newest frame is off schedule, so the speaker has paused, the network has stalled or
    // the clocks have drifted. Dropping it could leave the speaker unheard for good.
    restart_at = number - delay
    @playhead = restart_at
    @waiting.retain((other, _) => other >= restart_at)

    // This frame may have come after the overdue ticks' time, so they mustn't use up its delay.
    @held_ticks = overdue_ticks
  } else if number > @newest_received {
    // Each further frame shows that the first one came a tick sooner than that.
    @held_ticks = max(@held_ticks - (number - @newest_received), 0)
  }

  @waiting[number] = frame
  @newest_received = max(@newest_received, number)
}

pub spec fn Buffer.holds(self, frame: Frame) -> Bool {
  any _, kept in @waiting { kept == frame }
}

pub spec fn Buffer.due_frame(self) -> Frame? { @frame_after(0) }

// Moves on by one tick, and returns its frame, or none for silence.
pub fn Buffer.play(edit self) -> Frame? {
  claim result == (old self).due_frame()

  // Every other frame is kept, and comes one tick closer.
  claim every ticks: Size {
    if ticks > 0 { @frame_after(ticks - 1) == (old self).frame_after(ticks) }
  }

  // The timing outlasts the newest frame by 8 ticks, so that a few lost frames don't restart it.
  claim @newest_received == old @newest_received
  claim if old @playhead is some(due) and due < @newest_received + 8 {
    @playhead == if old @held_ticks > 0 { due } else { due + 1 }
  }

  // No frame is played twice or out of order.
  claim if result is some(frame) {
    @last_played > old @last_played and (old @waiting).get(@last_played) == frame
  } else {
    @last_played == old @last_played
  }

  if @held_ticks > 0 {
    @held_ticks -= 1
    return none
  }

  due = try @playhead
  has_paused = due >= @newest_received + window
  @playhead = if has_paused { none } else { due + 1 }

  frame = try @waiting.swap_remove(due)
  @last_played = due
  frame
}

// These let a caller's claims say that it did nothing to a buffer but this one call.
pub fn Buffer.after_add(self, number: Size, frame: Frame, overdue_ticks: Size) -> Buffer {
  var buffer = self
  buffer.add(number, frame, overdue_ticks)
  buffer
}

pub fn Buffer.after_play(self) -> Buffer {
  var buffer = self
  _ = buffer.play()
  buffer
}
