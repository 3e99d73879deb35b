// A slow model of a studio with six people and three circuits. It's written from the spec,
// README.md and NOTES.md. It mustn't call the code that it checks, so it imports only types.
import ../audio { Samples }
import ../mixer { Role, Volume }
import ../studio { Refusal }

// A person's id is their place in this list.
pub const roles: [Role; 6] = [:broadcast, :host, :host, :guest, :producer, :producer]

pub type Who = u8 where it < 6
pub type Destination = circuits([Bool; 3]) | person(Who)

fn Destination.is_private(self) -> Bool { self is :person(_) }

// The clock starts here, so that a frame can be behind it without a negative number.
pub const first_tick = 10

pub const first_revision = 7000

pub data ModelPatch {
  revision: Size = first_revision,
  talk: [Bool; 3] = [true; 3],
  listen: [Bool; 3] = [true; 3],
}

data Sent {
  speaker: Who,
  number: Int,
  destination: Destination,
  samples: Samples,
  was_allowed: [Bool; 3],  // where its speaker could talk when it arrived
  due: Int,
}

fn Sent.shares_timing_with(self, other: Sent) -> Bool {
  @speaker == other.speaker and @destination.is_private() == other.destination.is_private()
}

// The tick that a frame has if it keeps in step with this one.
fn Sent.tick_for(self, number: Int) -> Int { @due + number - @number }

pub data Model {
  now: Int = first_tick,
  sent: List<Sent> = [],
  percents: [[Volume; 3]; 6] = [[100, 100, 0], [0; 3], [0; 3], [0; 3], [0; 3], [0; 3]],
  ducked_until: [Int; 6] = [0; 6],
  listens_in_on: [Who?; 6] = [none; 6],
  revisions: [Int; 6] = [-1; 6],  // -1 until a session has subscribed or listened in
  patches: [ModelPatch; 6] = [ModelPatch {}; 6],
}

pub fn Model.join(edit self, who: Who) {
  @sent.retain(sent => sent.speaker != who)
  @ducked_until[who] = 0
  @listens_in_on[who] = none
  @revisions[who] = -1
  if roles[who] != :broadcast { @percents[who] = [0; 3] }
}

pub fn Model.receive(
  edit self,
  speaker: Who,
  number: Int,
  destination: Destination,
  samples: Samples,
) {
  now = @now
  was_allowed = @patches[speaker].talk
  frame = Sent { speaker, number, destination, samples, was_allowed, due: now + 2 }
  earlier = @sent.filter(sent => sent.shares_timing_with(frame))
  if earlier.any(sent => sent.number == number or (sent.number > number and sent.due < now)) {
    return
  }

  if earlier.max_by(sent => sent.number) is some(newest) {
    due = newest.tick_for(number)
    has_paused = now > newest.due + 8
    if now <= due < now + 8 and not has_paused { return @sent.push(Sent { ..frame, due }) }
    if number < newest.number { return }
  }

  // The timing starts again, and a waiting frame is lost if that leaves it no tick.
  @sent = @sent.filter_map(sent => {
    if sent.due < now or not sent.shares_timing_with(frame) { return sent }
    due = frame.tick_for(sent.number)
    if due >= now { Sent { ..sent, due } } else { none }
  })

  @sent.push(frame)
}

pub fn Model.refusal_of(self, speaker: Who, number: Int, destination: Destination) -> Refusal? {
  earlier = @sent.filter(sent => {
    sent.speaker == speaker and sent.destination.is_private() == destination.is_private()
  })

  if earlier.any(sent => sent.number - number >= 100) { return :far_behind }
  waiting = try earlier.first_where(sent => sent.number == number and sent.due >= @now)
  if destination.is_private() and waiting.destination != destination {
    :for_other_host
  } else {
    none
  }
}

fn Model.lets_through(self, sent: Sent, listener: Who, circuit: Int) -> Bool {
  sent.was_allowed[circuit]
    and @patches[sent.speaker].talk[circuit]
    and @patches[listener].listen[circuit]
}

pub fn Model.heard_by(edit self, listener: Who) -> List<Int> {
  wearer = @listens_in_on[listener] else listener
  others =
    @sent.filter(sent => sent.due == @now and sent.speaker != listener and sent.speaker != wearer)
  if others.any(sent => sent.destination == :person(listener)) {
    @ducked_until[listener] = @now + 25
  }

  // Weights are in 400ths, since ducking leaves a quarter of a percentage.
  quarters = if @now < @ducked_until[listener] { 1 } else { 4 }
  var totals = List.filled(480, 0)
  for sent in others {
    weight = match sent.destination {
      :person(host) => if host == listener { 400 } else { 0 }
      :circuits(is_on) => {
        circuits = [0, 1, 2].filter(c => {
          is_on[c] and @lets_through(sent, wearer, c) and @lets_through(sent, listener, c)
        })

        shared_percents = circuits.map(c => Int(@percents[wearer][c]))
        quarters * (shared_percents.max() else 0)
      }
    }

    for i, sample in sent.samples { totals[i] += weight * sample }
  }

  totals.map(total => (F64(total) / 400.0 + 0.5).floor().to_int_clamped(-32_768, 32_767))
}
