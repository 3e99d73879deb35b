// Compares the studio with a slow model that's written from the spec, README.md and NOTES.md.
import random
import ./helpers { on, only, steady, volumes }
import ./mixer { Volume }

// A person's id is their place in this list.
const roles: [Role; 6] = [:broadcast, :host, :host, :guest, :producer, :producer]

type Who = u8 where it < 6
type Destination = circuits([Bool; 3]) | person(Who)

fn Destination.is_private(self) -> Bool { self is :person(_) }

fn Destination.route(self) -> Route {
  match self {
    :circuits(is_on) => on([0, 1, 2].filter(c => is_on[c]))
    :person(host) => :private(host)
  }
}

type Producer = Who where it >= 4
type Host = Who where 1 <= it <= 2
type HostOrGuest = Who where 1 <= it <= 3
type Lead = Int where -10 <= it <= 10
type FewFrames = Int where 1 <= it <= 9

// A producer's frames that arrive together, for a host or else on air. Their numbers start `lead`
// ahead of the clock, so several bursts make losses, repeats and overtaken frames.
data Burst { speaker: Producer, host: Host?, lead: Lead, count: FewFrames }

// The clock starts here, so that no lead makes a number negative.
const first_tick = 10

fn Burst.numbers(self, now: Int) -> List<Int> { List.filled_by(@count, i => now + @lead + i) }

fn Burst.destination(self) -> Destination {
  if @host is some(host) { :person(host) } else { :circuits([true, false, false]) }
}

// How far a device's count has jumped ahead of the clock. A smaller jump then takes it back.
table Jump | size: Int {
  in_step  | 0
  near     | 100
  far      | 5000
}

const first_revision = 7000

data ModelPatch {
  revision: Size = first_revision,
  talk: [Bool; 3] = [true; 3],
  listen: [Bool; 3] = [true; 3],
}

fn ModelPatch.real(self) -> Patch {
  Patch {
    revision: @revision,
    talk: only([0, 1, 2].filter(c => @talk[c])),
    listen: only([0, 1, 2].filter(c => @listen[c])),
  }
}

// How far a request's revision is ahead of the one in force.
table Revision | lead: Int {
  next         | 1
  same         | 0
  older        | -1
  skipping     | 2
}

data Change { person: Who, talk: [Bool; 3], listen: [Bool; 3] }

type Step =
  | subscribe(Who, [Volume; 3])
  | listen_in(Producer, HostOrGuest)
  | try_to_listen_in(Who, Who, Revision)
  | set_patch(Producer, Change)
  | try_to_set_patch(Who, Change, Revision)
  | rejoin(Who)
  | talk([Destination?; 6], seed: u16)  // says where each person's frame goes, and takes one tick
  | bursts(List<Burst>)                 // takes one tick too
  | pause(ticks: u8)

data Sent {
  speaker: Who,
  number: Int,
  destination: Destination,
  samples: Samples,
  was_allowed: [Bool; 3],  // where its speaker could talk when it arrived
  due: Int,
}

type Model {
  now: Int = first_tick,
  sent: List<Sent> = [],
  percents: [[Volume; 3]; 6] = [[100, 100, 0], [0; 3], [0; 3], [0; 3], [0; 3], [0; 3]],
  ducked_until: [Int; 6] = [0; 6],
  listens_in_on: [Who?; 6] = [none; 6],
  revisions: [Int; 6] = [-1; 6],  // -1 until a session has subscribed or listened in
  patches: [ModelPatch; 6] = [ModelPatch {}; 6],
}

fn Sent.shares_timing_with(self, other: Sent) -> Bool {
  @speaker == other.speaker and @destination.is_private() == other.destination.is_private()
}

// The tick that a frame has if it keeps in step with this one.
fn Sent.tick_for(self, number: Int) -> Int { @due + number - @number }

fn Model.receive(edit self, speaker: Who, number: Int, destination: Destination, samples: Samples) {
  now = @now
  was_allowed = @patches[speaker].talk
  frame = Sent { speaker, number, destination, samples, was_allowed, due: now + 2 }
  earlier = @sent.filter(sent => sent.shares_timing_with(frame))
  if earlier.any(sent => sent.number == number or (sent.number > number and sent.due < now)) {
    return
  }

  if earlier.max_by(sent => sent.number) is some(newest) {
    due = newest.tick_for(number)
    has_paused = now > newest.due + 8
    if now <= due < now + 8 and not has_paused { return @sent.push(Sent { ..frame, due }) }
    if number < newest.number { return }
  }

  // The timing starts again, and a waiting frame is lost if that leaves it no tick.
  @sent = @sent.filter_map(sent => {
    if sent.due < now or not sent.shares_timing_with(frame) { return sent }
    due = frame.tick_for(sent.number)
    if due >= now { Sent { ..sent, due } } else { none }
  })

  @sent.push(frame)
}

fn Model.refusal_of(self, speaker: Who, number: Int, destination: Destination) -> Refusal? {
  earlier = @sent.filter(sent => {
    sent.speaker == speaker and sent.destination.is_private() == destination.is_private()
  })

  if earlier.any(sent => sent.number - number >= 100) { return :far_behind }
  waiting = try earlier.first_where(sent => sent.number == number and sent.due >= @now)
  if destination.is_private() and waiting.destination != destination {
    :for_other_host
  } else {
    none
  }
}

fn Model.lets_through(self, sent: Sent, listener: Who, circuit: Int) -> Bool {
  sent.was_allowed[circuit]
    and @patches[sent.speaker].talk[circuit]
    and @patches[listener].listen[circuit]
}

fn Model.heard_by(edit self, listener: Who) -> List<Int> {
  wearer = @listens_in_on[listener] else listener
  others =
    @sent.filter(sent => sent.due == @now and sent.speaker != listener and sent.speaker != wearer)
  if others.any(sent => sent.destination == :person(listener)) {
    @ducked_until[listener] = @now + 25
  }

  // Weights are in 400ths, since ducking leaves a quarter of a percentage.
  quarters = if @now < @ducked_until[listener] { 1 } else { 4 }
  var totals = List.filled(480, 0)
  for sent in others {
    weight = match sent.destination {
      :person(host) => if host == listener { 400 } else { 0 }
      :circuits(is_on) => {
        circuits = [0, 1, 2].filter(c => {
          is_on[c] and @lets_through(sent, wearer, c) and @lets_through(sent, listener, c)
        })

        shared_percents = circuits.map(c => Int(@percents[wearer][c]))
        quarters * (shared_percents.max() else 0)
      }
    }

    for i, sample in sent.samples { totals[i] += weight * sample }
  }

  totals.map(total => (F64(total) / 400.0 + 0.5).floor().to_int_clamped(-32_768, 32_767))
}

fn person(who: Who) -> Person { Person { id: who, name: "{who}", role: roles[who] } }

// A person's address is their id.
type Trial {
  studio: Studio<u8> = Studio(
    Roster { people: List.filled_by(6, who => person(u8(who))), on_air: [0, 1] },
    first_revision,
  ),
  model: Model = Model {},
  joins: Int = 0,
}

fn key() -> SessionKey { List.filled(session_key_size, u8(7)) }

fn Trial.caller(edit self, who: Who) -> Caller {
  @studio.authenticate(Session { person: who, key: key() }, who, 0s)
}

fn Trial.join(edit self, who: Who) {
  @joins += 1
  _ = @studio.join(person(who), Login { address: who, hello_at: @joins * 1ms }, key(), 0s)
  @model.sent.retain(sent => sent.speaker != who)
  @model.ducked_until[who] = 0
  @model.listens_in_on[who] = none
  @model.revisions[who] = -1
  if roles[who] != :broadcast { @model.percents[who] = [0; 3] }
}

fn Trial.subscribe(edit self, who: Who, revision: Size, percents: [Volume; 3]) {
  caller = @caller(who)
  if roles[who] == :broadcast {
    expect @studio.subscribe(caller, revision, volumes(percents)) fails :not_allowed
  } else {
    expect @studio.subscribe(caller, revision, volumes(percents)) == revision
    @model.percents[who] = percents
    @model.listens_in_on[who] = none
    @model.revisions[who] = revision
  }
}

fn Trial.listen_in(edit self, who: Who, wearer: Who, revision: Revision = :next) {
  caller = @caller(who)
  number = max(@model.revisions[who] + revision.lead, 0)
  if roles[who] != :producer {
    expect @studio.listen_in(caller, number, wearer) fails :not_allowed
  } else if roles[wearer] is :producer | :broadcast {
    expect @studio.listen_in(caller, number, wearer) fails :no_such_ear
  } else {
    if number > @model.revisions[who] {
      @model.listens_in_on[who] = wearer
      @model.revisions[who] = number
    }

    expect @studio.listen_in(caller, number, wearer) == @model.revisions[who]
  }
}

fn Trial.set_patch(edit self, who: Who, change: Change, revision: Revision) {
  Change { person: whose, talk, listen } = change
  caller = @caller(who)
  number = @model.patches[whose].revision + revision.lead
  patch = ModelPatch { revision: number, talk, listen }
  if roles[who] != :producer {
    expect @studio.set_patch(caller, whose, patch.real()) fails :not_allowed
  } else if roles[whose] == :broadcast {
    expect @studio.set_patch(caller, whose, patch.real()) fails :no_such_patch
  } else {
    if revision == :next { @model.patches[whose] = patch }
    told = @studio.set_patch(caller, whose, patch.real()).patch
    in_force = @model.patches[whose]
    expect told.revision == in_force.revision
    expect told.talk[..3] == in_force.talk and told.listen[..3] == in_force.listen
  }
}

fn Studio.try_to_talk(edit self, caller: Caller, number: Size, frame: Frame) -> Refusal? {
  @talk(caller, number, frame) catch refusal { return refusal }
  none
}

fn Trial.talk(edit self, speaker: Who, number: Size, destination: Destination, samples: Samples) {
  caller = @caller(speaker)
  frame = Frame { route: destination.route(), samples }
  if roles[speaker] == :broadcast or (destination is :person(_) and roles[speaker] != :producer) {
    expect @studio.talk(caller, number, frame) fails :not_allowed
  } else if destination is :person(host) and roles[host] != :host {
    expect @studio.talk(caller, number, frame) fails :no_such_host
  } else {
    expect @studio.try_to_talk(caller, number, frame)
      == @model.refusal_of(speaker, number, destination)

    // The model takes a refused frame too, so mixes differ if a refusal ever costs any sound.
    @model.receive(speaker, number, destination, samples)
  }
}

fn Trial.send_burst(edit self, burst: Burst, seed: Int, jump: Jump = :in_step) {
  for number in burst.numbers(@model.now + jump.size) {
    @talk(burst.speaker, number, burst.destination(), noise(1000 * seed + number))
  }
}

fn Trial.tick(edit self) {
  mixes = @studio.tick()
  expect mixes.map(mix => mix.address).sorted() == [0, 1, 2, 3, 4, 5]
  for mix in mixes {
    expect mix.samples.map(sample => Int(sample)) == @model.heard_by(mix.address)
  }

  @model.now += 1
}

fn noise(seed: Int) -> Samples {
  var rng = random.new(seed), samples: Samples = [0; 480]
  for edit sample in samples { sample = i16(rng.below(65_536) - 32_768) }
  samples
}

test "every mix matches the model's" (first_percents: [[Volume; 3]; 6], steps: List<Step>) {
  var trial = Trial {}
  for who, percents in first_percents {
    trial.join(u8(who))
    trial.subscribe(u8(who), 0, percents)
  }

  for step in steps {
    match step {
      :subscribe(who, percents) => trial.subscribe(who, trial.model.revisions[who] + 1, percents)
      :listen_in(producer, wearer) => trial.listen_in(producer, wearer)
      :try_to_listen_in(who, wearer, revision) => trial.listen_in(who, wearer, revision)
      :set_patch(producer, change) => trial.set_patch(producer, change, :next)
      :try_to_set_patch(who, change, revision) => trial.set_patch(who, change, revision)
      :rejoin(who) => trial.join(who)
      :talk(destinations, seed) => {
        for who, destination in destinations {
          trial.talk(u8(who), trial.model.now, destination else continue, noise(who + seed))
        }

        trial.tick()
      }
      :bursts(bursts) => {
        for seed, burst in bursts { trial.send_burst(burst, seed) }
        trial.tick()
      }
      :pause(ticks) => for _ in 0..ticks % 30 { trial.tick() }
    }
  }

  for _ in 0..9 { trial.tick() }
}

type Traffic = burst(Burst, Jump) | ticks(FewTicks) | rejoin(Producer)

test "however counts jump, refusals and mixes match the model's" (traffic: List<Traffic>) {
  var trial = Trial {}
  for who in 0..6 { trial.join(u8(who)) }
  for seed, event in traffic {
    match event {
      :burst(burst, jump) => trial.send_burst(burst, seed, jump)
      :ticks(ticks) => for _ in 0..ticks { trial.tick() }
      :rejoin(who) => trial.join(who)
    }
  }

  for _ in 0..9 { trial.tick() }
}

test "whatever one frame came before it, a frame's refusal and sound match the model's" {
  var trial = Trial {}
  for who in 0..6 { trial.join(u8(who)) }
  destinations: List<Destination> = [:circuits([true; 3]), :person(1), :person(2)]
  trial.talk(4, 5000, destinations[each(0..2)], noise(0))
  for _ in 0..each(0, 2, 3) { trial.tick() }
  trial.talk(u8(each(4, 5)), 5000 - each(0, 2, 99, 100, 5000), destinations[each(0..3)], noise(1))
  for _ in 0..3 { trial.tick() }
}

test "whenever a guest is cut or put on air while a frame waits, mixes match the model's" {
  var trial = Trial {}
  for who in 0..6 { trial.join(u8(who)) }

  // The first set comes before the frame, and the others before each of its three ticks.
  for moment in 0..4 {
    talk = [each(true, false), false, false]
    trial.set_patch(4, Change { person: 3, talk, listen: [true; 3] }, :next)
    if moment == 0 { trial.talk(3, 0, :circuits([true; 3]), noise(0)) } else { trial.tick() }
  }
}

test "a producer who listens in has a circuit only if her patch and the guest's both allow it" {
  var trial = Trial {}
  for who in 0..6 { trial.join(u8(who)) }
  trial.subscribe(3, 0, [50, 0, 0])
  trial.listen_in(4, 3)
  for who in 3..=4 {
    listen = [each(true, false), true, true]
    trial.set_patch(5, Change { person: u8(who), talk: [true; 3], listen }, :next)
  }

  for who in 1..6 { trial.talk(u8(who), 0, :circuits([true; 3]), noise(who)) }
  for _ in 0..3 { trial.tick() }
}

test "a host hears both kinds of frame from 127 producers on one tick, in one exact sum" {
  (level, expected) = each((2, 381), (32_767, 32_767), (-32_768, -32_768))
  people = List.filled_by(128, id => {
    Person { id: u8(id), name: "{id}", role: if id == 0 { :host } else { :producer } }
  })

  var studio = Studio<PersonId>(Roster { people, on_air: [0] }, first_revision)
  for joiner in people {
    login = Login { address: joiner.id, hello_at: 0s }
    caller = studio.authenticate(studio.join(joiner, login, key(), 0s), login.address, 0s)
    if joiner.role == :host {
      _ = studio.subscribe(caller, 0, volumes([200]))
    } else {
      studio.talk(caller, 0, steady(on([0]), i16(level)))
      studio.talk(caller, 1, steady(:private(0), i16(level)))
    }
  }

  for tick in 1..=5 {
    hosts_mix = studio.tick().first_where(mix => mix.address == 0)?.samples
    expect hosts_mix == [if tick == 3 { i16(expected) } else { 0 }; 480]
  }
}

type FewTicks = Int where 0 <= it <= 6

// A burst, how late the server is when it's read, and how many ticks pass before the next.
data Arrival { burst: Burst, overdue_ticks: FewTicks, ticks_after: FewTicks }

// Returns every tick's mixes when everyone listens at this volume, and only some bursts are sent.
// Producer 5 listens in on any `wearer`.
fn mixes_for(
  arrivals: [Arrival],
  volume: Volume,
  wearer: HostOrGuest?,
  is_sent: fn(Burst) -> Bool,
) -> List<Mix<u8>> {
  var trial = Trial {}, mixes = List<Mix<u8>>(), now = first_tick
  for who in 0..6 {
    trial.join(u8(who))
    trial.subscribe(u8(who), 0, [volume; 3])
  }

  if wearer is some(who) { trial.listen_in(5, who) }
  for index, arrival in arrivals {
    burst = arrival.burst
    if is_sent(burst) {
      for number in burst.numbers(now) {
        frame = Frame { route: burst.destination().route(), samples: noise(1000 * index + number) }
        trial.studio.talk(
          trial.caller(burst.speaker),
          number,
          frame,
          arrival.overdue_ticks,
        ) catch :for_other_host {}
      }
    }

    for _ in 0..arrival.ticks_after { mixes.extend(trial.studio.tick()) }
    now += arrival.ticks_after
  }

  for _ in 0..20 { mixes.extend(trial.studio.tick()) }
  mixes
}

test "in any traffic, whoever isn't addressed hears just what they would with no private frames" (
  arrivals: List<Arrival>,
  is_host_2_addressed: Bool,
  wearer: HostOrGuest?,
) {
  with_cues = mixes_for(arrivals, 100, wearer, burst => burst.host != 2 or is_host_2_addressed)
  without_cues = mixes_for(arrivals, 100, wearer, burst => burst.host is none)
  expect with_cues.size == without_cues.size
  for i, mix in with_cues {
    is_addressed = mix.address == 1 or (mix.address == 2 and is_host_2_addressed)
    if not is_addressed { expect mix == without_cues[i] }
  }
}

test "in any traffic, private frames play just as they would with no circuit frames" (
  arrivals: List<Arrival>,
) {
  // With no volume, only the broadcast hears a circuit.
  with_circuits = mixes_for(arrivals, 0, none, _ => true).filter(mix => mix.address != 0)
  cues_alone = mixes_for(arrivals, 0, none, burst => burst.host is not none)
  expect with_circuits == cues_alone.filter(mix => mix.address != 0)
}

test "in any traffic, listening in changes nobody else's mix" (
  arrivals: List<Arrival>,
  wearer: HostOrGuest,
) {
  while_listening = mixes_for(arrivals, 100, wearer, _ => true).filter(mix => mix.address != 5)
  expect while_listening
    == mixes_for(arrivals, 100, none, _ => true).filter(mix => mix.address != 5)
}
