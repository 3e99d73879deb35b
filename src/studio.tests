// Compares the studio with a slow model that's written from the spec and README.md.
import random
import ./helpers { on, steady, volumes }
import ./mixer { Volume }

// A person's id is their place in this list.
const roles: [Role; 6] = [:broadcast, :host, :host, :guest, :producer, :producer]

type Who = u8 where it < 6
type Destination = circuits([Bool; 3]) | person(Who)

type Step =
  | subscribe(Who, [Volume; 3])
  | rejoin(Who)
  | talk([Destination?; 6], seed: u16)  // says where each person's frame goes, and takes one tick
  | pause(ticks: u8)

data Sent { speaker: Who, destination: Destination, samples: Samples, due: Int }

type Model {
  now: Int = 0,
  sent: List<Sent> = [],
  percents: [[Volume; 3]; 6] = [[100, 100, 0], [0; 3], [0; 3], [0; 3], [0; 3], [0; 3]],
  ducked_until: [Int; 6] = [0; 6],
}

fn Model.heard_by(edit self, listener: Who) -> List<Int> {
  others = @sent.filter(sent => sent.due == @now and sent.speaker != listener)
  if others.any(sent => sent.destination == :person(listener)) {
    @ducked_until[listener] = @now + 25
  }

  // Weights are in 400ths, since ducking leaves a quarter of a percentage.
  quarters = if @now < @ducked_until[listener] { 1 } else { 4 }
  var totals = List.filled(480, 0)
  for sent in others {
    weight = match sent.destination {
      :person(host) => if host == listener { 400 } else { 0 }
      :circuits(is_on) => {
        shared_percents = [0, 1, 2].filter(c => is_on[c]).map(c => Int(@percents[listener][c]))
        quarters * (shared_percents.max() else 0)
      }
    }

    for i, sample in sent.samples { totals[i] += weight * sample }
  }

  totals.map(total => (F64(total) / 400.0 + 0.5).floor().to_int_clamped(-32_768, 32_767))
}

fn person(who: Who) -> Person { Person { id: who, name: "{who}", role: roles[who] } }

// A person's address is their id.
type Trial {
  studio: Studio<u8> =
    Studio(Roster { people: List.filled_by(6, who => person(u8(who))), on_air: [0, 1] }),
  model: Model = Model {},
  joins: Int = 0,
}

fn key() -> SessionKey { List.filled(session_key_size, u8(7)) }

fn Trial.caller(edit self, who: Who) -> Caller {
  @studio.authenticate(Session { person: who, key: key() }, who, 0s)
}

fn Trial.join(edit self, who: Who) {
  @joins += 1
  _ = @studio.join(person(who), Login { address: who, hello_at: @joins * 1ms }, key(), 0s)
  @model.sent.retain(sent => sent.speaker != who)
  @model.ducked_until[who] = 0
  if roles[who] != :broadcast { @model.percents[who] = [0; 3] }
}

fn Trial.subscribe(edit self, who: Who, revision: Size, percents: [Volume; 3]) {
  caller = @caller(who)
  if roles[who] == :broadcast {
    expect @studio.subscribe(caller, revision, volumes(percents)) fails :not_allowed
  } else {
    expect @studio.subscribe(caller, revision, volumes(percents)) == revision
    @model.percents[who] = percents
  }
}

fn Trial.talk(edit self, speaker: Who, destination: Destination, samples: Samples) {
  route: Route = match destination {
    :circuits(is_on) => on([0, 1, 2].filter(c => is_on[c]))
    :person(host) => :private(host)
  }

  caller = @caller(speaker)
  frame = Frame { route, samples }
  if roles[speaker] == :broadcast or (destination is :person(_) and roles[speaker] != :producer) {
    expect @studio.talk(caller, @model.now, frame) fails :not_allowed
  } else if destination is :person(host) and roles[host] != :host {
    expect @studio.talk(caller, @model.now, frame) fails :no_such_host
  } else {
    @studio.talk(caller, @model.now, frame)
    @model.sent.push(Sent { speaker, destination, samples, due: @model.now + 2 })
  }
}

fn Trial.tick(edit self) {
  mixes = @studio.tick()
  expect mixes.map(mix => mix.address).sorted() == [0, 1, 2, 3, 4, 5]
  for mix in mixes {
    expect mix.samples.map(sample => Int(sample)) == @model.heard_by(mix.address)
  }

  @model.now += 1
}

fn noise(seed: Int) -> Samples {
  var rng = random.new(seed), samples: Samples = [0; 480]
  for edit sample in samples { sample = i16(rng.below(65_536) - 32_768) }
  samples
}

test "every mix matches the model's" (first_percents: [[Volume; 3]; 6], steps: List<Step>) {
  var trial = Trial {}
  for who, percents in first_percents {
    trial.join(u8(who))
    trial.subscribe(u8(who), 0, percents)
  }

  for index, step in steps {
    match step {
      :subscribe(who, percents) => trial.subscribe(who, index + 1, percents)
      :rejoin(who) => trial.join(who)
      :talk(destinations, seed) => {
        for who, destination in destinations {
          trial.talk(u8(who), destination else continue, noise(who + seed))
        }

        trial.tick()
      }
      :pause(ticks) => for _ in 0..ticks % 30 { trial.tick() }
    }
  }

  for _ in 0..3 { trial.tick() }
}

test "a host hears both kinds of frame from 127 producers on one tick, in one exact sum" {
  (level, expected) = each((2, 381), (32_767, 32_767), (-32_768, -32_768))
  people = List.filled_by(128, id => {
    Person { id: u8(id), name: "{id}", role: if id == 0 { :host } else { :producer } }
  })

  var studio = Studio<PersonId>(Roster { people, on_air: [0] })
  for joiner in people {
    login = Login { address: joiner.id, hello_at: 0s }
    caller = studio.authenticate(studio.join(joiner, login, key(), 0s), login.address, 0s)
    if joiner.role == :host {
      _ = studio.subscribe(caller, 0, volumes([200]))
    } else {
      studio.talk(caller, 0, steady(on([0]), i16(level)))
      studio.talk(caller, 1, steady(:private(0), i16(level)))
    }
  }

  for tick in 1..=5 {
    hosts_mix = studio.tick().first_where(mix => mix.address == 0)?.samples
    expect hosts_mix == [if tick == 3 { i16(expected) } else { 0 }; 480]
  }
}

type SmallNumber = Int where 0 <= it < 24
type ProducerStep = on_air(SmallNumber) | off_air(SmallNumber) | tick

// Returns the mixes of everyone but host 1, while a producer's off-air frames take this route.
fn heard_by_others(steps: [ProducerStep], off_air: Route) -> List<Mix<u8>> {
  var trial = Trial {}, heard = List<Mix<u8>>()
  for who in 0..6 {
    trial.join(u8(who))
    trial.subscribe(u8(who), 0, [100; 3])
  }

  for step in steps + [ProducerStep.tick; 8] {
    match step {
      :on_air(number) | :off_air(number) => {
        route = if step is :on_air(_) { on([0]) } else { off_air }
        trial.studio.talk(trial.caller(4), number, Frame { route, samples: noise(number) })
      }
      :tick => heard.extend(trial.studio.tick().filter(mix => mix.address != 1))
    }
  }

  heard
}

test "to the others, a private frame is a frame on no circuit, however it's reordered" (
  steps: List<ProducerStep>,
) {
  expect heard_by_others(steps, :private(1)) == heard_by_others(steps, on([]))
}
