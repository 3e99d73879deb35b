// Tests the studio with no network: against the slow model, and against itself with some of the
// traffic left out.
import ./mixer { Volume }
import ./testing/model { Destination, Who, first_revision, first_tick }
import ./testing/people { air_id, ann_id, bob_id, gus_id, pat_id, sam_id }
import ./testing/shorthand { on, steady, volumes }
import ./testing/trial {
  Burst, Change, HostOrGuest, Jump, Producer, RevisionLead, Trial, key, noise, route_to,
}

type Step =
  | subscribe(Who, [Volume; 3])
  | listen_in(Producer, HostOrGuest)
  | try_to_listen_in(Who, Who, RevisionLead)
  | set_patch(Producer, Change)
  | try_to_set_patch(Who, Change, RevisionLead)
  | rejoin(Who)
  | talk([Destination?; 6], seed: u16)  // says where each person's frame goes, and takes one tick
  | bursts(List<Burst>)                 // takes one tick too
  | pause(ticks: u8)

type FewTicks = Int where 0 <= it <= 6

type Traffic = burst(Burst, Jump) | ticks(FewTicks) | rejoin(Producer)

// A burst, how late the server is when it's read, and how many ticks pass before the next.
data Arrival { burst: Burst, overdue_ticks: FewTicks, ticks_after: FewTicks }

// This leaves out the model, which has no late server.
fn deliver(edit trial: Trial, arrival: Arrival, now: Int, seed: Int) {
  burst = arrival.burst
  for number in burst.numbers(now) {
    frame = Frame { route: route_to(burst.destination()), samples: noise(1000 * seed + number) }
    caller = trial.caller(burst.speaker)

    // Bursts for two hosts can share a number, and the later frame is then rightly refused. These
    // tests only compare mixes, and those against the model check when that refusal is given.
    trial.studio.talk(caller, number, frame, arrival.overdue_ticks) catch :for_other_host {}
  }
}

// Returns every tick's mixes when everyone listens at this volume, and only some bursts are sent.
// Sam listens in on any `wearer`.
fn mixes_for(
  arrivals: [Arrival],
  volume: Volume,
  wearer: HostOrGuest?,
  is_sent: fn(Burst) -> Bool,
) -> List<Mix<u8>> {
  var trial = Trial(), mixes = List<Mix<u8>>(), now = first_tick
  for who in 0..6 { trial.subscribe(u8(who), 0, [volume; 3]) }
  if wearer is some(who) { trial.listen_in(sam_id, who) }

  for seed, arrival in arrivals {
    if is_sent(arrival.burst) { deliver(edit trial, arrival, now, seed) }
    for _ in 0..arrival.ticks_after { mixes.extend(trial.studio.tick()) }
    now += arrival.ticks_after
  }

  for _ in 0..20 { mixes.extend(trial.studio.tick()) }
  mixes
}

test "every mix matches the model's" (first_percents: [[Volume; 3]; 6], steps: List<Step>) {
  var trial = Trial()
  for who, percents in first_percents { trial.subscribe(u8(who), 0, percents) }

  for step in steps {
    match step {
      :subscribe(who, percents) => trial.subscribe(who, trial.model.revisions[who] + 1, percents)
      :listen_in(producer, wearer) => trial.listen_in(producer, wearer)
      :try_to_listen_in(who, wearer, lead) => trial.listen_in(who, wearer, lead)
      :set_patch(producer, change) => trial.set_patch(producer, change, :next)
      :try_to_set_patch(who, change, lead) => trial.set_patch(who, change, lead)
      :rejoin(who) => trial.join(who)
      :talk(destinations, seed) => {
        for who, destination in destinations {
          trial.talk(u8(who), trial.model.now, destination else continue, noise(who + seed))
        }

        trial.tick()
      }
      :bursts(bursts) => {
        for seed, burst in bursts { trial.send_burst(burst, seed) }
        trial.tick()
      }
      :pause(ticks) => for _ in 0..ticks % 30 { trial.tick() }
    }
  }

  for _ in 0..9 { trial.tick() }
}

test "however counts jump, refusals and mixes match the model's" (traffic: List<Traffic>) {
  var trial = Trial()
  for seed, event in traffic {
    match event {
      :burst(burst, jump) => trial.send_burst(burst, seed, jump)
      :ticks(ticks) => for _ in 0..ticks { trial.tick() }
      :rejoin(who) => trial.join(who)
    }
  }

  for _ in 0..9 { trial.tick() }
}

test "whatever one frame came before it, a frame's refusal and sound match the model's" {
  var trial = Trial()
  destinations: List<Destination> = [:circuits([true; 3]), :person(ann_id), :person(bob_id)]
  trial.talk(pat_id, 5000, destinations[each(0..2)], noise(0))
  for _ in 0..each(0, 2, 3) { trial.tick() }
  number = 5000 - each(0, 2, 99, 100, 5000)
  trial.talk(each(pat_id, sam_id), number, destinations[each(0..3)], noise(1))
  for _ in 0..3 { trial.tick() }
}

test "whenever a guest is cut or put on air while a frame waits, mixes match the model's" {
  var trial = Trial()

  // The first set comes before the frame, and the others before each of its three ticks.
  for moment in 0..4 {
    talk = [each(true, false), false, false]
    trial.set_patch(pat_id, Change { person: gus_id, talk, listen: [true; 3] }, :next)
    if moment == 0 { trial.talk(gus_id, 0, :circuits([true; 3]), noise(0)) } else { trial.tick() }
  }
}

test "a producer who listens in has a circuit only if her patch and the guest's both allow it" {
  var trial = Trial()
  trial.subscribe(gus_id, 0, [50, 0, 0])
  trial.listen_in(pat_id, gus_id)
  for who in [gus_id, pat_id] {
    listen = [each(true, false), true, true]
    trial.set_patch(sam_id, Change { person: who, talk: [true; 3], listen }, :next)
  }

  for who in ann_id..=sam_id { trial.talk(who, 0, :circuits([true; 3]), noise(who)) }
  for _ in 0..3 { trial.tick() }
}

test "a host hears both kinds of frame from 127 producers on one tick, in one exact sum" {
  (level, expected) = each((2, 381), (32_767, 32_767), (-32_768, -32_768))
  people = List.filled_by(128, id => {
    Person { id: u8(id), name: "{id}", role: if id == 0 { :host } else { :producer } }
  })

  var studio = Studio<PersonId>(Roster { people, on_air: [0] }, first_revision)
  for joiner in people {
    login = Login { address: joiner.id, hello_at: 0s }
    caller = studio.authenticate(studio.join(joiner, login, key(), 0s), login.address, 0s)
    if joiner.role == :host {
      _ = studio.subscribe(caller, 0, volumes([200]))
    } else {
      studio.talk(caller, 0, steady(on([0]), i16(level)))
      studio.talk(caller, 1, steady(:private(0), i16(level)))
    }
  }

  for tick in 1..=5 {
    hosts_mix = studio.tick().first_where(mix => mix.address == 0)?.samples
    expect hosts_mix == [if tick == 3 { i16(expected) } else { 0 }; 480]
  }
}

test "in any traffic, whoever isn't addressed hears just what they would with no private frames" (
  arrivals: List<Arrival>,
  is_bob_addressed: Bool,
  wearer: HostOrGuest?,
) {
  with_cues = mixes_for(arrivals, 100, wearer, burst => burst.host != bob_id or is_bob_addressed)
  without_cues = mixes_for(arrivals, 100, wearer, burst => burst.host is none)
  expect with_cues.size == without_cues.size
  for i, mix in with_cues {
    is_addressed = mix.address == ann_id or (mix.address == bob_id and is_bob_addressed)
    if not is_addressed { expect mix == without_cues[i] }
  }
}

test "in any traffic, private frames play just as they would with no circuit frames" (
  arrivals: List<Arrival>,
) {
  // With no volume, only the broadcast hears a circuit.
  with_circuits = mixes_for(arrivals, 0, none, _ => true).filter(mix => mix.address != air_id)
  cues_alone = mixes_for(arrivals, 0, none, burst => burst.host is not none)
  expect with_circuits == cues_alone.filter(mix => mix.address != air_id)
}

test "in any traffic, listening in changes nobody else's mix" (
  arrivals: List<Arrival>,
  wearer: HostOrGuest,
) {
  while_listening = mixes_for(arrivals, 100, wearer, _ => true).filter(mix => mix.address != sam_id)
  expect while_listening
    == mixes_for(arrivals, 100, none, _ => true).filter(mix => mix.address != sam_id)
}
