// A Trial takes each step in both a real studio and the slow model, and expects them to agree.
import random
import ../audio { Frame, Patch, Route, Samples }
import ../mixer { Volume }
import ../roster { Person, Roster }
import ../studio { Caller, Login, Refusal, Session, SessionKey, Studio, session_key_size }
import ./model { Destination, Model, ModelPatch, Who, first_revision, roles }
import ./people { ann_id, bob_id, gus_id, pat_id, sam_id }
import ./shorthand { on, only, volumes }

pub type Producer = Who where pat_id <= it <= sam_id
type Host = Who where ann_id <= it <= bob_id
pub type HostOrGuest = Who where ann_id <= it <= gus_id
type FrameLead = Int where -10 <= it <= 10
type FewFrames = Int where 1 <= it <= 9

// A producer's frames that arrive together, for a host or else on air. Their numbers start `lead`
// ahead of the clock, so several bursts make losses, repeats and overtaken frames.
pub data Burst { speaker: Producer, host: Host?, lead: FrameLead, count: FewFrames }

pub fn Burst.numbers(self, now: Int) -> List<Int> { List.filled_by(@count, i => now + @lead + i) }

pub fn Burst.destination(self) -> Destination {
  if @host is some(host) { :person(host) } else { :circuits([true, false, false]) }
}

// How far a device's count has jumped ahead of the clock. A smaller jump then takes it back.
pub table Jump | size: Int {
  in_step      | 0
  near         | 100
  far          | 5000
}

// How far a request's revision is ahead of the one in force.
pub table RevisionLead | size: Int {
  next                 | 1
  same                 | 0
  older                | -1
  skipping             | 2
}

pub data Change { person: Who, talk: [Bool; 3], listen: [Bool; 3] }

pub fn route_to(destination: Destination) -> Route {
  match destination {
    :circuits(is_on) => on([0, 1, 2].filter(c => is_on[c]))
    :person(host) => :private(host)
  }
}

fn ModelPatch.real(self) -> Patch {
  Patch {
    revision: @revision,
    talk: only([0, 1, 2].filter(c => @talk[c])),
    listen: only([0, 1, 2].filter(c => @listen[c])),
  }
}

fn person(who: Who) -> Person { Person { id: who, name: "{who}", role: roles[who] } }

pub fn key() -> SessionKey { List.filled(session_key_size, u8(7)) }

pub fn noise(seed: Int) -> Samples {
  var rng = random.new(seed), samples: Samples = [0; 480]
  for edit sample in samples { sample = i16(rng.below(65_536) - 32_768) }
  samples
}

// A person's address is their id.
pub data Trial {
  studio: Studio<u8> = Studio(
    Roster { people: List.filled_by(6, who => person(u8(who))), on_air: [0, 1] },
    first_revision,
  ),
  model: Model = Model {},
  joins: Int = 0,
}

// Everyone starts out joined.
pub fn Trial.new() -> Trial {
  var trial = Trial {}
  for who in 0..6 { trial.join(u8(who)) }
  trial
}

pub fn Trial.caller(edit self, who: Who) -> Caller {
  @studio.authenticate(Session { person: who, key: key() }, who, 0s)
}

pub fn Trial.join(edit self, who: Who) {
  @joins += 1
  _ = @studio.join(person(who), Login { address: who, hello_at: @joins * 1ms }, key(), 0s)
  @model.join(who)
}

pub fn Trial.subscribe(edit self, who: Who, revision: Size, percents: [Volume; 3]) {
  caller = @caller(who)
  if roles[who] == :broadcast {
    expect @studio.subscribe(caller, revision, volumes(percents)) fails :not_allowed
  } else {
    expect @studio.subscribe(caller, revision, volumes(percents)) == revision
    @model.percents[who] = percents
    @model.listens_in_on[who] = none
    @model.revisions[who] = revision
  }
}

pub fn Trial.listen_in(edit self, who: Who, wearer: Who, lead: RevisionLead = :next) {
  caller = @caller(who)
  revision = max(@model.revisions[who] + lead.size, 0)
  if roles[who] != :producer {
    expect @studio.listen_in(caller, revision, wearer) fails :not_allowed
  } else if roles[wearer] is :producer | :broadcast {
    expect @studio.listen_in(caller, revision, wearer) fails :no_such_ear
  } else {
    if revision > @model.revisions[who] {
      @model.listens_in_on[who] = wearer
      @model.revisions[who] = revision
    }

    expect @studio.listen_in(caller, revision, wearer) == @model.revisions[who]
  }
}

pub fn Trial.set_patch(edit self, who: Who, change: Change, lead: RevisionLead) {
  Change { person: whose, talk, listen } = change
  caller = @caller(who)
  revision = @model.patches[whose].revision + lead.size
  patch = ModelPatch { revision, talk, listen }
  if roles[who] != :producer {
    expect @studio.set_patch(caller, whose, patch.real()) fails :not_allowed
  } else if roles[whose] == :broadcast {
    expect @studio.set_patch(caller, whose, patch.real()) fails :no_such_patch
  } else {
    if lead == :next { @model.patches[whose] = patch }
    told = @studio.set_patch(caller, whose, patch.real()).patch
    in_force = @model.patches[whose]
    expect told.revision == in_force.revision
    expect told.talk[..3] == in_force.talk and told.listen[..3] == in_force.listen
  }
}

fn Studio.try_to_talk(edit self, caller: Caller, number: Size, frame: Frame) -> Refusal? {
  @talk(caller, number, frame) catch refusal { return refusal }
  none
}

pub fn Trial.talk(
  edit self,
  speaker: Who,
  number: Size,
  destination: Destination,
  samples: Samples,
) {
  caller = @caller(speaker)
  frame = Frame { route: route_to(destination), samples }
  if roles[speaker] == :broadcast or (destination is :person(_) and roles[speaker] != :producer) {
    expect @studio.talk(caller, number, frame) fails :not_allowed
  } else if destination is :person(host) and roles[host] != :host {
    expect @studio.talk(caller, number, frame) fails :no_such_host
  } else {
    expect @studio.try_to_talk(caller, number, frame)
      == @model.refusal_of(speaker, number, destination)

    // The model takes a refused frame too, so mixes differ if a refusal ever costs any sound.
    @model.receive(speaker, number, destination, samples)
  }
}

pub fn Trial.send_burst(edit self, burst: Burst, seed: Int, jump: Jump = :in_step) {
  for number in burst.numbers(@model.now + jump.size) {
    @talk(burst.speaker, number, burst.destination(), noise(1000 * seed + number))
  }
}

pub fn Trial.tick(edit self) {
  mixes = @studio.tick()
  expect mixes.map(mix => mix.address).sorted() == [0, 1, 2, 3, 4, 5]
  for mix in mixes {
    expect mix.samples.map(sample => Int(sample)) == @model.heard_by(mix.address)
  }

  @model.now += 1
}
