// The studio file, which says who may join, their first patches, and which circuits are on air.
import json { Json }
import settings
import ./audio { Circuits, Patch, PersonId, all_circuits, circuit_count, no_circuits }
import ./mixer { Role, Volumes }

type CircuitId = u8 where it < circuit_count

pub data Person {
  id: PersonId,
  name: Text,
  role: Role,
  talk: List<CircuitId>? = none,
  listen: List<CircuitId>? = none,
}

// Whoever writes null may mean no circuits, so it mustn't pass for a missing list, which means all.
pub Person is Json { null_is_none = false }

pub data Roster is Json { people: List<Person>, on_air: List<CircuitId> }

pub spec fn are_distinct(people: [Person]) -> Bool {
  every i in 0..people.size {
    every j in 0..i {
      people[i].id != people[j].id and people[i].name != people[j].name
    }
  }
}

// `token_owners` are the names that have tokens, each of which has to be in the file.
pub fn load(file: Path, token_owners: [Text]) -> Roster {
  // So an id has one role, and a token's name stands for one person.
  claim if succeeds { are_distinct(result.people) }

  roster = settings.json_file<Roster>(file)
  var ids = Set<PersonId>(), names = Set<Text>()
  for person in roster.people {
    if not ids.add(person.id) {
      fail settings.invalid("--studio", "has two people with the id {person.id}")
    }

    if not names.add(person.name) {
      fail settings.invalid("--studio", "has two people called {person.name}")
    }

    if person.role == :broadcast and (person.talk is not none or person.listen is not none) {
      fail settings.invalid("--studio", "has a talk or listen list for the broadcast {person.name}")
    }
  }

  if not token_owners.all(name => names.has(name)) {
    // The name isn't shown, since it could be a token that was written on the wrong side.
    fail settings.invalid("TOKENS", "has a name that isn't in the studio file")
  }

  roster
}

pub fn Roster.person_named(self, name: Str) -> read Person? {
  @people.first_where(person => person.name == name)
}

pub spec fn Roster.gives_role(self, id: PersonId, role: Role) -> Bool {
  any person in @people { person.id == id and person.role == role }
}

pub fn Roster.is_host_or_guest(self, id: PersonId) -> Bool {
  @people.any(person => person.id == id and person.role is :host | :guest)
}

fn allowed_by(list: List<CircuitId>?) -> Circuits {
  claim every c in 0..circuit_count {
    result[c] == if list is some(given) { given.has(u8(c)) } else { true }
  }

  listed = list else return all_circuits
  var circuits = no_circuits
  for circuit in listed { circuits[circuit] = true }
  circuits
}

fn Person.first_patch(self, revision: Size) -> Patch {
  Patch { revision, talk: allowed_by(@talk), listen: allowed_by(@listen) }
}

pub spec fn Roster.gives_patch(self, id: PersonId) -> Bool {
  any person in @people { person.id == id and person.role != :broadcast }
}

pub fn Roster.first_patches(self, revision: Size) -> Map<PersonId, Patch> {
  claim every id: PersonId { result.has(id) == @gives_patch(id) }
  claim every id, patch in result {
    patch.revision == revision and any person in @people {
      person.id == id
        and patch.talk == allowed_by(person.talk)
        and patch.listen == allowed_by(person.listen)
    }
  }

  var patches = Map<PersonId, Patch>()
  for person in @people {
    if person.role != :broadcast { patches[person.id] = person.first_patch(revision) }
  }

  patches
}

// The broadcast carries the circuits that are on air at full volume, and no others.
pub spec fn Roster.is_just_on_air(self, volumes: Volumes) -> Bool {
  every c in 0..circuit_count {
    volumes[c] == if @on_air.has(u8(c)) { 100 } else { 0 }
  }
}

pub fn Roster.broadcast_volumes(self) -> Volumes {
  claim @is_just_on_air(result)

  var volumes: Volumes = [0; circuit_count]
  for circuit in @on_air { volumes[circuit] = 100 }
  volumes
}
