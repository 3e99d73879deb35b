// Getting and setting the circuits that each person may talk on and listen to.
part of studio

// A patch as it's now in force, and whether its person has a session.
pub data PatchStatus { person: PersonId, patch: Patch, is_joined: Bool }

spec fn Studio.is_status_of(self, person: PersonId, status: PatchStatus) -> Bool {
  status.person == person
    and @patches.get(person) == status.patch
    and status.is_joined == @members.has(person)
}

table may_get_patch(role: Role, is_own: Bool) -> Bool {
  :producer       | _    => true
  :host or :guest | true => true
  _               | _    => false
}

pub fn Studio.get_patch(self, caller: Caller, person: PersonId) -> PatchStatus {
  spec role = @members.get(caller.id)?.ear.role
  claim if role != :producer and (role == :broadcast or person != caller.id) {
    fails :not_allowed
  } else if not @roster.gives_patch(person) {
    fails :no_such_patch
  } else {
    succeeds and @is_status_of(person, result)
  }

  if not may_get_patch(@member(caller).ear.role, person == caller.id) { fail Refusal.not_allowed }
  patch = @patches.get(person) else fail Refusal.no_such_patch
  PatchStatus { person, patch, is_joined: @members.has(person) }
}

// Replaces a patch only if the new one has the very next revision. So a repeat changes nothing, and
// nor does a set from a producer whom another has beaten.
pub fn Studio.set_patch(edit self, caller: Caller, person: PersonId, patch: Patch) -> PatchStatus {
  claim if (old @members).get(caller.id)?.ear.role != :producer {
    fails :not_allowed
  } else if not @roster.gives_patch(person) {
    fails :no_such_patch
  } else {
    succeeds and @is_status_of(person, result)
  }

  claim identical(self, Studio { ..old self, patches: @patches })
  claim every id, before in old @patches {
    is_replaced = succeeds and id == person and patch.revision == before.revision + 1
    @patches.get(id) == if is_replaced { patch } else { before }
  }

  // A revision is never used again, so no copy of a set that was applied or beaten can undo a cut.
  claim every id, before in old @patches {
    @patches[id] == before or before.revision < @patches[id].revision <= patch.revision
  }

  if @member(caller).ear.role != :producer { fail Refusal.not_allowed }
  edit current = @patches.get(person) else fail Refusal.no_such_patch
  if patch.revision == current.revision + 1 { current = patch }
  @get_patch(caller, person)
}

// A broadcast has no patch, and never talks.
fn Studio.talk_circuits(self, id: PersonId) -> Circuits {
  @patches.get(id)?.talk else audio.no_circuits
}

// A broadcast's volumes alone say what it carries.
fn Studio.listen_circuits(self, id: PersonId) -> Circuits {
  @patches.get(id)?.listen else audio.all_circuits
}
