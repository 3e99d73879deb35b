// What a member has chosen to hear: circuits at their own volumes, or someone else's earpiece.
part of studio

// Returns the revision that's in force, unless this one is higher.
fn Member.overtaking_revision(self, revision: Size) -> Size? {
  current = try @subscription_revision
  if current >= revision { current } else { none }
}

// Replaces all of the caller's volumes and ends any listening in, unless a later revision has
// overtaken this one. Returns the revision that's now in force.
pub fn Studio.subscribe(edit self, caller: Caller, revision: Size, volumes: Volumes) -> Size {
  claim succeeds == ((old @members).get(caller.id)?.ear.role != :broadcast)
  claim if fails { fails :not_allowed and identical(self, old self) }
  claim @has_same_others(old self, caller.id)
  claim if succeeds and (old @members).get(caller.id) is some(before) {
    member = @members[caller.id]
    current: Int = before.subscription_revision else -1
    result == max(revision, current)
      and member.ear.volumes == (if revision > current { volumes } else { before.ear.volumes })
      and member.ear.follows == (if revision > current { none } else { before.ear.follows })
      and member.ear.duck_ticks_left == before.ear.duck_ticks_left
      and identical(member, Member { ..before, ear: member.ear, subscription_revision: result })
  }

  edit member = @member(caller)
  if member.ear.role == :broadcast { fail Refusal.not_allowed }
  if member.overtaking_revision(revision) is some(current) { return current }

  member.ear.subscribe(volumes)
  member.subscription_revision = revision
  revision
}

// Takes the place of a subscribe, and likewise returns the revision that's now in force.
pub fn Studio.listen_in(edit self, caller: Caller, revision: Size, person: PersonId) -> Size {
  claim if (old @members).get(caller.id)?.ear.role != :producer {
    fails :not_allowed
  } else if @roster.gives_role(person, :host) or @roster.gives_role(person, :guest) {
    succeeds
  } else {
    fails :no_such_ear
  }

  claim if fails { identical(self, old self) }
  claim @has_same_others(old self, caller.id)
  claim if succeeds and (old @members).get(caller.id) is some(before) {
    member = @members[caller.id]
    current: Int = before.subscription_revision else -1
    result == max(revision, current)
      and member.ear.follows == (if revision > current { person } else { before.ear.follows })
      and identical(member, Member { ..before, ear: member.ear, subscription_revision: result })
  }

  if @member(caller).ear.role != :producer { fail Refusal.not_allowed }
  if not @roster.is_host_or_guest(person) { fail Refusal.no_such_ear }

  edit member = @member(caller)
  if member.overtaking_revision(revision) is some(current) { return current }

  member.ear.listen_in(person)
  member.subscription_revision = revision
  revision
}
