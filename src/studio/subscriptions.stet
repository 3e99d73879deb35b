// What a member has chosen to hear: circuits at their own volumes, or someone else's earpiece.
part of studio

type Choice = own(Volumes) | same_as(PersonId)

// A choice that's repeated or overtaken changes nothing. Returns the revision that's now in force.
fn Member.choose(edit self, revision: Size, choice: Choice) -> Size {
  proved require choice is :own(_) or @ear.role == :producer

  if @subscription_revision is some(in_force) and revision <= in_force { return in_force }
  match choice {
    :own(volumes) => @ear.subscribe(volumes)
    :same_as(person) => @ear.listen_in(person)
  }

  @subscription_revision = revision
  revision
}

// Replaces all of the caller's volumes and ends any listening in, unless a later revision has
// overtaken this one. Returns the revision that's now in force.
pub fn Studio.subscribe(edit self, caller: Caller, revision: Size, volumes: Volumes) -> Size {
  claim succeeds == ((old @members).get(caller.id)?.ear.role != :broadcast)
  claim if fails { fails :not_allowed and identical(self, old self) }
  claim @has_same_others(old self, caller.id)
  claim if succeeds and (old @members).get(caller.id) is some(before) {
    member = @members[caller.id]
    current: Int = before.subscription_revision else -1
    result == max(revision, current)
      and member.ear.volumes == (if revision > current { volumes } else { before.ear.volumes })
      and member.ear.follows == (if revision > current { none } else { before.ear.follows })
      and member.ear.duck_ticks_left == before.ear.duck_ticks_left
      and identical(member, Member { ..before, ear: member.ear, subscription_revision: result })
  }

  edit member = @member(caller)
  if member.ear.role == :broadcast { fail Refusal.not_allowed }
  member.choose(revision, :own(volumes))
}

// Takes the place of a subscribe, and likewise returns the revision that's now in force.
pub fn Studio.listen_in(edit self, caller: Caller, revision: Size, person: PersonId) -> Size {
  claim if (old @members).get(caller.id)?.ear.role != :producer {
    fails :not_allowed
  } else if @roster.gives_role(person, :host) or @roster.gives_role(person, :guest) {
    succeeds
  } else {
    fails :no_such_ear
  }

  claim if fails { identical(self, old self) }
  claim @has_same_others(old self, caller.id)
  claim if succeeds and (old @members).get(caller.id) is some(before) {
    member = @members[caller.id]
    current: Int = before.subscription_revision else -1
    result == max(revision, current)
      and member.ear.follows == (if revision > current { person } else { before.ear.follows })
      and identical(member, Member { ..before, ear: member.ear, subscription_revision: result })
  }

  edit member = @member(caller)
  if member.ear.role != :producer { fail Refusal.not_allowed }
  if not @roster.is_host_or_guest(person) { fail Refusal.no_such_ear }
  member.choose(revision, :same_as(person))
}
