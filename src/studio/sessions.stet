// Joining and leaving, and checking that a request comes from a session.
part of studio

const session_timeout = 5s

// A client shows this in every request after it has joined.
pub data Session { person: PersonId, key: SessionKey }
pub const session_key_size = 16
pub type SessionKey = List<u8> where it.size == session_key_size

// Where a person joined from. `hello_at` is when their cookie was issued, which tells a repeated
// or delayed join from a new one.
pub data Login<Address> { address: Address, hello_at: Duration }

// Nothing is left over from an earlier session.
spec fn Member.is_fresh(self) -> Bool {
  @subscription_revision is none
    and identical(@circuit_frames, jitter.Buffer())
    and identical(@private_frames, jitter.Buffer())
    and @ear.duck_ticks_left == 0
    and @ear.follows is none
    and (@ear.role == :broadcast or every volume in @ear.volumes { volume == 0 })
}

spec fn Studio.is_joined_by<Address: Equal>(self, id: PersonId, login: Login<Address>) -> Bool {
  @members.get(id) is some(member) and member.login == login
}

// Whether a login is newer than that person's latest, and than anyone's latest at that address.
spec fn Studio.is_newest<Address: Equal>(self, id: PersonId, login: Login<Address>) -> Bool {
  every other_id, other in @latest_logins {
    other.hello_at < login.hello_at or (other_id != id and other.address != login.address)
  }
}

// Starts a session, which replaces any other of this person's or at this address. So a device that
// rejoins as the broadcast isn't still sent a host's private talkback.
pub fn Studio.join<Address: Equal + Plain>(
  edit self,
  person: Person,
  login: Login<Address>,
  key: SessionKey,
  now: Duration,
) -> Session {
  proved require @roster.people.has(person)

  spec is_repeat = (old self).is_joined_by(person.id, login)
  claim succeeds == (is_repeat or (old self).is_newest(person.id, login))
  claim if fails { fails :bad_cookie and identical(self, old self) }
  claim if succeeds {
    result.person == person.id
      and @members.get(person.id) is some(member)
      and member.key == result.key
      and if is_repeat {
        identical(member, Member { ..(old @members)[person.id], last_heard_at: now })
      } else {
        identical(member.login, login)
          and member.key == key
          and member.ear.role == person.role
          and member.last_heard_at == now
          and member.is_fresh()
      }
  }

  // A delayed join never disturbs a newer session, and no join disturbs a bystander's.
  claim every id, member in old @members {
    is_bystander = id != person.id and member.login.address != login.address
    if is_bystander or member.login.hello_at > login.hello_at {
      @members.get(id) is some(kept) and identical(kept, member)
    }
  }

  // Nobody else is let in, or has their login forgotten.
  claim every id, _ in @members { id == person.id or (old @members).has(id) }
  claim every id: PersonId {
    id == person.id or identical(@latest_logins.get(id), (old @latest_logins).get(id))
  }

  if edit @members.get(person.id) is some(member) and member.login == login {
    member.last_heard_at = now
    return Session { person: person.id, key: member.key }
  }

  for id, latest in @latest_logins {
    is_replaced = id == person.id or latest.address == login.address
    if is_replaced and latest.hello_at >= login.hello_at { fail Refusal.bad_cookie }
  }

  var ear = Ear(person.id, person.role)
  if person.role == :broadcast { ear.subscribe(@roster.broadcast_volumes()) }
  @members.retain((_, member) => member.login.address != login.address)
  @members[person.id] = Member { login, key, last_heard_at: now, ear }
  @latest_logins[person.id] = login
  Session { person: person.id, key }
}

// A member whose session has just been checked. Everything that a member does needs one.
pub check Caller { pub id: PersonId }

// Checks a request's session, and keeps that session alive.
pub fn Studio.authenticate<Address: Equal>(
  edit self,
  session: Session,
  sender: Address,
  now: Duration,
) -> Caller {
  claim succeeds
    == ((old @members).get(session.person) is some(joined)
      and joined.login.address == sender
      and joined.key == session.key)
  claim if succeeds { result.id == session.person }

  // A wrong guess changes nothing, and its refusal doesn't say which part was wrong.
  claim if fails { fails :no_session and identical(self, old self) }
  claim @has_same_others(old self, session.person)
  claim if succeeds {
    identical(@members[session.person], Member {
      ..(old @members)[session.person],
      last_heard_at: now,
    })
  }

  edit member = @members.get(session.person) else fail Refusal.no_session
  is_genuine = member.login.address == sender and sha256.constant_time_eq(member.key, session.key)
  if not is_genuine { fail Refusal.no_session }

  member.last_heard_at = now
  Caller { id: session.person }
}

pub fn Studio.leave(edit self, caller: Caller) {
  claim not @members.has(caller.id) and @has_same_others(old self, caller.id)

  _ = @members.swap_remove(caller.id)
}

// Ends the sessions of those who have sent nothing for too long, and returns who they were.
pub fn Studio.expire_sessions(edit self, now: Duration) -> List<PersonId> {
  claim every id: PersonId {
    if (old @members).get(id) is some(member) and now - member.last_heard_at < 5s {
      identical(@members.get(id), (old @members).get(id))
    } else {
      not @members.has(id)
    }
  }

  expired = @members.filter_map((id, member) => {
    if now - member.last_heard_at >= session_timeout { id } else { none }
  })

  for done, id in expired {
    invariant every other: PersonId {
      if expired[..done].has(other) {
        not @members.has(other)
      } else {
        identical(@members.get(other), (old @members).get(other))
      }
    }

    _ = @members.swap_remove(id)
  }

  expired
}
