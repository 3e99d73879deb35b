// Who has joined, and what each of them may do. Nothing here waits or uses the network.
import sha256
import ./audio { PersonId }
import ./roster { Person }

// A client shows this in every request after it has joined.
pub data Session { person: PersonId, key: SessionKey }
pub const session_key_size = 16
pub type SessionKey = List<u8> where it.size == session_key_size

// The codes are the protocol's.
pub table Refusal | code: u8 {
  bad_cookie      | 1
  bad_token       | 2
  try_later       | 3
  no_session      | 4
}

// Where a person joined from. `hello_at` is when their cookie was issued, which tells a repeated
// or delayed join from a new one.
pub data Login<Address> { address: Address, hello_at: Duration }

type Member<Address> { login: Login<Address>, key: SessionKey }

// The server's addresses are net.Peers, which tests can't make.
pub type Studio<Address> { members: Map<PersonId, Member<Address>> = Map() }

pub fn Studio.new<Address>() -> Studio<Address> { Studio {} }

// Starts a session, which replaces any other of this person's or at this address. So a device that
// rejoins as the broadcast isn't still sent a host's private talkback.
pub fn Studio.join<Address: Equal + Plain>(
  edit self,
  person: Person,
  login: Login<Address>,
  key: SessionKey,
) -> Session {
  if @members.get(person.id) is some(member) and member.login == login {
    return Session { person: person.id, key: member.key }
  }

  for id, member in @members {
    is_replaced = id == person.id or member.login.address == login.address
    if is_replaced and member.login.hello_at >= login.hello_at { fail Refusal.bad_cookie }
  }

  @members.retain((_, member) => member.login.address != login.address)
  @members[person.id] = Member { login, key }
  Session { person: person.id, key }
}

// A member whose session has just been checked. Everything that a member does needs one.
pub check Caller { pub id: PersonId }

pub fn Studio.authenticate<Address: Equal>(self, session: Session, sender: Address) -> Caller {
  member = @members.get(session.person) else fail Refusal.no_session
  is_genuine = member.login.address == sender and sha256.constant_time_eq(member.key, session.key)
  if not is_genuine { fail Refusal.no_session }

  Caller { id: session.person }
}

pub fn Studio.leave(edit self, caller: Caller) { _ = @members.swap_remove(caller.id) }
