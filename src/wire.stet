// Reads and writes datagrams. Each begins with "TB", the protocol's version and a byte for its
// kind.
import cursor { Cursor }
import ./audio { PersonId }
import ./cookie
import ./studio { Refusal, Session, session_key_size }

const prefix: [u8; 3] = ['T', 'B', 1]

// The most that UDP carries in one Ethernet frame. Every datagram of the protocol is smaller.
pub const max_datagram_size = 1472

pub type Request = hello | join(cookie: List<u8>, token: Text) | command(Session, Command)
pub type Command = keep_alive | leave

pub type Reply = cookie(List<u8>) | welcome(Session) | refused(Refusal)

type Malformed {}

// Returns none for anything but exactly one well-formed request.
pub fn decode(datagram: [u8]) -> Request? {
  var fields = cursor.new(try datagram.strip_prefix(prefix))
  request = read_request(edit fields) catch _ { return none }
  if fields.is_at_end() { request } else { none }
}

fn read_request(edit fields: Cursor) -> Request {
  match fields.u8() {
    0x01 => {
      // The padding makes a hello as large as its reply, so forging one amplifies nothing.
      _ = fields.bytes(cookie.size)
      :hello
    }
    0x02 => {
      given_cookie = fields.bytes(cookie.size)
      token = fields.bytes(fields.remaining()).utf8() else fail Malformed {}
      :join(given_cookie, token)
    }
    0x03 => :command(read_session(edit fields), :keep_alive)
    0x04 => :command(read_session(edit fields), :leave)
    else => fail Malformed {}
  }
}

fn read_person(edit fields: Cursor) -> PersonId { PersonId.of(fields.u8()) else fail Malformed {} }

fn read_session(edit fields: Cursor) -> Session {
  Session { person: read_person(edit fields), key: copy fields.bytes(session_key_size) }
}

pub fn encode(reply: Reply) -> List<u8> {
  var datagram = copy prefix[..]
  match reply {
    :cookie(bytes) => {
      datagram.push(0x81)
      datagram.extend(bytes)
    }
    :welcome(session) => {
      datagram.push(0x82)
      put_session(edit datagram, session)
    }
    :refused(refusal) => datagram.extend([0xff, refusal.code])
  }

  datagram
}

fn put_session(edit datagram: List<u8>, session: Session) {
  datagram.push(session.person)
  datagram.extend(session.key)
}
