// Reads and writes datagrams. Each begins with "TB", the protocol's version and a byte for its
// kind.
import cursor { Cursor }
import ./audio { Frame, PersonId, Route, Samples, circuit_count, frame_size }
import ./cookie
import ./mixer { Volume, Volumes }
import ./studio { Refusal, Session, session_key_size }

const prefix: [u8; 3] = ['T', 'B', 1]

// The most that UDP carries in one Ethernet frame. Every datagram of the protocol is smaller.
pub const max_datagram_size = 1472

pub type Request = hello | join(cookie: List<u8>, token: Text) | command(Session, Command)

pub type Command =
  | keep_alive
  | leave
  | subscribe(revision: Size, volumes: Volumes)
  | talk(number: Size, frame: Frame)

pub type Reply =
  | cookie(List<u8>)
  | welcome(Session)
  | subscribed(revision: Size)
  | mix(session: Session, tick: Size, samples: Samples)
  | refused(Refusal)

type Malformed {}

// Returns none for anything but exactly one well-formed request.
pub fn decode(datagram: [u8]) -> Request? {
  // A private datagram is never read as a frame for a circuit, or for another host.
  claim if datagram.get(3) == 0x07 and result is some(request) {
    request is :command(_, :talk(_, frame))
      and frame.route is :private(host)
      and datagram.get(29) == host
  }

  var fields = cursor.new(try datagram.strip_prefix(prefix))
  request = read_request(edit fields) catch _ { return none }
  if fields.is_at_end() { request } else { none }
}

fn read_request(edit fields: Cursor) -> Request {
  match fields.u8() {
    0x01 => {
      // The padding makes a hello as large as its reply, so forging one amplifies nothing.
      _ = fields.bytes(cookie.size)
      :hello
    }
    0x02 => {
      given_cookie = fields.bytes(cookie.size)
      token = fields.bytes(fields.remaining()).utf8() else fail Malformed {}
      :join(given_cookie, token)
    }
    0x03 => :command(read_session(edit fields), :keep_alive)
    0x04 => :command(read_session(edit fields), :leave)
    0x05 => :command(read_session(edit fields), read_subscribe(edit fields))
    0x06 => :command(read_session(edit fields), read_talk(edit fields, read_circuits))
    0x07 => :command(read_session(edit fields), read_talk(edit fields, read_private))
    else => fail Malformed {}
  }
}

fn read_person(edit fields: Cursor) -> PersonId { PersonId.of(fields.u8()) else fail Malformed {} }

fn read_session(edit fields: Cursor) -> Session {
  Session { person: read_person(edit fields), key: copy fields.bytes(session_key_size) }
}

fn read_number(edit fields: Cursor) -> Size { Size.of(fields.be64()) else fail Malformed {} }

fn read_subscribe(edit fields: Cursor) -> Command {
  revision = read_number(edit fields)
  var volumes: Volumes = [0; circuit_count]
  for edit volume in volumes { volume = Volume.of(fields.u8()) else fail Malformed {} }
  :subscribe(revision, volumes)
}

fn read_circuits(edit fields: Cursor) -> Route {
  mask = fields.be32()
  var circuits = [false; circuit_count]
  for circuit in 0..circuit_count { circuits[circuit] = ((mask >> circuit) & 1) == 1 }
  :circuits(circuits)
}

fn read_private(edit fields: Cursor) -> Route { :private(read_person(edit fields)) }

fn read_talk<E>(edit fields: Cursor, read_route: fn(edit Cursor) -> Route fails E) -> Command {
  number = read_number(edit fields)
  route = read_route(edit fields)
  var samples: Samples = [0; frame_size]
  for edit sample in samples { sample = i16.wrap(fields.be16()) }
  :talk(number, Frame { route, samples })
}

pub fn encode(reply: Reply) -> List<u8> {
  var datagram = copy prefix[..]
  match reply {
    :cookie(bytes) => {
      datagram.push(0x81)
      datagram.extend(bytes)
    }
    :welcome(session) => {
      datagram.push(0x82)
      put_session(edit datagram, session)
    }
    :subscribed(revision) => {
      datagram.push(0x83)
      datagram.put_be64(u64(revision))
    }
    :mix(session, tick, samples) => {
      datagram.push(0x84)
      put_session(edit datagram, session)
      datagram.put_be64(u64(tick))
      for sample in samples { datagram.put_be16(u16.wrap(sample)) }
    }
    :refused(refusal) => datagram.extend([0xff, refusal.code])
  }

  datagram
}

fn put_session(edit datagram: List<u8>, session: Session) {
  datagram.push(session.person)
  datagram.extend(session.key)
}
