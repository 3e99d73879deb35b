// Reads and writes datagrams. Each begins with "TB", the protocol's version and a byte for its
// kind.
import cursor { Cursor }
import ./audio { Circuits, Frame, Patch, PersonId, Route, Samples, circuit_count, frame_size }
import ./cookie
import ./mixer { Volume, Volumes }
import ./studio { PatchStatus, Refusal, Session, session_key_size }

const prefix: [u8; 3] = ['T', 'B', 1]

// No UDP datagram is larger, since its length has 16 bits.
pub const max_datagram_size = 65_535

pub type Request = hello | join(cookie: List<u8>, token: Text) | command(Session, Command)

pub type Command =
  | keep_alive
  | leave
  | subscribe(revision: Size, volumes: Volumes)
  | talk(number: Size, frame: Frame)
  | set_patch(person: PersonId, patch: Patch)
  | get_patch(person: PersonId)
  | listen_in(revision: Size, person: PersonId)

pub type Reply =
  | cookie(List<u8>)
  | welcome(Session)
  | subscribed(revision: Size)
  | mix(session: Session, tick: Size, samples: Samples)
  | patch(PatchStatus)
  | refused(Refusal)

type Malformed {}

spec fn are_bits_of(circuits: Circuits, mask: u32) -> Bool {
  every c in 0..circuit_count { circuits[c] == (((mask >> c) & 1) == 1) }
}

spec fn sample_at(bytes: [u8], at: Int) -> Int {
  unsigned = 256 * (bytes.get(at) else 0) + (bytes.get(at + 1) else 0)
  if unsigned < 32_768 { unsigned } else { unsigned - 65_536 }
}

spec fn ends_with_samples(bytes: [u8], samples: Samples) -> Bool {
  start = bytes.size - 960
  start >= 0 and every i in 0..480 { samples[i] == sample_at(bytes, start + 2 * i) }
}

// Returns none for anything but exactly one well-formed request.
pub fn decode(datagram: [u8]) -> Request? {
  // A private datagram is never read as a frame for a circuit, or for another host.
  claim if datagram.get(3) == 0x07 and result is some(request) {
    request is :command(_, :talk(_, frame))
      and frame.route is :private(host)
      and datagram.get(29) == host
  }

  // A frame is on just the circuits that its datagram names.
  claim if result is some(:command(_, :talk(_, frame))) and frame.route is :circuits(circuits) {
    datagram.get(3) == 0x06 and datagram.be32(29) is some(mask) and are_bits_of(circuits, mask)
  }

  // Its sender, number and samples are the datagram's too.
  claim if result is some(:command(session, :talk(number, frame))) {
    datagram.get(4) == session.person
      and datagram.be64(21) == u64(number)
      and ends_with_samples(datagram, frame.samples)
  }

  // Only a set is read as one, and it has its datagram's sender, person, revision and lists.
  claim if result is some(:command(session, :set_patch(person, patch))) {
    datagram.get(3) == 0x08
      and datagram.get(4) == session.person
      and datagram.get(21) == person
      and datagram.be64(22) == u64(patch.revision)
      and (datagram.be32(30) is some(talk) and are_bits_of(patch.talk, talk))
      and (datagram.be32(34) is some(listen) and are_bits_of(patch.listen, listen))
  }

  // The same goes for a listen in.
  claim if result is some(:command(session, :listen_in(revision, person))) {
    datagram.get(3) == 0x0a
      and datagram.get(4) == session.person
      and datagram.be64(21) == u64(revision)
      and datagram.get(29) == person
  }

  var fields = cursor.new(try datagram.strip_prefix(prefix))
  request = read_request(edit fields) catch _ { return none }
  if fields.is_at_end() { request } else { none }
}

fn read_request(edit fields: Cursor) -> Request {
  match fields.u8() {
    0x01 => {
      // The padding makes a hello as large as its reply, so forging one amplifies nothing.
      _ = fields.bytes(cookie.size)
      :hello
    }
    0x02 => {
      given_cookie = fields.bytes(cookie.size)
      token = fields.bytes(fields.remaining()).utf8() else fail Malformed {}
      :join(given_cookie, token)
    }
    0x03 => :command(read_session(edit fields), :keep_alive)
    0x04 => :command(read_session(edit fields), :leave)
    0x05 => :command(read_session(edit fields), read_subscribe(edit fields))
    0x06 => :command(read_session(edit fields), read_talk(edit fields, read_on_circuits))
    0x07 => :command(read_session(edit fields), read_talk(edit fields, read_private))
    0x08 => :command(read_session(edit fields), read_set_patch(edit fields))
    0x09 => :command(read_session(edit fields), :get_patch(read_person(edit fields)))
    0x0a => :command(read_session(edit fields), read_listen_in(edit fields))
    else => fail Malformed {}
  }
}

fn read_person(edit fields: Cursor) -> PersonId { PersonId.of(fields.u8()) else fail Malformed {} }

fn read_session(edit fields: Cursor) -> Session {
  Session { person: read_person(edit fields), key: copy fields.bytes(session_key_size) }
}

fn read_number(edit fields: Cursor) -> Size { Size.of(fields.be64()) else fail Malformed {} }

fn read_subscribe(edit fields: Cursor) -> Command {
  revision = read_number(edit fields)
  var volumes: Volumes = [0; circuit_count]
  for edit volume in volumes { volume = Volume.of(fields.u8()) else fail Malformed {} }
  :subscribe(revision, volumes)
}

fn read_listen_in(edit fields: Cursor) -> Command {
  revision = read_number(edit fields)
  :listen_in(revision, read_person(edit fields))
}

fn read_circuits(edit fields: Cursor) -> Circuits {
  mask = fields.be32()
  var circuits = [false; circuit_count]
  for circuit in 0..circuit_count { circuits[circuit] = ((mask >> circuit) & 1) == 1 }
  circuits
}

fn read_set_patch(edit fields: Cursor) -> Command {
  person = read_person(edit fields)
  revision = read_number(edit fields)
  talk = read_circuits(edit fields)
  listen = read_circuits(edit fields)
  :set_patch(person, Patch { revision, talk, listen })
}

fn read_on_circuits(edit fields: Cursor) -> Route { :circuits(read_circuits(edit fields)) }

fn read_private(edit fields: Cursor) -> Route { :private(read_person(edit fields)) }

fn read_talk<E>(edit fields: Cursor, read_route: fn(edit Cursor) -> Route fails E) -> Command {
  number = read_number(edit fields)
  route = read_route(edit fields)
  :talk(number, Frame { route, samples: read_samples(edit fields) })
}

fn read_samples(edit fields: Cursor) -> Samples {
  spec bytes = old fields.rest
  claim succeeds == (bytes.size >= 960)
  claim if succeeds {
    fields.rest == bytes[960..] and every i in 0..480 { result[i] == sample_at(bytes, 2 * i) }
  }

  var samples: Samples = [0; frame_size]
  for done in 0..frame_size {
    invariant 2 * done <= bytes.size and fields.rest == bytes[2 * done..]

    samples[done] = i16.wrap(fields.be16())
  }

  samples
}

pub fn encode(reply: Reply) -> List<u8> {
  // A mix's samples go out unchanged, so a clamped one doesn't wrap around on the wire.
  claim if reply is :mix(_, _, samples) {
    result.size == 989 and ends_with_samples(result, samples)
  }

  var datagram = copy prefix[..]
  match reply {
    :cookie(bytes) => {
      datagram.push(0x81)
      datagram.extend(bytes)
    }
    :welcome(session) => {
      datagram.push(0x82)
      put_session(edit datagram, session)
    }
    :subscribed(revision) => {
      datagram.push(0x83)
      datagram.put_be64(u64(revision))
    }
    :mix(session, tick, samples) => {
      datagram.push(0x84)
      put_session(edit datagram, session)
      datagram.put_be64(u64(tick))
      put_samples(edit datagram, samples)
    }
    :patch(status) => {
      datagram.extend([0x85, status.person])
      datagram.put_be64(u64(status.patch.revision))
      datagram.put_be32(mask_of(status.patch.talk))
      datagram.put_be32(mask_of(status.patch.listen))
      datagram.push(if status.is_joined { 1 } else { 0 })
    }
    :refused(refusal) => datagram.extend([0xff, refusal.code])
  }

  datagram
}

fn mask_of(circuits: Circuits) -> u32 {
  var mask: u32 = 0
  for circuit in 0..circuit_count {
    if circuits[circuit] { mask |= 1 << circuit }
  }

  mask
}

fn put_session(edit datagram: List<u8>, session: Session) {
  datagram.push(session.person)
  datagram.extend(session.key)
}

fn put_samples(edit datagram: List<u8>, samples: Samples) {
  spec start = old datagram.size
  claim datagram.size == start + 960 and ends_with_samples(datagram, samples)

  for done, sample in samples {
    invariant datagram.size == start + 2 * done
    invariant every i in 0..done { samples[i] == sample_at(datagram, start + 2 * i) }

    datagram.put_be16(u16.wrap(sample))
  }
}
