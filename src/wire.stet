// Reads and writes datagrams. Each begins with "TB", the protocol's version and a byte for its
// kind.
import cursor { Cursor }
import ./cookie

const prefix: [u8; 3] = ['T', 'B', 1]

// The most that UDP carries in one Ethernet frame. Every datagram of the protocol is smaller.
pub const max_datagram_size = 1472

pub type Request = | hello

pub type Reply = | cookie(List<u8>)

type Malformed {}

// Returns none for anything but exactly one well-formed request.
pub fn decode(datagram: [u8]) -> Request? {
  var fields = cursor.new(try datagram.strip_prefix(prefix))
  request = read_request(edit fields) catch _ { return none }
  if fields.is_at_end() { request } else { none }
}

fn read_request(edit fields: Cursor) -> Request {
  match fields.u8() {
    0x01 => {
      // The padding makes a hello as large as its reply, so forging one amplifies nothing.
      _ = fields.bytes(cookie.size)
      :hello
    }
    else => fail Malformed {}
  }
}

pub fn encode(reply: Reply) -> List<u8> {
  var datagram = copy prefix[..]
  match reply {
    :cookie(bytes) => {
      datagram.push(0x81)
      datagram.extend(bytes)
    }
  }

  datagram
}
