// A sender's address can be forged, and a session is sent a hundred large datagrams a second. So a
// client first has to send back a cookie, which shows that it receives what's sent to its address.
// Cookies are signed and not stored, so strangers can't use up the server's memory.
import clock
import sha256

pub const size = 40
const lifetime = 10s

pub type Signer { key: secret [u8; 32] }

pub fn Signer.new() -> Signer { Signer { key: clock.random_key() } }

// `now` is the time since the server started.
pub fn Signer.issue(self, address: Str, now: Duration) -> List<u8> {
  stamp = u64.wrap(now.micros()).be_bytes()
  signature = reveal sha256.sign(@key, concat([stamp, address])).to_send()
  concat([stamp, signature])
}

// Returns when the cookie was issued, or none if it's forged, expired or for another address.
pub fn Signer.verify(self, cookie: [u8], address: Str, now: Duration) -> Duration? {
  issued_at = try Duration.checked_from_micros(try Int.of(try cookie.be64(0)))
  is_genuine = sha256.constant_time_eq(cookie, @issue(address, issued_at))
  if is_genuine and now - issued_at <= lifetime { issued_at } else { none }
}

test "a cookie is good for ten seconds, at one address of one server" {
  signer = Signer { key: [1; 32] }
  cookie = signer.issue("10.0.0.1:5000", 3s)
  expect cookie.size == size
  expect signer.verify(cookie, "10.0.0.1:5000", 13s) == 3s
  expect signer.verify(cookie, "10.0.0.1:5000", 13s + 1us) is none
  expect signer.verify(cookie, "10.0.0.1:5001", 3s) is none
  expect Signer { key: [2; 32] }.verify(cookie, "10.0.0.1:5000", 3s) is none
}

test "a cookie with any byte changed is refused" {
  signer = Signer { key: [1; 32] }
  var cookie = signer.issue("10.0.0.1:5000", 3s)
  cookie[each(0..size)] ^= 1
  expect signer.verify(cookie, "10.0.0.1:5000", 4s) is none
}
