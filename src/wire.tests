fn zeros(kind: u8, size: Int) -> List<u8> { concat([prefix, [kind], List.filled(size - 4, u8(0))]) }

test "a request with a byte too few or too many is ignored" {
  (kind, size) = each(
    (0x01, 44),
    (0x03, 21),
    (0x04, 21),
    (0x05, 61),
    (0x06, 993),
    (0x07, 990),
    (0x08, 38),
    (0x09, 22),
    (0x0a, 30),
  )
  expect decode(zeros(u8(kind), size)) is not none
  expect decode(zeros(u8(kind), size + 1)) is none
  for shorter in 4..size { expect decode(zeros(u8(kind), shorter)) is none }
}

test "a request with a number out of range is ignored" {
  // These are the version, the sender's id, the top byte of the frame's number, and the host's id.
  (offset, value) = each((2, 2), (4, 128), (21, 0xff), (29, 128))
  var datagram = zeros(0x07, 990)
  datagram[offset] = u8(value)
  expect decode(datagram) is none
}

test "a set, get or listen in with its person or revision out of range is ignored" {
  (kind, size, offset) =
    each((0x08, 38, 21), (0x08, 38, 22), (0x09, 22, 21), (0x0a, 30, 21), (0x0a, 30, 29))
  var datagram = zeros(u8(kind), size)
  datagram[offset] = 128
  expect decode(datagram) is none
}

test "no damage turns a private frame into a public one" (damage: List<(u8, u8)>) {
  var datagram = zeros(0x07, 990)
  for (offset, value) in damage { datagram[offset] = value }
  if decode(datagram) is some(:command(_, :talk(_, frame))) { expect frame.route is :private(_) }
}
