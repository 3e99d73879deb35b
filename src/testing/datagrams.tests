// Builds and reads datagrams as PROTOCOL.md says. It mustn't use src/wire.stet, or the tests
// wouldn't notice a change to the protocol.

pub const all_32: u32 = 0xffff_ffff

pub fn packet(kind: u8, body: [u8]) -> List<u8> { concat(["TB", [1, kind], body]) }

pub fn hello() -> List<u8> { packet(0x01, [0; 40]) }

pub fn steady(level: i16) -> List<u8> {
  List.filled_by(960, i => u16.wrap(level).be_bytes()[i % 2])
}

pub fn patch_fields(person: u8, revision: u64, talk: u32, listen: u32) -> List<u8> {
  concat([[person], revision.be_bytes(), talk.be_bytes(), listen.be_bytes()])
}

pub fn refusal(code: u8) -> List<u8> { packet(0xff, [code]) }

pub fn subscribed(revision: u64) -> List<u8> { packet(0x83, revision.be_bytes()) }

pub fn patch_reply(person: u8, revision: u64, talk: u32, listen: u32, joined: u8 = 1) -> List<u8> {
  packet(0x85, concat([patch_fields(person, revision, talk, listen), [joined]]))
}

pub fn revision_in(reply: [u8]) -> u64 { reply.be64(5) else panic("the reply isn't a patch") }

pub fn is_mix(datagram: [u8]) -> Bool { datagram.starts_with(packet(0x84, [])) }
