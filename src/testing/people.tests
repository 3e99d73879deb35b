// The six people in most tests: the broadcast, the hosts Ann and Bob, the guest Gus, and the
// producers Pat and Sam.
pub const air_id: u8 = 0
pub const ann_id: u8 = 1
pub const bob_id: u8 = 2
pub const gus_id: u8 = 3
pub const pat_id: u8 = 4
pub const sam_id: u8 = 5
