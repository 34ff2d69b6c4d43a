// Room at the end of a record that one core edits, which keeps the next core's out of its cache
// lines.

pub type Padding = [u64; 16]

pub const blank_padding: Padding = [0; 16]
