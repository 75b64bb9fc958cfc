// A program file is a dialect's signature, any number of lines, and an end marker. A line is:
//
//   2 bytes   its number, high byte first
//   1 byte    the length of its body
//   the rest  its body

pub const line_header_size = 3
pub const max_body_size = 255

// This stands where a line's number would.
pub const end_marker: u16 = 0xFFFF

// Whether the bytes stop before the line or the end marker that they start with does.
pub fn is_cut_short(bytes: [u8]) -> Bool {
  claim if result { bytes.size < line_header_size + max_body_size }

  match bytes {
    [0xFF, 0xFF, ..] => false
    [_, _, length, ..] => bytes.size < line_header_size + Int(length)
    else => true
  }
}
