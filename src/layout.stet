// A program file is a dialect's signature, any number of lines, and an end marker. A line is:
//
//   2 bytes   its number, high byte first
//   1 byte    the length of its body
//   the rest  its body

pub const line_header_size = 3
pub const max_body_size = 255

// This stands where a line's number would.
pub const end_marker: u16 = 0xFFFF
