// A program file is a dialect's signature, any number of lines, and an end marker. A line is:
//
//   2 bytes   its number, high byte first
//   1 byte    the length of its body
//   the rest  its body

pub const line_header_size = 3
pub const max_body_size = 255
pub const max_stored_line_size = line_header_size + max_body_size

// This stands where a line's number would.
pub const end_marker: u16 = 0xFFFF
pub const end_marker_size = 2

pub data Header { number: u16, length: u8 }

// If `is_cut`, the bytes stop before the line does, and `body` is as much of it as they have.
pub data Line { number: u16, body: [u8], is_cut: Bool } where body.size <= max_body_size

pub inline fn starts_with_end_marker(bytes: [u8]) -> Bool { bytes.be16(0) == end_marker }

// The header that starts at `at`. It's none if the bytes stop in it, or have the end marker there.
pub inline fn header_at(bytes: [u8], at: Size) -> Header? {
  if at > bytes.size - line_header_size { return none }
  number = bytes.load_be16(at)
  if number == end_marker { none } else { Header { number, length: bytes[at + 2] } }
}

// The size of the whole line, with its header.
pub inline fn Header.line_size(self) -> Size { line_header_size + Int(@length) }

// The line that the bytes start with, if they start with a header.
pub inline fn first_line(bytes: [u8]) -> Line? {
  header = try header_at(bytes, 0)
  end = min(header.line_size(), bytes.size)
  Line {
    number: header.number,
    body: bytes[line_header_size..end],
    is_cut: end < header.line_size(),
  }
}

// How many of the bytes it takes, with its header.
pub fn Line.size(self) -> Size { line_header_size + @body.size }

pub fn Line.is_out_of_order(self, last_number: u16?) -> Bool {
  last_number is some(last) and @number <= last
}

// Whether the bytes stop before the line or the end marker that they start with does. This is only
// for claims, so it doesn't share the code above.
pub spec fn is_cut_short(bytes: [u8]) -> Bool {
  claim if result { bytes.size < max_stored_line_size }

  match bytes {
    [0xFF, 0xFF, ..] => false
    [_, _, length, ..] => bytes.size < line_header_size + Int(length)
    else => true
  }
}
