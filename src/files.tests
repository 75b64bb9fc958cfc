// Builds the parts of a program file for tests, as README.md gives them, and without layout.stet.

pub const end_bytes: [u8] = [0xFF, 0xFF]

// A line that's cut short has a length that counts `missing` bytes more than its body.
pub fn line_bytes(number: Int, body: [u8], missing: Int = 0) -> List<u8> {
  concat([u16(number).be_bytes(), [u8(body.size + missing)], body])
}
