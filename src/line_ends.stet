// The rules on where a listing's lines end: a CR, a line that's too long, a long comment and a last
// row with no line end. They also decide the line and the column of every mistake.
import ./file_syntax { max_listing_line_size }
import ./mistakes { BadListing, Problem }

const byte_order_mark: [u8] = [0xEF, 0xBB, 0xBF]

// The line that's being read. In a long comment, its start has already gone by.
pub type Cursor { pub readonly line_number: Int = 1, pub readonly is_in_long_comment: Bool = false }

pub fn Cursor.new() -> Cursor { Cursor {} }

pub fn Cursor.next_line(edit self) {
  @line_number += 1
  @is_in_long_comment = false
}

// What a line says, without a byte-order mark or a last CR. A comment says nothing. `line` is
// what's left of the line, up to its line feed or to the end of the input.
pub inline fn Cursor.statement(self, line: [u8]) -> [u8] fails BadListing {
  unmarked = if @line_number == 1 { line.strip_prefix(byte_order_mark) else line } else { line }
  is_comment = @is_in_long_comment or unmarked is [';', ..]
  if without_last_cr(line).find('\r') is some(at) and (is_comment or at < max_listing_line_size) {
    fail @mistake_at(at, :stray_cr)
  }

  if is_comment { return [] }
  if line.size > max_listing_line_size { fail @mistake_at(max_listing_line_size, :line_too_long) }
  without_last_cr(unmarked)
}

fn without_last_cr(line: [u8]) -> [u8] { line.strip_suffix("\r") else line }

// Takes a line whose end hasn't arrived, and returns how many of its bytes needn't be held over.
pub fn Cursor.skip_unended(edit self, line: [u8]) -> Size fails BadListing {
  if line.size <= max_listing_line_size { return 0 }

  // Any line this long is refused unless it's a comment, so there's no need to wait for its end.
  _ = @statement(line)
  @is_in_long_comment = true

  // A CR is held over, since the byte after it decides whether it's a mistake.
  without_last_cr(line).size
}

// Takes a `.bytes` row that has no line feed, since it's the listing's last line. Only its line end
// shows that a row is whole. Any other line that's cut short either loses no bytes or leaves the
// listing without its `.end`.
pub fn Cursor.check_last_row(self, row: [u8]) fails BadListing {
  if not row.ends_with("\r") { fail @mistake_at(row.size, :unfinished_row) }
}

// A mistake at a byte of what's left of this line. All those past the limit share one column.
pub fn Cursor.mistake_at(self, offset: Int, problem: Problem) -> BadListing {
  before = if @is_in_long_comment {
    max_listing_line_size
  } else {
    min(offset, max_listing_line_size)
  }

  BadListing { line: @line_number, column: before + 1, problem }
}
