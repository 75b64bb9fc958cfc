// Writes a note for each trick in a line. Notes are comments, so they don't affect the round trip.
import ./file_syntax { adds_comments }
import ./layout { Line }
import ./lister { Lister, are_possible }
import ./modes { Mode, Tables, entry_is_fair }
import ./numbers { leading_number, short_decimal }
import ./syntax { is_printable }

const backspace = 0x08

// With this, a note's line is never too long for `tokenize` to hold whole.
pub const max_note_size = file_syntax.max_listing_line_size - 64

// The tricks that one byte can play. A line gets one note for each kind that it has.
table Trick       | note: Str {
  backspace       | "backspaces hide text, so the screen shows "
  control_code    | "control codes could hide or change what's on the screen"
  keyword_in_text | "a keyword's byte is in a string, a remark or DATA, and wasn't expanded"
  unknown_keyword | "a byte in the code isn't any keyword"
}

// `lister` has to have just listed this line. `last_number` is that of the line before it.
pub inline fn write_notes(
  tables: Tables,
  lister: Lister,
  line: Line,
  last_number: u16?,
  edit out: List<u8>,
) {
  proved require are_possible(lister.modes[..line.body.size])
  proved require lister.final_mode.depth() <= line.body.size
  claim adds_comments(old out, out)

  // Every trick in the body shows up as an escape, and most lines have none.
  if lister.has_hex_escapes or lister.untypable_pieces > 0 {
    note_body(tables, lister, line, edit out)
  }

  if line.is_out_of_order(last_number) {
    write_line_note(line.number, "its number isn't above that of the line before", edit out)
  }
}

fn note_body(tables: Tables, lister: Lister, line: Line, edit out: List<u8>) {
  proved require are_possible(lister.modes[..line.body.size])
  proved require lister.final_mode.depth() <= line.body.size
  claim adds_comments(old out, out)

  modes = lister.modes[..line.body.size]
  false_numbers = note_bytes(tables, line, modes, edit out)
  if lister.final_mode.depth() > 0 and not line.is_cut {
    write_line_note(line.number, "it ends partway through a keyword or a number", edit out)
  }

  // The lister escapes each piece that typing would store differently. A false number is exactly
  // one such piece, since its value is escaped and the digits before that aren't, as in `3{=99}`.
  // It has its own note, so the note on typing is for the other pieces.
  other_pieces = lister.untypable_pieces - false_numbers
  is_untypable = if line.is_cut {
    is_cut_line_untypable(tables, line.body, modes, lister.final_mode, other_pieces)
  } else {
    other_pieces > 0
  }

  if is_untypable {
    write_line_note(line.number, "typing it in would store different bytes", edit out)
  }
}

// Notes each false number and then each kind of Trick, and returns how many numbers were false. One
// inline pass finds both, for the speed of files with notes on most lines.
inline fn note_bytes(tables: Tables, line: Line, modes: [Mode], edit out: List<u8>) -> Size {
  proved require modes.size == line.body.size and are_possible(modes)
  claim adds_comments(old out, out)

  var found = [false; Trick.all.size]
  var false_numbers: Size = 0
  for at, byte in line.body {
    role = tables.role(modes[at], byte)
    if role == :opaque and trick_of(tables, modes[at], byte) is some(trick) {
      found[Int(trick)] = true
    } else if role == :word_number and tables.numbers == :shadowed {
      if note_if_false(line, modes, at - 2, edit out) { false_numbers += 1 }
    }
  }

  for trick in Trick.all {
    if not found[Int(trick)] { continue }
    detail = if trick == :backspace { "|{screen_text(tables, line, modes)}|" } else { "" }
    write_line_note(line.number, trick.note + detail, edit out)
  }

  false_numbers
}

// Notes the embedded number whose marker is at `at`, if its value isn't that of the digits before
// it. Returns whether it did.
inline fn note_if_false(line: Line, modes: [Mode], at: Int, edit out: List<u8>) -> Bool {
  proved require modes.size == line.body.size and 0 <= at <= modes.size - 3
  claim adds_comments(old out, out)

  value = line.body.load_le16(at + 1)
  shown = numeral_on_screen(line.body[..at], modes[..at]) else return false
  if reads_as(shown, value) { return false }
  note = "a number is shown as {shown.utf8_lossy()}, but its value is {value}"
  write_line_note(line.number, note, edit out)
  true
}

// Whether a line that's cut short gets the note on typing. It does if no lost bytes could have made
// it what typing stores. `escaped_pieces` counts the untypable pieces that have no other note.
fn is_cut_line_untypable(
  tables: Tables,
  body: [u8],
  modes: [Mode],
  final_mode: Mode,
  escaped_pieces: Int,
) -> Bool {
  proved require modes.size == body.size and final_mode.depth() <= body.size

  // Lost bytes only bear on the last digits, and on any unfinished piece, which starts at `end`.
  end = body.size - final_mode.depth()
  digits = numeral_on_screen(body[..end], modes[..end]) else []
  embedded = if tables.numbers == :digits { none } else { leading_number(digits) }
  is_in_number = final_mode is :byte_value | :word_low | :word_high

  // If typing would embed those digits, the lister escaped the first, as in `{1}2`. They're judged
  // below, so that one escape doesn't count. Any other is for a piece that no lost byte can mend.
  if escaped_pieces > Int(embedded is not none) { return true }
  if digits.is_empty() and not is_in_number { return false }

  // Typed right after another number, this one would have run into it.
  if modes[..end - digits.size].last() is some(:byte_value | :word_high) { return true }

  // A point could still come and keep the digits as they are, unless a keyword has begun.
  if not is_in_number { return final_mode == :page and embedded is not none }

  // A packed number can't follow a name or digits, and a shadowed one has to repeat its digits.
  if tables.numbers == :packed { return modes[end] != :code }
  number = embedded else return true
  not number.value.le_bytes().starts_with(body[end + 1..])
}

fn write_line_note(number: u16, note: Str, edit out: List<u8>) {
  proved require is_printable(note) and note.size <= max_note_size
  claim adds_comments(old out, out)

  out.extend("; note on line ")
  out.extend_number(number, 10)
  out.extend(": ")
  out.extend(note)
  out.push('\n')
}

// Finds the digits and points that the bytes end with, unless they're part of a name. To a reader
// they're a number, even if the tokenizer wouldn't embed them.
fn numeral_on_screen(bytes: [u8], modes: [Mode]) -> [u8]? {
  require modes.size == bytes.size
  claim if result is some(numeral) { is_printable(numeral) and numeral.size <= bytes.size }

  var first = bytes.size
  while first > 0 and bytes[first - 1] is '0'..='9' | '.' and modes[first - 1] is :code | :name {
    first -= 1
  }

  numeral = bytes[first..]
  if numeral.any(c => c.is_digit()) and modes[first] == :code { numeral } else { none }
}

fn reads_as(numeral: [u8], value: u16) -> Bool {
  (whole, fraction) = numeral.cut('.')
  whole_value = if whole.is_empty() { 0 } else { whole.parse_digits(10) }
  whole_value == Int(value) and (fraction else []).all(c => c == '0')
}

// Says what a byte that has no spelling is up to. In text, one above 127 may just be a graphic.
fn trick_of(tables: Tables, mode: Mode, byte: u8) -> Trick? {
  if mode == :page { return :unknown_keyword }
  if mode == :word_low or starts_longer_piece(tables, mode, byte) { return none }
  if byte == backspace { return :backspace }
  if byte < ' ' or byte == 0x7F { return :control_code }
  if byte < 0x80 { return none }
  if mode is :code | :name { return :unknown_keyword }
  is_keyword = tables.role(:code, byte) == :keyword or tables.next_mode(:code, byte) == :page
  if is_keyword { :keyword_in_text } else { none }
}

fn starts_longer_piece(tables: Tables, mode: Mode, byte: u8) -> Bool {
  tables.next_mode(mode, byte) is :page | :byte_value | :word_low
}

// What the machine's own LIST leaves on the screen, where a backspace rubs out the character before
// it, even in the line's number. A byte that isn't a character is shown as `?`.
fn screen_text(tables: Tables, line: Line, modes: [Mode]) -> Text {
  proved require modes.size == line.body.size and are_possible(modes)
  claim is_printable(result) and result.size <= 6 + 8 * line.body.size

  var screen = concat(["{line.number} "])
  for at, byte in line.body {
    invariant is_printable(screen) and screen.size <= 6 + 8 * at

    mode = modes[at]
    proof {
      entry_is_fair(tables, mode, byte)
      if at > 0 { short_decimal(line.body.load_le16(at - 1)) }
    }

    match tables.role(mode, byte) {
      :character | :initial | :digit => screen.push(byte)
      :keyword | :page_keyword => screen.extend(tables.letters_of(mode == :page, byte).text())
      :byte_number => screen.extend_number(byte, 10)
      :word_number => if tables.numbers == :packed {
        screen.extend_number(line.body.load_le16(at - 1), 10)
      }
      :opaque => if trick_of(tables, mode, byte) == :backspace {
        screen.pop()
      } else if mode != :word_low and not starts_longer_piece(tables, mode, byte) {
        screen.push(if byte == '{' and mode != :page { byte } else { '?' })
      }
    }
  }

  screen.utf8_lossy()
}
