// Turns the bytes of one line, after its number and length, into text.
//
// How a piece of text is tokenized depends on the mode, which comes from the bytes to its left, and
// on the text to its right. So one pass finds the modes, and a second writes the text from right to
// left. It writes each piece plainly, asks the tokenizer's own matchers how they'd read it, and
// turns it into an escape if they'd read anything else.
import ./dialects { max_keyword_size }
import ./layout { max_body_size }
import ./modes { Letters, Mode, Tables }
import ./numbers { Number, leading_number, max_digits }

// The longest text for one byte is a keyword in braces.
const max_text_per_byte = max_keyword_size + 2
pub const max_text_size = max_body_size * max_text_per_byte

// Working space for one line at a time. The text so far is `text[start..]`.
pub type Lister {
  pub readonly modes: [Mode; max_body_size] = [:code; max_body_size],
  pub readonly final_mode: Mode = :code,

  // How many pieces were escaped because their plain text would be tokenized differently.
  pub readonly untypable_pieces: Int = 0,
  pub readonly has_hex_escapes: Bool = false,
  text: [u8; max_text_size] = [0; max_text_size],
  start: TextPosition = max_text_size,
}

type TextPosition = Int where 0 <= it <= max_text_size

pub fn Lister.new() -> Lister { Lister {} }

// The text of the last line that was listed.
pub fn Lister.line_text(self) -> [u8] { @text[@start..] }

pub fn Lister.list(edit self, tables: Tables, body: [u8]) {
  require body.size <= max_body_size
  claim never allocates
  claim are_possible(@modes[..body.size])

  var mode = Mode.code
  for at, byte in body {
    invariant mode.depth() <= at and are_possible(@modes[..at])

    @modes[at] = mode
    mode = tables.next_mode(mode, byte)
  }

  @final_mode = mode
  @untypable_pieces = 0
  @has_hex_escapes = false
  @start = max_text_size
  var end = body.size
  while end > 0 {
    // There's always room for the widest text of the bytes that are left.
    invariant 0 <= end <= body.size and @start >= max_text_per_byte * end

    end -= @write_last_piece(tables, body[..end])
  }
}

// No keyword or number starts before the line does.
pub spec fn are_possible(modes: [Mode]) -> Bool {
  every at in 0..modes.size { modes[at].depth() <= at }
}

// Writes the character, keyword or number that the bytes end with, and returns its size in bytes.
inline fn Lister.write_last_piece(edit self, tables: Tables, bytes: [u8]) -> Int {
  proved require 1 <= bytes.size <= max_body_size and @start >= max_text_per_byte * bytes.size
  proved require are_possible(@modes[..bytes.size])
  claim 1 <= result <= bytes.size and @start >= old @start - max_text_per_byte * result

  // A byte in a string, a remark or DATA is written by itself, and in hex if it's above 127.
  claim if @modes[bytes.size - 1].is_text() {
    result == 1 and is_unexpanded(bytes[bytes.size - 1], @text[@start..old @start])
  }

  at = bytes.size - 1
  byte = bytes[at]
  match tables.role(@modes[at], byte) {
    :character => {
      // A space at the end of a line can't be seen, and editors drop it.
      is_hidden = byte == ' ' and @start == max_text_size
      @write(byte)
      if is_hidden { @enclose(1) }
      1
    }
    :initial => {
      @write(byte)
      if tables.trie.longest_match(@line_text()) is not none { @escape_untypable(1) }
      1
    }
    :digit => {
      @write(byte)
      if leading_number(@line_text()) is not none { @escape_untypable(1) }
      1
    }
    :keyword => {
      @write_keyword(tables, tables.letters_of(false, byte))
      1
    }
    :page_keyword => {
      @write_keyword(tables, tables.letters_of(true, byte))
      2
    }
    :byte_number => {
      if not @write_plain_number(byte, at - 1) { @write_number_escape('#', byte) }
      2
    }
    :word_number => @write_word(tables, bytes)
    :opaque => {
      @has_hex_escapes = true
      @write_all(['{', '$', hex_digit(byte >> 4), hex_digit(byte & 15), '}'])
      1
    }
  }
}

spec fn is_unexpanded(byte: u8, text: [u8]) -> Bool {
  match text {
    [c] | ['{', c, '}'] => c == byte and byte < 0x80
    ['{', '$', high, low, '}'] => high.to_digit(16) == byte / 16 and low.to_digit(16) == byte % 16
    else => false
  }
}

inline fn Lister.write_keyword(edit self, tables: Tables, letters: Letters) {
  @text[@start - max_keyword_size..@start].copy_from(letters.padded)
  @start -= letters.size
  if tables.trie.longest_match(@line_text())?.size != Int(letters.size) {
    @escape_untypable(letters.size)
  }
}

// Writes the two-byte number that the bytes end with, and returns how many of them that took.
fn Lister.write_word(edit self, tables: Tables, bytes: [u8]) -> Int {
  proved require 3 <= bytes.size <= max_body_size and @start >= max_text_per_byte

  marker_at = bytes.size - 3
  value = bytes.load_le16(marker_at + 1)
  if tables.numbers == :packed {
    if value > 0xFF and @write_plain_number(value, marker_at) { return 3 }
  } else if shown_number(bytes[..marker_at], @modes[..marker_at]) is some(shown) {
    if shown.value == value and @write_plain_number(value, marker_at - shown.size) {
      return shown.size + 3
    }
  }

  @write_number_escape('=', value)
  3
}

// Finds the number in digits that the bytes end with, unless those digits are part of a name.
pub fn shown_number(bytes: [u8], modes: [Mode]) -> Number? {
  require modes.size == bytes.size
  claim if result is some(number) { number.size <= bytes.size }

  var first = bytes.size
  while first > 0 and bytes[first - 1].is_digit() {
    first -= 1
    if modes[first] != :name { break }
  }

  if first < bytes.size and modes[first] == :code { leading_number(bytes[first..]) } else { none }
}

// Writes the digits of a number whose first byte is at `at`, if they'd be read back as just that
// number. Returns whether it did.
inline fn Lister.write_plain_number(edit self, value: u16, at: Int) -> Bool {
  end = @start
  @write_digits(value)
  is_plain = @modes[at] == :code and leading_number(@line_text())?.size == end - @start
  if not is_plain { @start = end }
  is_plain
}

fn Lister.write_number_escape(edit self, kind: u8, value: u16) {
  proved require @start >= max_digits + 3

  @untypable_pieces += 1
  @write('}')
  @write_digits(value)
  @write_all(['{', kind])
}

fn Lister.escape_untypable(edit self, size: Size) {
  proved require 2 <= @start <= max_text_size - size

  @untypable_pieces += 1
  @enclose(size)
}

// Puts braces around the characters that were written last.
fn Lister.enclose(edit self, size: Size) {
  proved require 2 <= @start <= max_text_size - size

  @text.copy_items(@start, @start - 1, size)
  @text[@start - 1 + size] = '}'
  @start -= 1
  @write('{')
}

inline fn Lister.write_digits(edit self, value: u16) {
  var rest = value
  for _ in 0..max_digits {
    @write('0' + u8(rest % 10))
    rest /= 10
    if rest == 0 { break }
  }
}

inline fn Lister.write_all(edit self, characters: [u8]) {
  @text[@start - characters.size..@start].copy_from(characters)
  @start -= characters.size
}

inline fn Lister.write(edit self, character: u8) {
  @start -= 1
  @text[@start] = character
}

pub fn hex_digit(value: u8) -> u8 {
  require value < 16

  "0123456789ABCDEF"[value]
}
