// Turns the bytes of one line, after its number and length, into text.
//
// How a piece of text is tokenized depends on the mode, which comes from the bytes to its left, and
// on the text to its right. So one pass finds the modes, and a second writes the text from right to
// left. It writes each piece plainly, asks the tokenizer's own matchers how they'd read it, and
// turns it into an escape if they'd read anything else.
part proofs/lister

import ./dialects { Token, byte_marker, max_keyword_size }
import ./layout { max_body_size }
import ./modes { Letters, Mode, Tables, is_plain }
import ./numbers { Number, leading_number, max_digits, number_size }
import ./syntax { bytes_of, escaped_bytes, first_piece, number_bytes }
import ./syntax { is_printable, text_for, token_bytes, word_bytes }

// The longest text for one byte is a keyword in braces.
const max_text_per_byte = max_keyword_size + 2
pub const max_text_size = max_body_size * max_text_per_byte

// Working space for one line at a time. The text so far is `text[start..]`.
pub type Lister {
  pub readonly modes: [Mode; max_body_size] = [:code; max_body_size],
  pub readonly final_mode: Mode = :code,

  // How many pieces were escaped because their plain text would be tokenized differently.
  pub readonly untypable_pieces: Size = 0,
  pub readonly has_hex_escapes: Bool = false,
  text: [u8; max_text_size] = [0; max_text_size],
  start: TextPosition = max_text_size,
}

type TextPosition = Int where 0 <= it <= max_text_size

pub fn Lister.new() -> Lister { Lister {} }

// The text of the last line that was listed.
pub fn Lister.line_text(self) -> [u8] { @text[@start..] }

pub fn Lister.list(edit self, tables: Tables, body: [u8]) {
  require body.size <= max_body_size
  claim never allocates
  claim are_possible(@modes[..body.size]) and @final_mode.depth() <= body.size

  // The text stands for exactly the line's bytes.
  claim bytes_of(tables, :code, @line_text()) == body
  claim is_printable(@line_text())

  // No byte between quotes is expanded, and nor is one in a remark or DATA.
  claim every at in 0..body.size {
    if tables.quote_count(body[..at]) % 2 == 1 or tables.mode_after(:code, body[..at]).is_text() {
      is_unexpanded(body[at], text_for(tables, :code, @line_text(), at))
    }
  } by {
    modes.strings_are_between_quotes(tables, body[..at])
  }

  var mode = Mode.code
  for at, byte in body {
    // The mode can't be further into a keyword or a number than the line is long.
    invariant mode.depth() <= at and are_possible(@modes[..at])
    invariant mode == tables.mode_after(:code, body[..at])
    invariant every i in 0..at { @modes[i] == tables.mode_after(:code, body[..i]) }

    @modes[at] = mode
    mode = tables.next_mode(mode, byte)
  }

  @final_mode = mode
  @untypable_pieces = 0
  @has_hex_escapes = false
  @start = max_text_size
  var end = body.size
  while end > 0 {
    // There's always room for the widest text of the bytes that are left.
    invariant 0 <= end <= body.size and @start >= max_text_per_byte * end

    // The text so far stands for the bytes that are done, and more text to its left can't change
    // that.
    invariant bytes_of(tables, tables.mode_after(:code, body[..end]), @line_text()) == body[end..]

    // It expands nothing in a string, a remark or DATA.
    invariant leaves_text_alone(tables, body, end, @line_text())

    spec before = @line_text()
    spec last_end = end
    end -= @write_last_piece(tables, body[..end])

    // The new piece keeps the round trip, and the rule about strings.
    proof {
      extends_line(tables, body, end, last_end, before, @line_text())
      extends_text(tables, body, end, last_end, before, @line_text())
    }
  }
}

// No keyword or number starts before the line does.
pub spec fn are_possible(modes: [Mode]) -> Bool {
  every at in 0..modes.size { modes[at].depth() <= at }
}

spec fn are_modes_of(tables: Tables, bytes: [u8], modes: [Mode]) -> Bool {
  bytes.size <= modes.size
    and (bytes.size == 0 or modes[0] == :code)
    and every at in 1..bytes.size { modes[at] == tables.next_mode(modes[at - 1], bytes[at - 1]) }
}

// The text `after` is one printable piece that stands for these bytes, and then the text `before`.
spec fn adds_piece(tables: Tables, mode: Mode, bytes: [u8], before: [u8], after: [u8]) -> Bool {
  after.size > 0
    and first_piece(tables, mode, after) is some(piece)
    and piece.bytes == bytes
    and is_printable(after[..piece.text_size])
    and after[piece.text_size..] == before
}

spec fn braced(inside: [u8]) -> [u8] { ['{'] + inside + ['}'] }

// Writes the character, keyword or number that the bytes end with, and returns its size in bytes.
inline fn Lister.write_last_piece(edit self, tables: Tables, bytes: [u8]) -> Int {
  proved require 1 <= bytes.size <= max_body_size and @start >= max_text_per_byte * bytes.size
  proved require are_possible(@modes[..bytes.size])
  proved require are_modes_of(tables, bytes, @modes)
  claim 1 <= result <= bytes.size and @start >= old @start - max_text_per_byte * result
  claim adds_piece(
    tables,
    @modes[bytes.size - result],
    bytes[bytes.size - result..],
    old @line_text(),
    @line_text(),
  )

  // A byte in a string, a remark or DATA is written by itself, and in hex if it's above 127.
  claim if @modes[bytes.size - 1].is_text() {
    result == 1 and is_unexpanded(bytes[bytes.size - 1], @text[@start..old @start])
  }

  claim every at in bytes.size - result..bytes.size - 1 { not @modes[at].is_text() }

  at = bytes.size - 1
  byte = bytes[at]
  spec rest = @line_text()
  proof {
    modes.entry_is_fair(tables, @modes[at], byte)
    if at > 0 { modes.entry_is_fair(tables, @modes[at - 1], bytes[at - 1]) }

    // Whichever way a character is written below, it's read back as itself.
    if is_plain(byte) { reads_character(tables, @modes[at], byte, rest) }
  }

  match tables.role(@modes[at], byte) {
    :character => {
      // A space at the end of a line can't be seen, and editors drop it.
      is_hidden = byte == ' ' and @start == max_text_size
      @write(byte)
      if is_hidden { @enclose(1) }
      1
    }
    :initial => {
      @write(byte)
      if tables.trie.longest_match(@line_text()) is not none { @escape_untypable(1) }
      1
    }
    :digit => {
      @write(byte)
      if leading_number(@line_text()) is not none { @escape_untypable(1) }
      1
    }
    :keyword => {
      proof reads_keyword(tables, @modes[at], tables.letters_of(false, byte).text(), byte, rest)
      @write_keyword(tables, tables.letters_of(false, byte))
      1
    }
    :page_keyword => {
      proof reads_keyword(
        tables,
        @modes[at - 1],
        tables.letters_of(true, byte).text(),
        u16(0xFF00 + byte),
        rest,
      )
      @write_keyword(tables, tables.letters_of(true, byte))
      2
    }
    :byte_number => {
      proof reads_number(tables, byte, rest)
      proof reads_number_escape(tables, @modes[at - 1], '#', byte, bytes[at - 1..], rest)
      if not @write_plain_number(byte, at - 1) { @write_number_escape('#', byte) }
      2
    }
    :word_number => @write_word(tables, bytes)
    :opaque => {
      @has_hex_escapes = true
      @write_all(['{', '$', hex_digit(byte >> 4), hex_digit(byte & 15), '}'])
      1
    }
  }
}

spec fn is_unexpanded(byte: u8, text: [u8]) -> Bool {
  match text {
    [c] | ['{', c, '}'] => c == byte and byte < 0x80
    ['{', '$', high, low, '}'] => high.to_digit(16) == byte / 16 and low.to_digit(16) == byte % 16
    else => false
  }
}

spec fn keyword_text(tables: Tables, word: [u8], rest: [u8]) -> [u8] {
  if tables.trie.keyword_size(word + rest) == word.size { word } else { braced(word) }
}

inline fn Lister.write_keyword(edit self, tables: Tables, letters: Letters) {
  proved require letters.size > 0 and @start >= max_text_per_byte
  claim @start >= old @start - max_text_per_byte
  claim @line_text() == keyword_text(tables, letters.text(), old @line_text()) + old @line_text()

  @text[@start - max_keyword_size..@start].copy_from(letters.padded)
  @start -= letters.size
  if tables.trie.longest_match(@line_text())?.size != Int(letters.size) {
    @escape_untypable(letters.size)
  }
}

// Writes the two-byte number that the bytes end with, and returns how many of them that took.
fn Lister.write_word(edit self, tables: Tables, bytes: [u8]) -> Int {
  proved require 3 <= bytes.size <= max_body_size and @start >= max_text_per_byte
  proved require are_modes_of(tables, bytes, @modes) and @modes[bytes.size - 1] == :word_high
  claim 3 <= result <= bytes.size and @start >= old @start - max_text_per_byte
  claim every at in bytes.size - result..bytes.size { not @modes[at].is_text() }
  claim adds_piece(
    tables,
    @modes[bytes.size - result],
    bytes[bytes.size - result..],
    old @line_text(),
    @line_text(),
  )

  marker_at = bytes.size - 3
  value = bytes.load_le16(marker_at + 1)
  proof {
    modes.entry_is_fair(tables, @modes[marker_at + 1], bytes[marker_at + 1])
    modes.entry_is_fair(tables, @modes[marker_at], bytes[marker_at])
    reads_number(tables, value, @line_text())
    reads_number_escape(tables, @modes[marker_at], '=', value, bytes[marker_at..], @line_text())
  }

  if tables.numbers == :packed {
    if value > 0xFF and @write_plain_number(value, marker_at) { return 3 }
  } else if number_to_embed(bytes[..marker_at], @modes[..marker_at]) is some(shown) {
    if shown.value == value and @write_plain_number(value, marker_at - shown.size) {
      return shown.size + 3
    }
  }

  @write_number_escape('=', value)
  3
}

// The number that typing would embed after the digits that the bytes end with, if there is one.
fn number_to_embed(bytes: [u8], modes: [Mode]) -> Number? {
  require modes.size == bytes.size
  claim if result is some(number) {
    number.size <= bytes.size
      and bytes[bytes.size - number.size..] == decimal(number.value)
      and every at in bytes.size - number.size..bytes.size { modes[at] is :code | :name }
  }

  var first = bytes.size
  while first > 0 and bytes[first - 1].is_digit() {
    first -= 1
    if modes[first] != :name { break }
  }

  proof numbers.whole_number(bytes[first..])
  if first < bytes.size and modes[first] == :code { leading_number(bytes[first..]) } else { none }
}

// Writes the digits of a number whose first byte is at `at`, if they'd be read back as just that
// number. Returns whether it did.
inline fn Lister.write_plain_number(edit self, value: u16, at: Int) -> Bool {
  proved require 0 <= at < max_body_size and @start >= max_digits
  spec text = decimal(value) + old @line_text()
  claim result == (@modes[at] == :code and number_size(text) == decimal(value).size)
  claim @line_text() == if result { text } else { old @line_text() }

  end = @start
  @write_digits(value)
  is_plain = @modes[at] == :code and leading_number(@line_text())?.size == end - @start
  if not is_plain { @start = end }
  is_plain
}

fn Lister.write_number_escape(edit self, kind: u8, value: u16) {
  proved require @start >= max_digits + 3
  claim @line_text() == braced([kind] + decimal(value)) + old @line_text()
  claim @start >= old @start - max_digits - 3

  @untypable_pieces += 1
  @write('}')
  @write_digits(value)
  @write_all(['{', kind])
}

fn Lister.escape_untypable(edit self, size: Size) {
  proved require 2 <= @start <= max_text_size - size
  claim @line_text() == braced(old @line_text()[..size]) + old @line_text()[size..]

  @untypable_pieces += 1
  @enclose(size)
}

// Puts braces around the characters that were written last.
fn Lister.enclose(edit self, size: Size) {
  proved require 2 <= @start <= max_text_size - size
  claim @line_text() == braced(old @line_text()[..size]) + old @line_text()[size..]

  @text.copy_items(@start, @start - 1, size)
  @text[@start - 1 + size] = '}'
  @start -= 1
  @write('{')
}

inline fn Lister.write_digits(edit self, value: u16) {
  proved require @start >= max_digits
  claim @line_text() == decimal(value) + old @line_text()
  claim old @start - max_digits <= @start < old @start

  var rest = value
  for _ in 0..max_digits {
    invariant decimal(rest) + @line_text() == decimal(value) + old @line_text()

    @write('0' + u8(rest % 10))
    rest /= 10
    if rest == 0 { break }
  }
}

inline fn Lister.write_all(edit self, characters: [u8]) {
  proved require @start >= characters.size
  claim @line_text() == characters + old @line_text()

  @text[@start - characters.size..@start].copy_from(characters)
  @start -= characters.size
}

inline fn Lister.write(edit self, character: u8) {
  proved require @start >= 1
  claim @line_text() == [character] + old @line_text()

  @start -= 1
  @text[@start] = character
}

pub fn hex_digit(value: u8) -> u8 {
  require value < 16
  claim result is '0'..='9' | 'A'..='F' and digit_of(result) == value

  "0123456789ABCDEF"[value]
}
