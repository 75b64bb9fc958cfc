// Turns the text of one line, after its number, into the bytes that the machine would store.
import ./dialects { NumberStyle, Token, byte_marker, word_marker }
import ./layout { max_body_size }
import ./mistakes { Mistake, Problem }
import ./modes { Mode, Tables, is_plain }
import ./numbers { Number, leading_number }
import ./syntax { Reading, bytes_of, first_escape, first_piece }

const max_piece_size = 8

pub type BodySize = Int where 0 <= it <= max_body_size

// The spare bytes let a piece be stored whole before its size is looked at.
const body_buffer_size = max_body_size + max_piece_size
pub type BodyBuffer = [u8; body_buffer_size]
pub const blank_body: BodyBuffer = [0; body_buffer_size]

// The bytes, lowest first, that `text_size` characters of the listing stand for.
data Piece { bytes: u64, size: PieceSize, text_size: Size }
type PieceSize = Int where 1 <= it <= max_piece_size

spec fn Piece.holds(self, bytes: [u8]) -> Bool {
  bytes.size == @size and every k in 0..@size { byte_of(@bytes, k) == bytes[k] }
}

spec fn Piece.is_reading(self, reading: Reading?) -> Bool {
  reading is some(it) and @holds(it.bytes) and @text_size == it.text_size
}

// Writes the line's bytes at the start of `body`, and returns how many there are.
pub fn tokenize(tables: Tables, text: [u8], edit body: BodyBuffer) -> BodySize fails Mistake {
  claim never allocates

  // It gives just what the text stands for, and only fails on a mistake or a line that's too long.
  spec whole = bytes_of(tables, :code, text)
  claim succeeds == (whole is some(bytes) and bytes.size <= max_body_size)
  claim if succeeds { whole == body[..result] }
  claim if fails mistake { 0 <= mistake.offset < text.size }

  var mode = Mode.code
  var at: Size = 0, size: BodySize = 0
  while at < text.size {
    invariant if bytes_of(tables, mode, text[at..]) is some(rest) {
      whole == body[..size] + rest
    } else {
      whole is none
    }

    piece = next_piece(tables, mode, text[at..]) catch problem {
      fail Mistake { offset: at, problem }
    }

    end = BodySize.of(size + piece.size) else fail Mistake { offset: at, problem: :body_too_long }
    spec first_mode = mode
    body.store_le64(size, piece.bytes)
    for _k, byte in body[size..end] {
      invariant mode == tables.mode_after(first_mode, body[size..size + _k])

      mode = tables.next_mode(mode, byte)
    }

    size = end
    at += piece.text_size
  }

  size
}

inline fn next_piece(tables: Tables, mode: Mode, text: [u8]) -> Piece fails Problem {
  require text.size > 0
  claim if succeeds {
    result.is_reading(first_piece(tables, mode, text))
  } else {
    first_piece(tables, mode, text) is none
  }

  first = text[0]
  if first == '{' { return escape(tables, text) }
  if not is_plain(first) { fail Problem.unprintable }
  role = tables.role(mode, first)
  if role == :initial and tables.trie.longest_match(text) is some(found) {
    keyword_piece(found.token, found.size)
  } else if role == :digit and leading_number(text) is some(number) {
    number_piece(tables.numbers, number, text)
  } else {
    Piece { bytes: first, size: 1, text_size: 1 }
  }
}

fn keyword_piece(token: Token, text_size: Size) -> Piece {
  claim result.holds(syntax.token_bytes(token)) and result.text_size == text_size

  if token <= 0xFF {
    Piece { bytes: token, size: 1, text_size }
  } else {
    Piece { bytes: token.swap_bytes(), size: 2, text_size }
  }
}

inline fn number_piece(style: NumberStyle, number: Number, text: [u8]) -> Piece {
  proved require 1 <= number.size <= min(text.size, numbers.max_digits)
  proved require number.value == value_of_digits(text[..number.size], 10)
  claim result.holds(syntax.number_bytes(style, text[..number.size]))
  claim result.text_size == number.size

  if style == :shadowed {
    digits = text[..number.size].load_le64_padded()
    proof bytes_join(digits, word_piece(number.value, 0).bytes, number.size)
    bytes = digits | (word_piece(number.value, 0).bytes << (8 * number.size))
    Piece { bytes, size: number.size + 3, text_size: number.size }
  } else if u8.of(number.value) is some(small) {
    byte_piece(small, number.size)
  } else {
    word_piece(number.value, number.size)
  }
}

// `high` goes after the first `size` bytes of `low`, which has no others.
proof fn bytes_join(low: u64, high: u64, size: Int) {
  require 1 <= size <= 5, every k in 0..8 { k < size or byte_of(low, k) == 0 }

  spec joined = low | (high <<% (8 * size))
  claim every k in 0..8 { k >= size or byte_of(joined, k) == byte_of(low, k) } by bits
  claim every k in 0..3 { byte_of(joined, size + k) == byte_of(high, k) } by bits
}

inline fn byte_piece(value: u8, text_size: Size) -> Piece {
  claim result.holds([byte_marker, value])

  Piece { bytes: (u64(value) << 8) | byte_marker, size: 2, text_size }
}

inline fn word_piece(value: u16, text_size: Size) -> Piece {
  claim result.holds(syntax.word_bytes(value))

  Piece { bytes: (u64(value) << 8) | word_marker, size: 3, text_size }
}

// Reads the escape that the text starts with. It stands for the same bytes in every mode.
fn escape(tables: Tables, text: [u8]) -> Piece fails Problem {
  require text.size > 0
  claim if succeeds { 1 <= result.text_size <= text.size }
  claim if succeeds {
    result.is_reading(first_escape(tables, text))
  } else {
    first_escape(tables, text) is none
  }

  if text is [_, c, '}', ..] and c is ' '..='~' { return Piece { bytes: c, size: 1, text_size: 3 } }
  (inside, some(_)) = text[1..].cut('}') else fail Problem.unclosed_escape
  text_size = inside.size + 2
  match inside {
    ['$', ..] => {
      byte = hex_byte(inside[1..]) else fail Problem.unknown_escape
      Piece { bytes: byte, size: 1, text_size }
    }
    ['#', ..] => {
      value = u8.of(escaped_number(inside[1..])) else fail Problem.number_too_large
      if tables.numbers != :packed { fail Problem.number_not_in_dialect }
      byte_piece(value, text_size)
    }
    ['=', ..] => {
      value = escaped_number(inside[1..])
      if tables.numbers == :digits { fail Problem.number_not_in_dialect }
      word_piece(value, text_size)
    }
    else => {
      found = tables.trie.longest_match(inside) else fail Problem.unknown_escape
      if found.size < inside.size { fail Problem.unknown_escape }
      keyword_piece(found.token, text_size)
    }
  }
}

fn escaped_number(digits: [u8]) -> u16 fails Problem {
  claim succeeds == (digits.parse_digits(10) is some(value) and value <= 0xFFFF)
  claim if succeeds { digits.parse_digits(10) == Int(result) }

  if digits.is_empty() or not digits.all(c => c.is_digit()) { fail Problem.unknown_escape }
  value = digits.parse_digits_max(10, 0xFFFF) else fail Problem.number_too_large
  u16(value)
}

pub fn hex_byte(digits: [u8]) -> u8? {
  claim result == syntax.hex_value(digits)

  [high, low] = digits else return none
  u8(16 * (try high.to_digit(16)) + (try low.to_digit(16)))
}
