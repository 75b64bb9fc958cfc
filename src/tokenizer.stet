// Turns the text of one line, after its number, into the bytes that the machine would store.
import ./dialects { NumberStyle, Token, byte_marker, word_marker }
import ./layout { max_body_size }
import ./mistakes { Mistake, Problem }
import ./modes { Mode, Tables, is_plain }
import ./numbers { Number, leading_number }

pub type BodySize = Int where 0 <= it <= max_body_size

// The spare bytes let a piece be stored whole before its size is looked at.
pub type BodyBuffer = [u8; max_body_size + 8]

// The bytes, lowest first, that `text_size` characters of the listing stand for.
data Piece { bytes: u64, size: PieceSize, text_size: Size }
type PieceSize = Int where 1 <= it <= 8

// Writes the line's bytes at the start of `body`, and returns how many there are.
pub fn tokenize(tables: Tables, text: [u8], edit body: BodyBuffer) -> BodySize fails Mistake {
  claim never allocates

  var mode = Mode.code
  var at: Size = 0, size: BodySize = 0
  while at < text.size {
    piece = next_piece(tables, mode, text[at..]) catch problem {
      fail Mistake { offset: at, problem }
    }

    end = BodySize.of(size + piece.size) else fail Mistake { offset: at, problem: :body_too_long }
    body.store_le64(size, piece.bytes)
    for byte in body[size..end] { mode = tables.next_mode(mode, byte) }
    size = end
    at += piece.text_size
  }

  size
}

inline fn next_piece(tables: Tables, mode: Mode, text: [u8]) -> Piece fails Problem {
  require text.size > 0

  first = text[0]
  if first == '{' { return escape(tables, text) }
  if not is_plain(first) { fail Problem.unprintable }
  role = tables.role(mode, first)
  if role == :initial and tables.trie.longest_match(text) is some(found) {
    keyword_piece(found.token, found.size)
  } else if role == :digit and leading_number(text) is some(number) {
    number_piece(tables.numbers, number, text)
  } else {
    Piece { bytes: first, size: 1, text_size: 1 }
  }
}

fn keyword_piece(token: Token, text_size: Size) -> Piece {
  if token <= 0xFF {
    Piece { bytes: token, size: 1, text_size }
  } else {
    Piece { bytes: token.swap_bytes(), size: 2, text_size }
  }
}

inline fn number_piece(style: NumberStyle, number: Number, text: [u8]) -> Piece {
  if style == :shadowed {
    digits = text[..number.size].load_le64_padded()
    bytes = digits | (word_piece(number.value, 0).bytes << (8 * number.size))
    Piece { bytes, size: number.size + 3, text_size: number.size }
  } else if u8.of(number.value) is some(small) {
    byte_piece(small, number.size)
  } else {
    word_piece(number.value, number.size)
  }
}

inline fn byte_piece(value: u8, text_size: Size) -> Piece {
  Piece { bytes: (u64(value) << 8) | byte_marker, size: 2, text_size }
}

inline fn word_piece(value: u16, text_size: Size) -> Piece {
  Piece { bytes: (u64(value) << 8) | word_marker, size: 3, text_size }
}

// Reads the escape that the text starts with. It stands for the same bytes in every mode.
fn escape(tables: Tables, text: [u8]) -> Piece fails Problem {
  require text.size > 0
  claim if succeeds { 1 <= result.text_size <= text.size }

  if text is [_, c, '}', ..] and c is ' '..='~' { return Piece { bytes: c, size: 1, text_size: 3 } }
  (inside, some(_)) = text[1..].cut('}') else fail Problem.unclosed_escape
  text_size = inside.size + 2
  match inside {
    ['$', ..] => {
      byte = hex_byte(inside[1..]) else fail Problem.unknown_escape
      Piece { bytes: byte, size: 1, text_size }
    }
    ['#', ..] => {
      value = u8.of(escaped_number(inside[1..])) else fail Problem.number_too_large
      if tables.numbers != :packed { fail Problem.number_not_in_dialect }
      byte_piece(value, text_size)
    }
    ['=', ..] => {
      value = escaped_number(inside[1..])
      if tables.numbers == :digits { fail Problem.number_not_in_dialect }
      word_piece(value, text_size)
    }
    else => {
      found = tables.trie.longest_match(inside) else fail Problem.unknown_escape
      if found.size < inside.size { fail Problem.unknown_escape }
      keyword_piece(found.token, text_size)
    }
  }
}

fn escaped_number(digits: [u8]) -> u16 fails Problem {
  if digits.is_empty() or not digits.all(c => c.is_digit()) { fail Problem.unknown_escape }
  value = digits.parse_digits_max(10, 0xFFFF) else fail Problem.number_too_large
  u16(value)
}

pub fn hex_byte(digits: [u8]) -> u8? {
  [high, low] = digits else return none
  u8(16 * (try high.to_digit(16)) + (try low.to_digit(16)))
}
