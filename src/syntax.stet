// What the text of one line stands for, as README.md gives it. This is only for claims: the
// tokenizer is proved to follow it, and the lister to write text that it reads as the line's bytes.
import ./dialects { NumberStyle, Token, byte_marker, word_marker }
import ./modes { Mode, Tables, is_plain }
import ./numbers { number_size }

pub spec fn is_printable(text: [u8]) -> Bool {
  every c in text { ' ' <= c <= '~' }
}

// The bytes that the first `text_size` characters stand for.
pub spec data Reading { bytes: List<u8>, text_size: Int }

// The bytes that all of the text stands for, or none if it has a mistake.
pub spec fn bytes_of(tables: Tables, mode: Mode, text: [u8]) -> [u8]? {
  decreases text.size

  if text.size == 0 { return [] }
  piece = try first_piece(tables, mode, text)
  piece.bytes + try bytes_of(tables, tables.mode_after(mode, piece.bytes), text[piece.text_size..])
}

// The part of the text that the byte at position `at` comes from.
pub spec fn text_for(tables: Tables, mode: Mode, text: [u8], at: Int) -> [u8] {
  decreases text.size

  if text.size == 0 { return [] }
  piece = first_piece(tables, mode, text) else return []
  if at < piece.bytes.size { return text[..piece.text_size] }
  next_mode = tables.mode_after(mode, piece.bytes)
  text_for(tables, next_mode, text[piece.text_size..], at - piece.bytes.size)
}

pub spec fn first_piece(tables: Tables, mode: Mode, text: [u8]) -> Reading? {
  opaque

  require text.size > 0
  claim if result is some(piece) { 1 <= piece.text_size <= text.size and piece.bytes.size >= 1 }

  if text[0] == '{' { return first_escape(tables, text) }
  if not is_plain(text[0]) { return none }
  role = tables.role(mode, text[0])
  letters = text[..tables.trie.keyword_size(text)]
  digits = text[..number_size(text)]
  if role == :initial and letters.size > 0 {
    Reading { bytes: token_bytes(tables.trie.token_of(letters)), text_size: letters.size }
  } else if role == :digit and digits.size > 0 {
    Reading { bytes: number_bytes(tables.numbers, digits), text_size: digits.size }
  } else {
    Reading { bytes: [text[0]], text_size: 1 }
  }
}

pub spec fn first_escape(tables: Tables, text: [u8]) -> Reading? {
  require text.size > 0
  claim if result is some(piece) { 1 <= piece.text_size <= text.size and piece.bytes.size >= 1 }

  if text is [_, c, '}', ..] and c is ' '..='~' { return Reading { bytes: [c], text_size: 3 } }
  size = try text[1..].find('}')
  Reading { bytes: try escaped_bytes(tables, text[1..1 + size]), text_size: size + 2 }
}

// What's between the braces of an escape that isn't one character.
pub spec fn escaped_bytes(tables: Tables, inside: [u8]) -> [u8]? {
  opaque

  claim if result is some(bytes) { bytes.size >= 1 }

  match inside {
    ['$', ..] => [try hex_value(inside[1..])]
    ['#', ..] => {
      value = try inside[1..].parse_digits(10)
      if value <= 0xFF and tables.numbers == :packed { [byte_marker, u8(value)] } else { none }
    }
    ['=', ..] => {
      value = try inside[1..].parse_digits(10)
      if value <= 0xFFFF and tables.numbers != :digits { word_bytes(value) } else { none }
    }
    else => if inside.size > 0 and tables.trie.keyword_size(inside) == inside.size {
      token_bytes(tables.trie.token_of(inside))
    } else {
      none
    }
  }
}

pub spec fn hex_value(digits: [u8]) -> u8? {
  [high, low] = digits else return none
  if digit_of(high) < 16 and digit_of(low) < 16 {
    u8(16 * digit_of(high) + digit_of(low))
  } else {
    none
  }
}

pub spec fn token_bytes(token: Token) -> [u8] {
  if token <= 0xFF { [u8(token)] } else { [u8(token / 256), u8(token % 256)] }
}

pub spec fn number_bytes(style: NumberStyle, digits: [u8]) -> [u8] {
  value = value_of_digits(digits, 10)
  if style == :shadowed { return digits + word_bytes(value) }
  if value <= 0xFF { [byte_marker, u8(value)] } else { word_bytes(value) }
}

pub spec fn word_bytes(value: Int) -> [u8] {
  require value >= 0

  [word_marker, u8(value % 256), u8(value / 256 % 256)]
}
