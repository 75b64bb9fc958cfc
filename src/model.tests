// A slow and obvious tokenizer, written from README.md. It has no tables and no prefix tree, and
// has its own lists of keywords. Below it is a generator of odd lines.
import ./dialects { Dialect, Keyword }
import ./keywords { keyword_lists, token_bytes }

// `other` is in a remark, a DATA item without quotes, a number or a two-byte keyword.
pub type Place = code | name | string | other

// Says what kind of place comes after these bytes, by reading them all again.
pub fn place_after(dialect: Dialect, bytes: [u8]) -> Place {
  var at = 0, is_in_name = false
  while at < bytes.size {
    byte = bytes[at]
    word = keyword_lists[Int(dialect)].first_where(k => k.token == byte)?.spelling else ""
    at += 1
    is_in_name = byte.is_letter() or byte.is_digit() or byte == '.'
    if word == "REM" or word == "NOTE" or (dialect == :heron and byte == '\'') { return :other }
    if byte == '"' {
      at += (bytes[at..].find('"') else return :string) + 1
    } else if word == "DATA" and dialect != :magpie {
      is_quoted = bytes[at..].count(c => c == '"') % 2 == 1
      at += (end_of_items(bytes[at..]) else return if is_quoted { :string } else { :other }) + 1
    } else if dialect != :wren and byte == 0x0E {
      at += 2
    } else if (dialect != :wren and byte == 0xFF) or (dialect == :heron and byte == 0x0F) {
      at += 1
    }
  }

  if at > bytes.size { :other } else if is_in_name { :name } else { :code }
}

fn end_of_items(bytes: [u8]) -> Int? {
  for at, byte in bytes {
    if byte == ':' and bytes[..at].count(c => c == '"') % 2 == 0 { return at }
  }

  none
}

pub fn tokenize(dialect: Dialect, text: Str) -> List<u8> {
  var bytes = List<u8>(), at = 0
  while at < text.size {
    rest = text[at..]
    place = place_after(dialect, bytes)
    digits = rest[..rest.bytes.find_where(c => not c.is_digit()) else rest.size]
    keyword = keyword_lists[Int(dialect)]
      .filter(k => rest.starts_with(k.spelling))
      .max_by(k => k.spelling.size)
    if rest[0] == '{' {
      size = escape_size(rest)
      bytes.append(escape_bytes(dialect, rest[1..size - 1]))
      at += size
    } else if place is :code | :name and keyword is some(found) {
      bytes.append(token_bytes(found))
      at += found.spelling.size
    } else if place == :code and embedded(dialect, digits, rest[digits.size..]) is some(stored) {
      bytes.extend(stored)
      at += digits.size
    } else {
      bytes.push(rest[0])
      at += 1
    }
  }

  bytes
}

fn embedded(dialect: Dialect, digits: Str, after: Str) -> List<u8>? {
  value = try digits.to_int()
  has_value = after.size > 2 and after.starts_with(`{=`) and after[2].is_digit()
  if value > 65535 or "{value}" != digits or after.starts_with(".") or has_value { return none }
  match dialect {
    :wren => none
    :heron => if value < 256 { [0x0F, u8(value)] } else { word_bytes(value) }
    :magpie => concat([digits, word_bytes(value)])
  }
}

pub fn escape_size(text: Str) -> Int { (text[2..].find('}') else panic("an open escape")) + 3 }

fn escape_bytes(dialect: Dialect, inside: Str) -> List<u8> {
  if inside.size == 1 { return [inside[0]] }
  match inside[0] {
    '$' => [u8(inside[1..].parse_digits(16) else panic("not hex"))]
    '#' => [0x0F, u8(inside[1..].to_int() else panic("not a number"))]
    '=' => word_bytes(inside[1..].to_int() else panic("not a number"))
    else => token_bytes(
      keyword_lists[Int(dialect)].first_where(k => k.spelling == inside) else panic("no keyword")
    )
  }
}

fn word_bytes(value: Int) -> List<u8> { [0x0E, u8(value % 256), u8(value / 256)] }

// Between them, these starts of a line reach every mode of every dialect.
pub const mode_heads: List<List<u8>> = [
  [],
  ['A'],
  ['"'],
  [0x0E],
  [0x0E, 0],
  [0x0F],
  [0xFF],
  [0x8E],
  [0x92],
  [0xC0],
  [0x83],
  [0x93],
  [0x83, '"'],
  [0x93, '"'],
]

// Random bytes seldom spell a keyword or a number, so lines are built from these.
pub type Part =
  | token(u8)
  | spelled(u8)
  | spelled_start(u8, u8)
  | spelled_end(u8, u8)
  | digits(u16)
  | byte_number(u8)
  | word_number(u16)
  | shadowed(u16)
  | mark(Mark)
  | raw(u8)

pub table Mark | byte: u8 {
  quote        | '"'
  colon        | ':'
  space        | ' '
  point        | '.'
  zero         | '0'
  dollar       | '$'
  equals       | '='
  brace        | '{'
  apostrophe   | '\''
  backspace    | 0x08
}

pub type Parts = List<Part> where it.size <= 24

pub fn body_of(dialect: Dialect, parts: [Part]) -> List<u8> {
  parts.flat_map(part => match part {
    :token(n) => token_bytes(keyword_at(dialect, n))
    :spelled(n) => concat([keyword_at(dialect, n).spelling])
    :spelled_start(n, size) => concat([keyword_at(dialect, n).spelling.first_bytes(size % 8)])
    :spelled_end(n, size) => concat([keyword_at(dialect, n).spelling.last_bytes(size % 8)])
    :digits(value) => concat(["{value}"])
    :byte_number(value) => [0x0F, value]
    :word_number(value) => word_bytes(value)
    :shadowed(value) => concat(["{value}", word_bytes(value)])
    :mark(mark) => [mark.byte]
    :raw(byte) => [byte]
  })
}

fn keyword_at(dialect: Dialect, n: u8) -> Keyword {
  keywords = keyword_lists[Int(dialect)]
  keywords[n % keywords.size]
}

// Text that could be typed on the machine: it has no braces, and doesn't end with a space.
pub fn typed_text(dialect: Dialect, parts: [Part]) -> Text {
  typed = body_of(dialect, parts).filter(c => c is ' '..='~' and c != '{')
  typed.trim_end().utf8_lossy()
}
