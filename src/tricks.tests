import ./dialects { Dialect }
import ./keywords { keyword_lists, token_bytes }
import ./model { Parts }

pub fn notes(dialect: Dialect, body: [u8], is_cut: Bool = false) -> List<Text> {
  var lister = Lister(), out = List<u8>()
  lister.list(Tables.of(dialect), body)
  write_notes(Tables.of(dialect), lister, Line { number: 10, body, is_cut }, none, edit out)
  out.utf8_lossy().lines().map(line => copy line.trim_prefix("; note on line 10: "))
}

fn shows(screen: Str) -> Text { "backspaces hide text, so the screen shows |{screen}|" }

test "backspaces rub out letters, keywords, numbers and the line's own number" {
  expect notes(:wren, concat([[0x94], "1:", [0x8E], [u8(8)].repeat(9), "HI\{"]))
    == [shows(`10 HI{`)]
  expect notes(:wren, concat([[0x8E], [u8(8)].repeat(20), "99 END"])) == [shows("99 END")]
  expect notes(:heron, [0xFF, 0x87, 0x0E, 8, 1, '+', 0x0F, 8, 'X', 8]) == [shows("10 PEEK264+8")]
  expect notes(:magpie, ['8', 0x0E, 8, 0, '"', 0x80, 'X', 8]) == [shows(`10 8"?`)]
}

test "an unknown keyword of two bytes isn't shown as a character" {
  expect notes(:heron, [0xFF, each(u8('A'), '{'), 'X', 8])[0] == shows("10 ?")
}

// What the screen shows for the piece that the bytes start with, and how many bytes that is.
fn on_screen(dialect: Dialect, is_in_code: Bool, bytes: [u8]) -> (Text, Int) {
  if is_in_code {
    keywords = keyword_lists[Int(dialect)]
    if keywords.first_where(keyword => bytes.starts_with(token_bytes(keyword))) is some(found) {
      return (found.spelling, token_bytes(found).size)
    }

    match (dialect, bytes[0]) {
      (:heron | :magpie, 0xFF) => return (if bytes.size > 1 { "?" } else { "" }, 2)
      (:heron, 0x0F) => return (bytes.get(1).map(value => "{value}") else "", 2)
      (:heron, 0x0E) => return (bytes.le16(1).map(value => "{value}") else "", 3)
      (:magpie, 0x0E) => return ("", 3)
      else => {}
    }
  }

  (if bytes[0] is ' '..='~' { "{Char(bytes[0])}" } else { "?" }, 1)
}

// What the screen shows for a line's body, after the text that's already there.
pub fn screen_after(take screen: Text, dialect: Dialect, body: [u8]) -> Text {
  var at = 0
  while at < body.size {
    is_in_code = model.place_after(dialect, body[..at]) is :code | :name
    (text, size) = on_screen(dialect, is_in_code, body[at..])
    if body[at] == 8 { _ = screen.pop() } else { screen.add(text) }
    at += size
  }

  screen
}

// The line starts with a backspace, so that it has a note.
fn expect_screen(dialect: Dialect, rest: [u8]) {
  body = concat([[8], rest])
  screen = screen_after("10 ", dialect, body)
  expect notes(dialect, body).first_where(note => note.starts_with("backspaces")) == shows(screen)
}

test "a backspace's note shows the screen of any line" (dialect: Dialect, parts: Parts) {
  expect_screen(dialect, model.body_of(dialect, parts))
}

test "a backspace's note shows every byte rightly in every mode" {
  dialect = each(Dialect.all)
  for head in model.mode_heads {
    for byte in 0..256 { expect_screen(dialect, head + [u8(byte)]) }
  }
}

test "each number that lies gets a note" {
  expect notes(:magpie, ['1', '0', 0x0E, 20, 0, ',', '1', 0x0E, 1, 0, ',', '2', 0x0E, 0, 1]) == [
    "a number is shown as 10, but its value is 20",
    "a number is shown as 2, but its value is 256",
  ]
}

test "a number that's shown as more than its value gets a note" {
  expect notes(:magpie, ['9', '9', 0x0E, 3, 0]) == ["a number is shown as 99, but its value is 3"]
}

test "a number that lies gets its note even if typing it wouldn't embed it" {
  shown = each("03", "3.", "3.0", ".5", "99.5", "65635")
  expect notes(:magpie, concat([shown, [0x0E, 99, 0]]))
    == ["a number is shown as {shown}, but its value is 99"]
}

test "a number that's written oddly but truly isn't called false" {
  expect notes(:magpie, concat([each("00", "0.", ".0", "0.00"), [0x0E, 0, 0]]))
    == ["typing it in would store different bytes"]
}

test "a digit that's part of another number's value isn't shown" {
  expect notes(:magpie, [0x0E, '1', '2', '3', 0x0E, 4, 0])[0]
    == "a number is shown as 3, but its value is 4"
}

type Numeral = List<u8> where 1 <= it.size <= 7

test "digits before an embedded number get a note just if they don't read as its value" (
  before: Parts,
  numeral: Numeral,
  other_value: u16?,
) {
  shown = numeral.map(n => "00..0123456789"[n % 14]).utf8_lossy()
  reading = "0{shown}".to_float()
  value = other_value else u16.wrap(reading?.to_int() else 0)
  head = model.body_of(:magpie, before)
  place = model.place_after(:magpie, head)
  is_false = place == :code and shown.bytes.any(c => c.is_digit()) and reading != F64(value)

  // After a digit or a point, these would only be the end of a number.
  if place == :other or (place == :name and head is [.., '0'..='9' | '.']) { return }
  about_numbers = notes(:magpie, concat([head, shown, [0x0E], value.le_bytes()]))
    .filter(note => note.starts_with("a number"))
  var expected = notes(:magpie, head).filter(note => note.starts_with("a number"))
  if is_false {
    expected.push("a number is shown as {shown}, but its value is {value}")
  }

  expect about_numbers == expected
}

// How the note on a line's last byte starts, from README.md, or none if it needs no note.
fn expected_note(dialect: Dialect, is_in_text: Bool, byte: u8) -> Str? {
  is_keyword = keyword_lists[Int(dialect)].any(keyword => token_bytes(keyword)[0] == byte)
  is_marker = (dialect != :wren and byte is 0x0E | 0xFF) or (dialect == :heron and byte == 0x0F)
  if is_marker and not is_in_text { return "it ends partway" }
  match byte {
    0x08 => "backspaces hide text"
    0x00..=0x1F | 0x7F => "control codes"
    ' '..='~' => none
    else => if is_in_text == is_keyword {
      if is_in_text { "a keyword's byte is in a string" } else { "a byte in the code isn't" }
    } else {
      none
    }
  }
}

test "every byte gets its note, in code and in each kind of text" {
  (dialect, is_in_text, head) = each(
    (Dialect.wren, false, ""),
    (Dialect.wren, false, "Z"),
    (Dialect.wren, true, `"`),
    (Dialect.wren, true, "REM"),
    (Dialect.wren, true, "DATA"),
    (Dialect.wren, true, `DATA"`),
    (Dialect.heron, false, ""),
    (Dialect.heron, false, "Z"),
    (Dialect.heron, true, `"`),
    (Dialect.heron, true, "REM"),
    (Dialect.heron, true, "'"),
    (Dialect.heron, true, "DATA"),
    (Dialect.heron, true, `DATA"`),
    (Dialect.magpie, false, ""),
    (Dialect.magpie, false, "Z"),
    (Dialect.magpie, true, `"`),
    (Dialect.magpie, true, "NOTE"),
    (Dialect.magpie, false, "DATA"),
  )
  for byte in 0..256 {
    body = model.tokenize(dialect, head) + [u8(byte)]
    found = notes(dialect, body)
    if expected_note(dialect, is_in_text, u8(byte)) is some(start) {
      expect found.size == 1 and found[0].starts_with(start)
    } else if u8(byte).is_digit() and model.tokenize(dialect, "{head}{Char(u8(byte))}") != body {
      expect found == ["typing it in would store different bytes"]
    } else {
      expect found.is_empty()
    }
  }
}

test "a byte with no spelling gets the note for its kind" {
  expect notes(:wren, ['"', 0x0C, 0x0D]) == [Trick.control_code.note]
  expect notes(:wren, [each(u8(0), 0x0E, 0x1F, 0x7F)]) == [Trick.control_code.note]
  expect notes(:wren, [each(u8('"'), 0x8E, 0x83), 0x95]) == [Trick.keyword_in_text.note]
  expect notes(:heron, ['"', 0xFF]) == [Trick.keyword_in_text.note]
  expect notes(:wren, [0xFF]) == [Trick.unknown_keyword.note]
  expect notes(:heron, [0xFF, 8]) == [Trick.unknown_keyword.note]
}

test "a line that ends inside a keyword or a number gets a note" {
  body: List<u8> = each([0xFF], [0x0F], [0x0E], [0x0E, 8])
  expect notes(:heron, body) == ["it ends partway through a keyword or a number"]
}

test "bytes that the machine wouldn't have stored get the note on typing" {
  expected: List<Text> = ["typing it in would store different bytes"]
  expect notes(:wren, "TO") == expected
  expect notes(:wren, [0x9D, 0x9C]) == expected
  expect notes(:heron, [0x0E, 1, 0]) == expected
  expect notes(:heron, "1") == expected
  expect notes(:magpie, [0x0E, 1, 0]) == expected
  expect notes(:magpie, ['T', 'O', '1', ',', '1', 0x0E, 2, 0]).size == 2
}

test "graphics, braces and spaces aren't tricks" {
  expect notes(:wren, ['{', '"', 0xF0, ' ']).is_empty()
}

test "a typed line has no notes" (dialect: Dialect, parts: Parts) {
  body = model.tokenize(dialect, model.typed_text(dialect, parts))
  if body.size <= 255 { expect notes(dialect, body).is_empty() }
}

test "a backspace is noted unless it's part of a number or a keyword" (
  dialect: Dialect,
  parts: Parts,
) {
  head = model.body_of(dialect, parts)
  if model.place_after(dialect, head) != :other {
    expect notes(dialect, head + [8]).any(note => note.starts_with("backspaces hide text"))
  }
}
