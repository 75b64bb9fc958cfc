import ./dialects { Dialect }
import ./model { Parts }

fn notes(dialect: Dialect, body: [u8]) -> List<Text> {
  var lister = Lister(), out = List<u8>()
  lister.list(Tables.of(dialect), body)
  write_notes(Tables.of(dialect), lister, 10, body, edit out)
  out.utf8_lossy().lines().map(line => copy line.trim_prefix("; note on line 10: "))
}

fn shows(screen: Str) -> Text { "backspaces hide text, so the screen shows |{screen}|" }

test "backspaces rub out letters, keywords, numbers and the line's own number" {
  expect notes(:wren, concat([[0x94], "1:", [0x8E], [u8(8)].repeat(9), "HI\{"]))
    == [shows(`10 HI{`)]
  expect notes(:wren, concat([[0x8E], [u8(8)].repeat(20), "99 END"])) == [shows("99 END")]
  expect notes(:heron, [0xFF, 0x87, 0x0E, 8, 1, '+', 0x0F, 8, 'X', 8]) == [shows("10 PEEK264+8")]
  expect notes(:magpie, ['8', 0x0E, 8, 0, '"', 0x80, 'X', 8]) == [shows(`10 8"?`)]
}

test "each number that lies gets a note" {
  expect notes(:magpie, ['1', '0', 0x0E, 20, 0, ',', '1', 0x0E, 1, 0, ',', '2', 0x0E, 0, 1]) == [
    "a number is shown as 10, but its value is 20",
    "a number is shown as 2, but its value is 256",
  ]
}

test "bytes with no spelling" {
  expect notes(:wren, ['"', 0x0C, 0x0D]) == [Trick.control_code.note]
  expect notes(:wren, [each(u8(0), 0x0E, 0x1F, 0x7F)]) == [Trick.control_code.note]
  expect notes(:wren, [each(u8('"'), 0x8E, 0x83), 0x95]) == [Trick.keyword_in_text.note]
  expect notes(:heron, ['"', 0xFF]) == [Trick.keyword_in_text.note]
  expect notes(:wren, [0xFF]) == [Trick.unknown_keyword.note]
  expect notes(:heron, [0xFF, 8]) == [Trick.unknown_keyword.note]
}

test "a piece that's cut off" {
  body: List<u8> = each([0xFF], [0x0F], [0x0E], [0x0E, 8])
  expect notes(:heron, body) == ["it ends partway through a keyword or a number"]
}

test "bytes that the machine wouldn't have stored" {
  expected: List<Text> = ["typing it in would store different bytes"]
  expect notes(:wren, "TO") == expected
  expect notes(:wren, [0x9D, 0x9C]) == expected
  expect notes(:heron, [0x0E, 1, 0]) == expected
  expect notes(:heron, "1") == expected
  expect notes(:magpie, [0x0E, 1, 0]) == expected
  expect notes(:magpie, ['T', 'O', '1', ',', '1', 0x0E, 2, 0]).size == 2
}

test "graphics, braces and spaces aren't tricks" {
  expect notes(:wren, ['{', '"', 0xF0, ' ']).is_empty()
}

test "a typed line has no notes" (dialect: Dialect, parts: Parts) {
  body = model.tokenize(dialect, model.typed_text(dialect, parts))
  if body.size <= 255 { expect notes(dialect, body).is_empty() }
}

test "a backspace is noted unless it's part of a number or a keyword" (
  dialect: Dialect,
  parts: Parts,
) {
  head = model.body_of(dialect, parts)
  if model.place_after(dialect, head) != :other {
    expect notes(dialect, head + [8]).any(note => note.starts_with("backspaces hide text"))
  }
}
