import ./dialects { Dialect }
import ./model { Part, Parts }
import ./tokenizer { blank_body, tokenize }

// Every line that a test lists is also tokenized again.
fn listed(dialect: Dialect, body: [u8]) -> Text {
  var lister = Lister(), restored = blank_body
  lister.list(Tables.of(dialect), body)
  size = tokenize(Tables.of(dialect), lister.line_text(), edit restored)
  expect restored[..size] == body
  lister.line_text().utf8_lossy()
}

test "what was typed in needs no escapes" {
  expect listed(:wren, []) == ""
  expect listed(:wren, [0x95, '"', 'T', 'O', '"', 'S', 'C', 0xA2, 'E']) == `PRINT"TO"SCORE`
  expect listed(:heron, [0xFF, 0x87, '(', 0x0E, 0, 1, '+', 0x0F, '"', ')']) == "PEEK(256+34)"
  expect listed(:magpie, [0xCD, ' ', '3', '4', 0x0E, '"', 0]) == "GO TO 34"
}

test "a keyword's byte isn't expanded in a string, a remark or DATA" {
  expect listed(:wren, ['"', 0x95, '"', 0x95]) == `"{$95}"PRINT`
  expect listed(:wren, [0x8E, 0x95]) == `REM{$95}`
  expect listed(:wren, [0x83, 0x95, ':', 0x95]) == `DATA{$95}:PRINT`
  expect listed(:heron, ['"', 0xFF, 0x80]) == `"{$FF}{$80}`
  expect listed(:heron, [0x0F, 0x80]) == "128"
}

test "letters that would become a keyword are escaped" {
  expect listed(:wren, "TO") == `{T}O`
  expect listed(:wren, "GOTO") == `{G}O{T}O`
  expect listed(:wren, ['F', 0xA2]) == `{F}OR`
  expect listed(:magpie, ['G', 'O', ' ', 0xC8]) == `{G}O TO`
}

test "a keyword that would run into the next text is escaped" {
  expect listed(:wren, [0x9D, 0x9C]) == `{GO}TO`
  expect listed(:heron, [0x81, '$']) == `{INPUT}$`
  expect listed(:magpie, [0xDF, 'E']) == `{NOT}E`
}

test "numbers that would be stored another way are escaped" {
  expect listed(:heron, "12") == `{1}2`
  expect listed(:heron, [0x0E, 7, 0]) == `{=7}`
  expect listed(:heron, [0x0F, 1, 0x0F, 2]) == `{#1}2`
  expect listed(:heron, ['A', 0x0F, 1]) == `A{#1}`
  expect listed(:heron, [0x0F, 1, '.']) == `{#1}.`
  expect listed(:magpie, ['1', '0', 0x0E, 20, 0]) == `10{=20}`
  expect listed(:magpie, ['1', '1', 0x0E, 1, 0]) == `11{=1}`
  expect listed(:magpie, ['1', 0x0E, 1, 0, '2', 0x0E, 2, 0]) == `1{=1}2`
}

test "bytes with no spelling, unfinished pieces and a last space are escaped" {
  expect listed(:wren, [0, '{', '}', 0x7F, 0xFF]) == `{$00}{$7B}}{$7F}{$FF}`
  expect listed(:heron, [0xFF, 'A', 0x0E, 'A']) == `{$FF}{$41}{$0E}{$41}`
  expect listed(:wren, " A  ") == ` A { }`
}

test "the widest lines fit" {
  expect listed(:wren, List.filled(255, u8(0x8B))) == "RESTORE".repeat(255)
  expect listed(:magpie, [u8(0xFF), 0x0E].repeat(127)) == "CONTINUE".repeat(127)
  expect listed(:heron, [u8(0x0F), 255].repeat(127)) == `255{#255}`.repeat(63) + "255"
}

test "every line of two bytes comes back" {
  dialect = each(Dialect.all)
  for pair in 0..=0xFFFF { _ = listed(dialect, u16(pair).le_bytes()) }
}

test "the model reads an odd line's listing as the same bytes" (dialect: Dialect, parts: Parts) {
  body = model.body_of(dialect, parts)
  text = listed(dialect, body)
  expect model.tokenize(dialect, text) == body
  expect text.bytes.all(c => c is ' '..='~') and not text.ends_with(" ")
}

test "a typed line is listed just as it was typed" (dialect: Dialect, parts: Parts) {
  text = model.typed_text(dialect, parts)
  body = model.tokenize(dialect, text)
  if body.size <= max_body_size { expect listed(dialect, body) == text }
}

test "a character or a keyword is only escaped if it has to be" (dialect: Dialect, parts: Parts) {
  body = model.body_of(dialect, parts)
  text = listed(dialect, body)
  var at = 0
  while text[at..].find('{') is some(offset) {
    open = at + offset
    at = open + model.escape_size(text[open..])
    inside = text[open + 1..at - 1]
    if inside[0] is not ('$' | '#' | '=' | ' ') {
      expect model.tokenize(dialect, text[..open] + inside + text[at..]) != body
    }
  }
}

test "nothing that's put in a string is expanded" (dialect: Dialect, before: Parts, inside: Parts) {
  head = model.body_of(dialect, before.first_items(12)) + ['"']
  contents = model.body_of(dialect, inside.first_items(12)).filter(c => c != '"')
  if model.place_after(dialect, head) == :string {
    expected = contents.map(c => if c is ' '..='~' and c != '{' {
      "{Char(c)}"
    } else {
      "\{${Int(c).hex(2).upper_ascii()}}"
    })

    expect listed(dialect, head + contents + ['"']).ends_with("\"{expected.join("")}\"")
  }
}

test "every keyword comes back before every other, as a token or spelled out" {
  dialect = each(Dialect.all)
  count = dialect.keywords().size
  for first in 0..count {
    for second in 0..count {
      for left in [Part.token(u8(first)), :spelled_start(u8(first), 2)] {
        for right in [Part.token(u8(second)), :spelled_end(u8(second), 2)] {
          _ = listed(dialect, model.body_of(dialect, [left, right]))
        }
      }
    }
  }
}

test "every short line of digits, markers and their neighbors comes back" {
  dialect = each(Dialect.heron, :magpie)
  alphabet: [u8; 8] = ['0', '1', '.', 'A', 0x0E, 0x0F, 0, 1]
  for choice in 0..8.pow(6) {
    _ = listed(dialect, List.filled_by(6, at => alphabet[(choice >> (3 * at)) & 7]))
  }
}
