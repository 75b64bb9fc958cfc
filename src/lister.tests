import ./dialects { Dialect }
import ./tokenizer { tokenize }

// Every line that a test lists is also tokenized again.
fn listed(dialect: Dialect, body: [u8]) -> Text {
  var lister = Lister(), restored = [u8(0); max_body_size + 8]
  lister.list(Tables.of(dialect), body)
  size = tokenize(Tables.of(dialect), lister.line_text(), edit restored)
  expect restored[..size] == body
  lister.line_text().utf8_lossy()
}

test "what was typed in needs no escapes" {
  expect listed(:wren, []) == ""
  expect listed(:wren, [0x95, '"', 'T', 'O', '"', 'S', 'C', 0xA2, 'E']) == `PRINT"TO"SCORE`
  expect listed(:heron, [0xFF, 0x87, '(', 0x0E, 0, 1, '+', 0x0F, '"', ')']) == "PEEK(256+34)"
  expect listed(:magpie, [0xCD, ' ', '3', '4', 0x0E, '"', 0]) == "GO TO 34"
}

test "a keyword's byte isn't expanded in a string, a remark or DATA" {
  expect listed(:wren, ['"', 0x95, '"', 0x95]) == `"{$95}"PRINT`
  expect listed(:wren, [0x8E, 0x95]) == `REM{$95}`
  expect listed(:wren, [0x83, 0x95, ':', 0x95]) == `DATA{$95}:PRINT`
  expect listed(:heron, ['"', 0xFF, 0x80]) == `"{$FF}{$80}`
  expect listed(:heron, [0x0F, 0x80]) == "128"
}

test "letters that would become a keyword are escaped" {
  expect listed(:wren, "TO") == `{T}O`
  expect listed(:wren, "GOTO") == `{G}O{T}O`
  expect listed(:wren, ['F', 0xA2]) == `{F}OR`
  expect listed(:magpie, ['G', 'O', ' ', 0xC8]) == `{G}O TO`
}

test "a keyword that would run into the next text is escaped" {
  expect listed(:wren, [0x9D, 0x9C]) == `{GO}TO`
  expect listed(:heron, [0x81, '$']) == `{INPUT}$`
  expect listed(:magpie, [0xDF, 'E']) == `{NOT}E`
}

test "numbers that would be stored another way are escaped" {
  expect listed(:heron, "12") == `{1}2`
  expect listed(:heron, [0x0E, 7, 0]) == `{=7}`
  expect listed(:heron, [0x0F, 1, 0x0F, 2]) == `{#1}2`
  expect listed(:heron, ['A', 0x0F, 1]) == `A{#1}`
  expect listed(:heron, [0x0F, 1, '.']) == `{#1}.`
  expect listed(:magpie, ['1', '0', 0x0E, 20, 0]) == `10{=20}`
  expect listed(:magpie, ['1', '1', 0x0E, 1, 0]) == `11{=1}`
  expect listed(:magpie, ['1', 0x0E, 1, 0, '2', 0x0E, 2, 0]) == `1{=1}2`
}

test "bytes with no spelling, and pieces that the line's end cuts off" {
  expect listed(:wren, [0, '{', '}', 0x7F, 0xFF]) == `{$00}{$7B}}{$7F}{$FF}`
  expect listed(:heron, [0xFF, 'A', 0x0E, 'A']) == `{$FF}{$41}{$0E}{$41}`
  expect listed(:wren, " A  ") == ` A { }`
}

test "the widest lines fit" {
  expect listed(:wren, List.filled(255, u8(0x8B))) == "RESTORE".repeat(255)
  expect listed(:magpie, [u8(0xFF), 0x0E].repeat(127)) == "CONTINUE".repeat(127)
  expect listed(:heron, [u8(0x0F), 255].repeat(127)) == `255{#255}`.repeat(63) + "255"
}

test "every line of two bytes comes back" {
  dialect = each(Dialect.all)
  for pair in 0..=0xFFFF { _ = listed(dialect, u16(pair).le_bytes()) }
}
