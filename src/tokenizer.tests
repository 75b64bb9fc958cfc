import ./dialects { Dialect }

fn tokenized(dialect: Dialect, text: [u8]) -> List<u8> {
  var body = blank_body
  size = tokenize(Tables.of(dialect), text, edit body)
  copy body[..size]
}

test "the longest keyword is taken wherever it starts, even inside a name" {
  expect tokenized(:wren, "GOTO 10") == [0x88, ' ', '1', '0']
  expect tokenized(:wren, "GO TO") == [0x9D, ' ', 0x9C]
  expect tokenized(:wren, "SCORE") == ['S', 'C', 0xA2, 'E']
  expect tokenized(:wren, "score") == "score".bytes
  expect tokenized(:heron, "INPUT$INPUT") == [0xFF, 0x93, 0x81]
  expect tokenized(:magpie, "GO TO A<=B") == [0xCD, ' ', 'A', 0xE0, 'B']
}

test "strings, remarks and DATA are stored as they were typed" {
  expect tokenized(:wren, `"TO"TO`) == ['"', 'T', 'O', '"', 0x9C]
  expect tokenized(:wren, "REM:TO") == [0x8E, ':', 'T', 'O']
  expect tokenized(:wren, `DATA":"TO:TO`) == [0x83, '"', ':', '"', 'T', 'O', ':', 0x9C]
  expect tokenized(:heron, "'TO 1") == "'TO 1".bytes
}

test "each dialect stores numbers in its own way" {
  expect tokenized(:wren, "255,256") == "255,256".bytes
  expect tokenized(:heron, "255,256") == [0x0F, 255, ',', 0x0E, 0, 1]
  expect tokenized(:magpie, "65535") == ['6', '5', '5', '3', '5', 0x0E, 255, 255]
  expect tokenized(each(Dialect.all), "A1+3.14+007+65536") == "A1+3.14+007+65536".bytes
}

test "each kind of escape gives its bytes" {
  expect tokenized(:wren, `{T}O`) == "TO".bytes
  expect tokenized(:wren, `{GO}TO`) == [0x9D, 0x9C]
  expect tokenized(:wren, `{{}{}}{ }{$}{$00}{$fF}`) == ['{', '}', ' ', '$', 0, 0xFF]
  expect tokenized(:heron, `{#7}{=7}`) == [0x0F, 7, 0x0E, 7, 0]
  expect tokenized(:magpie, `10{=20}`) == ['1', '0', 0x0E, 20, 0]
}

test "an escaped byte changes the mode as the byte itself does" {
  expect tokenized(:wren, `{$22}TO`) == `"TO`.bytes
  expect tokenized(:wren, `{$8E}TO`) == [0x8E, 'T', 'O']
  expect tokenized(:heron, `{$0F}"TO`) == [0x0F, '"', 0x87]
}

fn problem_in(dialect: Dialect, text: [u8]) -> Problem? {
  _ = tokenized(dialect, text) catch mistake { return mistake.problem }
  none
}

test problem_in {
  :wren, "\t"                       => :unprintable
  :wren, "é"                        => :unprintable
  :wren, `{`                        => :unclosed_escape
  :wren, `{$00`                     => :unclosed_escape
  :wren, `{}`                       => :unknown_escape
  :wren, `{$0}`                     => :unknown_escape
  :wren, `{$0G}`                    => :unknown_escape
  :wren, `{$100}`                   => :unknown_escape
  :wren, `{PRINTS}`                 => :unknown_escape
  :wren, `{WEND}`                   => :unknown_escape
  :heron, `{=-1}`                   => :unknown_escape
  :heron, `{#256}`                  => :number_too_large
  :heron, `{=65536}`                => :number_too_large
  :heron, `{=99999999999999999999}` => :number_too_large
  :wren, `{=1}`                     => :number_not_in_dialect
  :magpie, `{#1}`                   => :number_not_in_dialect
}

test "a line holds 255 bytes and no more" {
  expect tokenized(:wren, "PRINT".repeat(255)) == List.filled(255, u8(0x95))
  expect tokenized(:heron, " ".repeat(254) + "1") fails Mistake {
    offset: 254,
    problem: :body_too_long,
  }
}
