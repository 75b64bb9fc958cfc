import ./files { line_bytes }
import ./model { Parts }
import ./pieces { byte_by_byte, listing_of }

const program: [u8] = [
  0xB1, 0x2D, 'W',
  0, 10, 5, 0x95, '"', 'H', 'I', '"',
  1, 0, 0,
  0xFF, 0xFE, 2, ' ', 0x80,
  0xFF, 0xFF,
]

test "a whole program" {
  expect listing_of(program) == ".dialect wren\n10 PRINT\"HI\"\n256\n65534  END\n.end\n"
}

test "notes follow their line" {
  expect listing_of([0xB1, 0x2D, 'W', 0, 0, 1, 7, 0, 9, 0, 0, 9, 0, 0, 1, 0, 0, 2, 0, 0xFF, 0xFF])
    == """
      .dialect wren
      0 \{$07}
      ; note on line 0: control codes could hide or change what's on the screen
      9
      9
      ; note on line 9: its number isn't above that of the line before
      1
      ; note on line 1: its number isn't above that of the line before
      2
      .end

      """
}

test "bytes after the end are kept" {
  expect listing_of(concat([[0xB1, 0x2D, 'H', 0xFF, 0xFF], "GREETINGS TO ADA\n"])) == """
    .dialect heron
    .end
    ; note: there are bytes after the end of the program
    .bytes 47 52 45 45 54 49 4E 47 53 20 54 4F 20 41 44 41  ; |GREETINGS TO ADA|
    .bytes 0A                                               ; |.|

    """
}

test "a file that's cut short" {
  expect listing_of(program[..9]) == """
    .dialect wren
    .cut
    ; note: the file stops in this line: 10 PRINT"H
    .bytes 00 0A 05 95 22 48                                ; |...."H|

    """
  expect listing_of(program[..11])
    == ".dialect wren\n10 PRINT\"HI\"\n.cut\n; note: the file stops before its end marker\n"
}

test "a line that's cut short gets the notes on its tricks" {
  expect listing_of([0xB1, 0x2D, 'W', 0, 20, 0, 0, 10, 9, 0x80, 8, 8, 8, 'H', 'I']) == """
    .dialect wren
    20
    .cut
    ; note: the file stops in this line: 10 END\{$08}\{$08}\{$08}HI
    ; note on line 10: backspaces hide text, so the screen shows |10 HI|
    ; note on line 10: its number isn't above that of the line before
    .bytes 00 0A 09 80 08 08 08 48 49                       ; |.......HI|

    """
}

test "a file that isn't a program" {
  header = ".dialect none\n; note: the file doesn't start with any dialect's signature\n"
  expect listing_of([]) == header
  expect listing_of([0xB1, 0x2D]) == header + ".bytes B1 2D".pad_end(56) + "; |.-|\n"
  expect listing_of([0xB1, 0x2D, 'X']) == header + ".bytes B1 2D 58".pad_end(56) + "; |.-X|\n"
}

test "it doesn't matter how the input arrives" {
  file = (program + List.filled(40, u8('x')))[..each(0..program.size + 40)]
  expect listing_of(file, sizes: byte_by_byte(file)) == listing_of(file)
}

test "a row shows each printable byte as itself" {
  for byte in 0..256 {
    shown = if 32 <= byte <= 126 { Char(u8(byte)) } else { '.' }
    expect listing_of([u8(byte)]).ends_with("; |{shown}|\n")
  }
}

// The text and the notes of the file's line 20, if it has these bytes in line 10.
fn line_after(dialect: Dialect, earlier: [u8], body: [u8]) -> Text {
  file = concat([dialect.signature, line_bytes(10, earlier), line_bytes(20, body)])
  listing_of(file).cut_text("\n20").1 else panic("line 20 is missing")
}

test "a line's text and notes don't depend on the line before" (
  dialect: Dialect,
  earlier: Parts,
  parts: Parts,
) {
  body = model.body_of(dialect, parts)
  for tail in [concat([""]), [0x0E], ['"', 0x08]] {
    expect line_after(dialect, model.body_of(dialect, earlier) + tail, body)
      == line_after(dialect, [], body)
  }
}

const untypable = "typing it in would store different bytes"

// The notes on the second of two lines numbered 10, which lacks its last `missing` bytes.
fn second_notes(dialect: Dialect, body: [u8], missing: Int) -> List<Text> {
  file = concat([dialect.signature, line_bytes(10, []), line_bytes(10, body, missing)])
  listing_of(file)
    .lines()
    .filter_map(line => line.strip_prefix("; note on line 10: ").map(note => copy note))
}

test "a line has the same notes if the file stops in it" (dialect: Dialect, parts: Parts) {
  body = model.body_of(dialect, parts)

  // After these, the line doesn't stop in a keyword or a number.
  closed = body + ":::".bytes
  expect second_notes(dialect, closed, 1) == second_notes(dialect, closed, 0)

  // Otherwise, only the two notes that depend on how it goes on can differ.
  if body.is_empty() { return }
  (cut, whole) = (second_notes(dialect, body, 1), second_notes(dialect, body, 0))
  var expected = whole.filter(note => not note.starts_with("it ends partway") and note != untypable)
  if cut.has(untypable) {
    expected.insert(expected.size - 1, untypable)

    // A whole line can have another note in its place, on a number that's unfinished or false.
    stops_in_number = whole.any(note => note.starts_with("it ends partway"))
    expect whole.has(untypable)
      or stops_in_number
      or whole.any(note => note.starts_with("a number"))
  }

  expect cut == expected
}

test "being cut short isn't taken for a trick" (dialect: Dialect, parts: Parts) {
  body = model.tokenize(dialect, model.typed_text(dialect, parts)).first_items(254)
  for size in 1..=body.size {
    expect second_notes(dialect, body[..size], 1)
      == ["its number isn't above that of the line before"]
  }
}

test "digits that a file stops in don't excuse the rest of their line" {
  expect second_notes(each(Dialect.all), each("TO 12", "TO 1.5"), 1).has(untypable)
}

// What follows `.cut`, for a file that stops in line 10, with only these of its six bytes.
fn cut_line(dialect: Dialect, body: [u8]) -> List<Text> {
  file = concat([dialect.signature, line_bytes(10, body, missing: 6 - body.size)])
  listing_of(file).lines()[2..].map(line => copy line)
}

test "a line that stops in a number that nobody could have typed gets a note" {
  (dialect, body, text) = each<(Dialect, List<u8>, Str)>(
    (:heron, [0x80, ' ', '1', '2', 0xFF], `PRINT {1}2{$FF}`),
    (:heron, [0x80, ' ', 0x0F, 1, '1'], `PRINT 1{1}`),
    (:heron, [0x80, ' ', 'A', 0x0E], `PRINT A{$0E}`),
    (:magpie, [0xC1, ' ', '3', 0x0E, 0x63], `SAY {3}{$0E}{$63}`),
  )
  lines = cut_line(dialect, body)
  expect lines[0] == "; note: the file stops in this line: 10 {text}"
  expect lines[1] == "; note on line 10: {untypable}"
  expect lines.size == 3 and lines[2].starts_with(".bytes 00 0A 06 ")
}

test "there's no note if the lost bytes could have made the number ordinary" {
  expect cut_line(:heron, [0x80, ' ', '1', '2']).size == 2
  expect cut_line(:magpie, [0xC1, ' ', '3', 0x0E, 3]).size == 2
}

const no_heron =
  ".dialect heron no-signature\n; note: the file doesn't start with heron's signature\n"

test "a chosen dialect changes nothing more if the file has its signature" {
  expect listing_of(program, :as_dialect(:wren)) == listing_of(program)
}

test "another dialect's signature is damage" {
  expect listing_of([0xB1, 0x2D, 'W', 0, 10, 1, 0x80, 0xFF, 0xFF], :as_dialect(:heron))
    == no_heron
      + "; note: damage starts at offset 0\n"
      + ".damaged B1 2D 57".pad_end(58)
      + "; |.-W|\n10 PRINT\n.end\n"
}

test "damage with no bytes gets no note" {
  expect listing_of([0, 10, 1, 0x80, 0xFF, 0xFF], :as_dialect(:heron))
    == no_heron + "10 PRINT\n.end\n"
  expect listing_of([0xFF, 0xFF], :as_dialect(:heron)) == no_heron + ".end\n"
  expect listing_of([], :as_dialect(:heron))
    == no_heron + ".cut\n; note: the file stops before its end marker\n"
}
