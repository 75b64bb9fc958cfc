// The notes on a last line that's cut short.
import ./dialects { Dialect }
import ./files { line_bytes }
import ./model { Parts }
import ./pieces { listing_of }
import ./tricks { notes, screen_after }

const untypable = "typing it in would store different bytes"

test "a line that's cut short gets the notes on its tricks" {
  expect listing_of([0xB1, 0x2D, 'W', 0, 20, 0, 0, 10, 9, 0x80, 8, 8, 8, 'H', 'I']) == """
    .dialect wren
    20
    .cut
    ; note: the file stops in this line: 10 END\{$08}\{$08}\{$08}HI
    ; note on line 10: backspaces hide text, so the screen shows |10 HI|
    ; note on line 10: its number isn't above that of the line before
    .bytes 00 0A 09 80 08 08 08 48 49                       ; |.......HI|

    """
}

// The notes on the second of two lines numbered 10, which lacks its last `missing` bytes.
fn notes_on_repeated_line(dialect: Dialect, body: [u8], missing: Int) -> List<Text> {
  file = concat([dialect.signature, line_bytes(10, []), line_bytes(10, body, missing)])
  listing_of(file)
    .lines()
    .filter_map(line => line.strip_prefix("; note on line 10: ").map(note => copy note))
}

test "a line has the same notes if the file stops in it" (dialect: Dialect, parts: Parts) {
  body = model.body_of(dialect, parts)

  // After these, the line doesn't stop in a keyword or a number.
  closed = body + ":::".bytes
  expect notes_on_repeated_line(dialect, closed, 1) == notes_on_repeated_line(dialect, closed, 0)

  // Otherwise, only the two notes that depend on how it goes on can differ.
  if body.is_empty() { return }
  (cut, whole) =
    (notes_on_repeated_line(dialect, body, 1), notes_on_repeated_line(dialect, body, 0))
  var expected = whole.filter(note => not note.starts_with("it ends partway") and note != untypable)
  if cut.has(untypable) {
    expected.insert(expected.size - 1, untypable)

    // A whole line can have another note in its place, on a number that's unfinished or false.
    stops_in_number = whole.any(note => note.starts_with("it ends partway"))
    expect whole.has(untypable)
      or stops_in_number
      or whole.any(note => note.starts_with("a number"))
  }

  expect cut == expected
}

test "being cut short isn't taken for a trick" (dialect: Dialect, parts: Parts) {
  body = model.tokenize(dialect, model.typed_text(dialect, parts)).first_items(254)
  for size in 1..=body.size {
    expect notes_on_repeated_line(dialect, body[..size], 1)
      == ["its number isn't above that of the line before"]
  }
}

test "digits that a file stops in don't excuse the rest of their line" {
  expect notes_on_repeated_line(each(Dialect.all), each("TO 12", "TO 1.5"), 1).has(untypable)
}

// What follows `.cut`, for a file that stops in line 10, with only these of its six bytes.
fn lines_after_cut(dialect: Dialect, body: [u8]) -> List<Text> {
  file = concat([dialect.signature, line_bytes(10, body, missing: 6 - body.size)])
  listing_of(file).lines()[2..].map(line => copy line)
}

test "a line that stops in a number that nobody could have typed gets a note" {
  (dialect, body, text) = each<(Dialect, List<u8>, Str)>(
    (:heron, [0x80, ' ', '1', '2', 0xFF], `PRINT {1}2{$FF}`),
    (:heron, [0x80, ' ', 0x0F, 1, '1'], `PRINT 1{1}`),
    (:heron, [0x80, ' ', 'A', 0x0E], `PRINT A{$0E}`),
    (:magpie, [0xC1, ' ', '3', 0x0E, 0x63], `SAY {3}{$0E}{$63}`),
  )
  lines = lines_after_cut(dialect, body)
  expect lines[0] == "; note: the file stops in this line: 10 {text}"
  expect lines[1] == "; note on line 10: {untypable}"
  expect lines.size == 3 and lines[2].starts_with(".bytes 00 0A 06 ")
}

test "a line that stops in a number gets no note if the lost bytes could have made it ordinary" {
  expect lines_after_cut(:heron, [0x80, ' ', '1', '2']).size == 2
  expect lines_after_cut(:magpie, [0xC1, ' ', '3', 0x0E, 3]).size == 2
}

// Whether typing in what these bytes show, and perhaps some more, stores a line that starts with
// them. The endings give a point, each kind of embedded number and a two-byte keyword.
fn starts_typed_line(dialect: Dialect, body: [u8]) -> Bool {
  shown = screen_after("", dialect, body)
  endings: List<Text> = ["", ".", "7", "{256 + Int(body[body.size - 1])}", "ABS"]
  endings.any(ending => model.tokenize(dialect, shown + ending).starts_with(body))
}

test "a line that's cut short has no note just if it could have been typed" {
  dialect = each(Dialect.all)
  typed = ["1", "257", "AND", "ABS"].map(text => model.tokenize(dialect, text))
  pieces =
    typed + ["0", "1", "65535", ".", "A", " ", `"`].map(text => concat([text])) + [[0x0E, 1, 1]]

  // Every line of up to three pieces is cut at each byte of its last.
  first = each(pieces + [[]])
  for second in pieces + [[]] {
    for last in pieces {
      for size in 1..=last.size {
        body = concat([first, second, last[..size]])
        expect (body, notes(dialect, body, is_cut: true).is_empty())
          == (body, starts_typed_line(dialect, body))
      }
    }
  }
}

test "another trick in a line that's cut short doesn't decide the note on its last number" {
  false_number: List<u8> = ['3', 0x0E, 99, 0]
  lie = "a number is shown as 3, but its value is 99"
  ordinary: List<u8> = each([], [0xFF], ['+', '1'], ['+', '1', 0x0E], ['+', '1', 0x0E, 1])
  odd: List<u8> = each(['1'], ['0', '7'], [0x0E], ['1', 0x0E, 1], ['+', '1', 0x0E, 2])
  expect notes(:magpie, false_number + ordinary, is_cut: true) == [lie]
  expect notes(:magpie, false_number + odd, is_cut: true) == [lie, untypable]
  expect notes(:magpie, concat(["TO ", odd]), is_cut: true) == [untypable]
  expect notes(:heron, [7, 0x0F], is_cut: true)
    == ["control codes could hide or change what's on the screen"]
}
