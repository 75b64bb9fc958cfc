import ./files { line_bytes }
import ./model { Parts }
import ./pieces { byte_by_byte, listing_of }

const program: [u8] = [
  0xB1, 0x2D, 'W',
  0, 10, 5, 0x95, '"', 'H', 'I', '"',
  1, 0, 0,
  0xFF, 0xFE, 2, ' ', 0x80,
  0xFF, 0xFF,
]

test "a whole program is listed as its dialect, its lines and .end" {
  expect listing_of(program) == ".dialect wren\n10 PRINT\"HI\"\n256\n65534  END\n.end\n"
}

test "notes follow their line" {
  expect listing_of([0xB1, 0x2D, 'W', 0, 0, 1, 7, 0, 9, 0, 0, 9, 0, 0, 1, 0, 0, 2, 0, 0xFF, 0xFF])
    == """
      .dialect wren
      0 \{$07}
      ; note on line 0: control codes could hide or change what's on the screen
      9
      9
      ; note on line 9: its number isn't above that of the line before
      1
      ; note on line 1: its number isn't above that of the line before
      2
      .end

      """
}

test "bytes after the end are kept" {
  expect listing_of(concat([[0xB1, 0x2D, 'H', 0xFF, 0xFF], "GREETINGS TO ADA\n"])) == """
    .dialect heron
    .end
    ; note: there are bytes after the end of the program
    .bytes 47 52 45 45 54 49 4E 47 53 20 54 4F 20 41 44 41  ; |GREETINGS TO ADA|
    .bytes 0A                                               ; |.|

    """
}

test "a file that's cut short gets .cut and a note, and keeps its last bytes in a row" {
  expect listing_of(program[..9]) == """
    .dialect wren
    .cut
    ; note: the file stops in this line: 10 PRINT"H
    .bytes 00 0A 05 95 22 48                                ; |...."H|

    """
  expect listing_of(program[..11])
    == ".dialect wren\n10 PRINT\"HI\"\n.cut\n; note: the file stops before its end marker\n"
}

test "a file with no known signature is listed in rows, with a note" {
  header = ".dialect none\n; note: the file doesn't start with any dialect's signature\n"
  expect listing_of([]) == header
  expect listing_of([0xB1, 0x2D]) == header + ".bytes B1 2D".pad_end(56) + "; |.-|\n"
  expect listing_of([0xB1, 0x2D, 'X']) == header + ".bytes B1 2D 58".pad_end(56) + "; |.-X|\n"
}

test "a listing is the same if its file arrives a byte at a time" {
  file = (program + List.filled(40, u8('x')))[..each(0..program.size + 40)]
  expect listing_of(file, sizes: byte_by_byte(file)) == listing_of(file)
}

test "a row shows each printable byte as itself" {
  for byte in 0..256 {
    shown = if 32 <= byte <= 126 { Char(u8(byte)) } else { '.' }
    expect listing_of([u8(byte)]).ends_with("; |{shown}|\n")
  }
}

// The text and the notes of the file's line 20, if it has these bytes in line 10.
fn line_after(dialect: Dialect, earlier: [u8], body: [u8]) -> Text {
  file = concat([dialect.signature, line_bytes(10, earlier), line_bytes(20, body)])
  listing_of(file).cut_text("\n20").1 else panic("line 20 is missing")
}

test "a line's text and notes don't depend on the line before" (
  dialect: Dialect,
  earlier: Parts,
  parts: Parts,
) {
  body = model.body_of(dialect, parts)
  for tail in [concat([""]), [0x0E], ['"', 0x08]] {
    expect line_after(dialect, model.body_of(dialect, earlier) + tail, body)
      == line_after(dialect, [], body)
  }
}

const no_heron =
  ".dialect heron no-signature\n; note: the file doesn't start with heron's signature\n"

test "a chosen dialect changes nothing more if the file has its signature" {
  expect listing_of(program, :as_dialect(:wren)) == listing_of(program)
}

test "another dialect's signature is damage" {
  expect listing_of([0xB1, 0x2D, 'W', 0, 10, 1, 0x80, 0xFF, 0xFF], :as_dialect(:heron))
    == no_heron
      + "; note: damage starts at offset 0\n"
      + ".damaged B1 2D 57".pad_end(58)
      + "; |.-W|\n10 PRINT\n.end\n"
}

test "damage with no bytes gets no note" {
  expect listing_of([0, 10, 1, 0x80, 0xFF, 0xFF], :as_dialect(:heron))
    == no_heron + "10 PRINT\n.end\n"
  expect listing_of([0xFF, 0xFF], :as_dialect(:heron)) == no_heron + ".end\n"
  expect listing_of([], :as_dialect(:heron))
    == no_heron + ".cut\n; note: the file stops before its end marker\n"
}
