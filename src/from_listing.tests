import ./pieces { Outcome, byte_by_byte, file_of, outcome_of }

// Reads the listing whole and then in small pieces, which has to make no difference.
fn restored(listing: [u8]) -> List<u8> {
  file = file_of(listing)
  expect file_of(listing, byte_by_byte(listing)) == file
  file
}

const empty_program: [u8] = [0xB1, 0x2D, 'W', 0xFF, 0xFF]

test "each kind of line" {
  expect restored(".dialect heron\n1 PRINT 2\n256\n65534  \n.end\n.bytes 00 fF ; |;.|\n") == [
    0xB1, 0x2D, 'H',
    0, 1, 4, 0x80, ' ', 0x0F, 2,
    1, 0, 0,
    0xFF, 0xFE, 1, ' ',
    0xFF, 0xFF,
    0, 0xFF,
  ]
  expect restored(".dialect magpie\n.cut\n.bytes 01\n") == [0xB1, 0x2D, 'M', 1]
  expect restored(".dialect none\n").is_empty()
}

test "a .damaged row's bytes are stored where it stands" {
  expect restored(".dialect wren\n.damaged 07\n1 A\n.damaged fF FF ; |;.|\n.damaged\n2\n.end\n")
    == [0xB1, 0x2D, 'W', 7, 0, 1, 1, 'A', 0xFF, 0xFF, 0, 2, 0, 0xFF, 0xFF]
}

test "no-signature chooses a dialect and stores no bytes" {
  expect restored(".dialect heron no-signature\n1 PRINT\n.cut") == [0, 1, 1, 0x80]
  expect restored(".dialect\twren \t no-signature ; lost\n1 PRINT\n.cut") == [0, 1, 1, 0x95]
  expect restored(".dialect magpie no-signature\n.cut").is_empty()

  expect outcome_of(".dialect none no-signature") == :mistake(1, 1, :no_signature_for_none)
  operands = each("no-signature", "emu no-signature", "wren signature", "wren no-signature 1")
  expect outcome_of(".dialect {operands}\n.end") == :mistake(1, 1, :unknown_dialect)
}

test "a semicolon in a program line isn't a comment" {
  expect restored(".dialect wren\n1 A;B\n.cut") == [0xB1, 0x2D, 'W', 0, 1, 3, 'A', ';', 'B']
}

test "what an editor may add is ignored" {
  expect restored("\u{FEFF}; é\r\n.dialect\twren \r\n\r\n  \n.end ; done") == empty_program
  expect restored(".dialect wren\r\n1 A\r\n.cut\r\n") == [0xB1, 0x2D, 'W', 0, 1, 1, 'A']
}

test "an escape stores a CR" {
  expect restored(".dialect wren\r\n1 \{$0D}\r\n.cut\r") == [0xB1, 0x2D, 'W', 0, 1, 1, 0x0D]
}

test "a comment can be of any length" {
  comment = ";" + "1 A".repeat(3000)
  expect restored("\u{FEFF}{comment}\n.dialect wren\n{comment}\n.end\n{comment}") == empty_program
}

test outcome_of {
  ""                             => :mistake(1, 1, :no_dialect)
  "10 END"                       => :mistake(1, 1, :no_dialect)
  ".end"                         => :mistake(1, 1, :no_dialect)
  "; nothing\n"                  => :mistake(2, 1, :no_dialect)
  ".bytes 00"                    => :mistake(1, 1, :no_dialect)
  ".dialect none\n.dialect wren" => :mistake(2, 1, :second_dialect)
  ".dialect wren\n.cut 1"        => :mistake(2, 1, :unknown_line)
  ".dialect wren\n\u{FEFF}.end"  => :mistake(2, 1, :unknown_line)
  ".dialect emu"                 => :mistake(1, 1, :unknown_dialect)
  ".dialect wren\n.dialect wren" => :mistake(2, 1, :second_dialect)
  ".dialect wren\n10 END\n"      => :mistake(3, 1, :no_end)
  ".dialect wren\n65535 END"     => :mistake(2, 1, :bad_line_number)
  ".dialect wren\n10END"         => :mistake(2, 1, :bad_line_number)
  ".dialect wren\n 10 END"       => :mistake(2, 1, :unknown_line)
  ".dialect wren\n.end 1"        => :mistake(2, 1, :unknown_line)
  ".dialect wren\n10 A\tB"       => :mistake(2, 5, :unprintable)
  ".dialect wren\n10 A\rB"       => :mistake(2, 5, :stray_cr)
  ".dialect wren\n10 A\r"        => :mistake(2, 6, :no_end)
  ".dialect wren\n.bytes 00"     => :mistake(2, 1, :bytes_before_end)
  ".dialect wren\n.end\n10 END"  => :mistake(3, 1, :line_after_end)
  ".dialect wren\n.cut\n.end"    => :mistake(3, 1, :line_after_end)
  ".dialect none\n.bytes 0"      => :mistake(2, 1, :bad_hex)
  ".dialect none\n.bytes +1"     => :mistake(2, 1, :bad_hex)
  ".dialect none\n.bytes 0011"   => :mistake(2, 1, :bad_hex)
}

test "a .damaged row is a mistake anywhere but among a dialect's lines" {
  expect outcome_of(".damaged 41") == :mistake(1, 1, :no_dialect)
  expect outcome_of(".dialect none\n.damaged 41") == :mistake(2, 1, :line_after_end)
  expect outcome_of(".dialect wren\n10 CLS\n.end\n.damaged 41\n") == :mistake(4, 1, :line_after_end)
  expect outcome_of(".dialect wren\n.cut\n.damaged 41") == :mistake(3, 1, :line_after_end)
  expect outcome_of(".dialect wren\n.damaged 4\n.end") == :mistake(2, 1, :bad_hex)
  expect outcome_of(".dialect wren\n.damaged FF FF\n") == :mistake(3, 1, :no_end)
}

test "a listing that stops in a .bytes row is refused, after the row's last byte" {
  (head, line) = each((".dialect none\n", 2), (".dialect wren\r\n.end\r\n.bytes 00\r\n", 4))
  row = each<Text>(
    ".bytes",
    ".bytes;",
    ".bytes\t48 ",
    ".bytes 48 45 ; |H",
    ".bytes 48 45 ; |HE|",
    ".bytes".pad_end(4095),
  )
  expect outcome_of(head + row) == :mistake(line, row.size + 1, :unfinished_row)
  expect restored(head + row + "\r") == restored(head + row + "\n")
}

test "any other mistake in that row is reported instead" {
  expect outcome_of(".dialect none\n.bytes 48 4") == :mistake(2, 1, :bad_hex)
  expect outcome_of(".dialect none\n.byte") == :mistake(2, 1, :unknown_line)
  expect outcome_of(".dialect none\n.bytes 48\r45") == :mistake(2, 10, :stray_cr)
  expect outcome_of(".dialect none\n" + ".bytes".pad_end(4097)) == :mistake(2, 4097, :line_too_long)
  expect outcome_of("\u{FEFF}.bytes 48") == :mistake(1, 1, :no_dialect)
}

test "other last lines need no line end, even if a piece of one looks like a row" {
  head = ".dialect none\n.bytes 48\n" + each<Text>(";", ";" + "x".repeat(5000))
  expect outcome_of(head + ".bytes 45", [head.size]) == :file([0x48])
  expect restored(".dialect none\n.bytes 48\n  ") == [0x48]
}

test "a line that's too long is refused before its end arrives" {
  var reader = FromListing(), out = List<u8>()
  expect reader.feed(".dialect wren\n1 " + "A".repeat(4095), edit out) fails BadListing {
    line: 2,
    problem: :line_too_long,
    ..,
  }

  expect outcome_of(".dialect none\n.bytes{" 00".repeat(1364)}\n")
    == :mistake(2, 4097, :line_too_long)
  expect restored(".dialect none\n.bytes {" 00".repeat(1363)}\n").size == 1363
}

test "a listing that stops in a long comment is reported at the limit of a line" {
  expect outcome_of(".dialect wren\n;" + "x".repeat(4999)) == :mistake(2, 4097, :no_end)
}

table Line     | text: Str {
  dialect_line | ".dialect wren"
  program_line | "10 END"
  bad_escape   | "10 \{"
  end_line     | ".end"
  bytes_line   | ".bytes 00"
  comment      | ";"
}

// Each line is padded with this many thousand spaces, so it may be on either side of the limit.
type Padding = Int where 0 <= it <= 9
type Lines = List<(Line, Padding)> where it.size <= 5

test "a mistake's place doesn't depend on how the listing arrives" (lines: Lines, size: u8) {
  texts = lines.map(((line, padding)) => line.text + " ".repeat(1000 * padding))
  listing = texts.join("\n")
  outcome = outcome_of(listing)
  expect outcome_of(listing, List.filled(listing.size / 128, Int(size | 128))) == outcome
  if outcome is :mistake(line, column, :no_end) {
    expect (line, column) == (texts.size, min(texts[texts.size - 1].size, 4096) + 1)
  }
}

test "only a stray CR's message has the words \"carriage return\"" {
  problem = each(Problem.all)
  expect "{problem.message}".contains("carriage return") == (problem == :stray_cr)
}

// README.md's rules for a CR. Where they find no mistake, the listing reads as if it had no CR,
// except that a last one ends a row.
fn expected_outcome(listing: [u8]) -> Outcome {
  ends_row = listing.ends_with("\r") and listing.cut_last('\n').1?.starts_with(".bytes") == true
  without_crs = outcome_of(concat([listing.replace("\r", ""), if ends_row { "\n" } else { "" }]))
  for index, line in listing.split('\n').list() {
    if without_crs is :mistake(earlier, _, _) and earlier <= index { break }
    is_comment = line.starts_with(";") or (index == 0 and line.starts_with("\u{FEFF};"))
    is_too_long = line.size > 4096 and not is_comment
    if line.find('\r') is some(at) and at != line.size - 1 and (at < 4096 or not is_too_long) {
      return :mistake(index + 1, min(at + 1, 4097), :stray_cr)
    }

    if is_too_long { return :mistake(index + 1, 4097, :line_too_long) }
  }

  without_crs
}

table Setting    | before: Str       | line: Str               | after: Str {
  dialect_line   | ""                | ".dialect none"         | ""
  marked_line    | ""                | "\u{FEFF}.dialect none" | ""
  marked_comment | ""                | "\u{FEFF};"             | ".dialect none"
  program_line   | ".dialect wren\n" | "10 END"                | ".end"
  bad_escape     | ".dialect wren\n" | "10 \{"                 | ".end"
  comment        | ".dialect wren\n" | "; checked"             | "20 END\n.end"
  last_comment   | ".dialect none\n" | ";"                     | ""
  bytes_line     | ".dialect none\n" | ".bytes 41 ; |A|"       | ".bytes 42\n"
  last_row       | ".dialect none\n" | ".bytes 41 ; |A|"       | ""
  blank_line     | ".dialect none\n" | ""                      | ""
  after_mistake  | ".dialect emu\n"  | ";"                     | ""
}

test "a CR either ends its line or is reported, wherever it is and however it arrives" {
  setting = each(Setting.all)
  size = max(each(0, 4094, 4095, 4096, 4097, 9000), setting.line.size)
  head = setting.before + setting.line + " ".repeat(size - setting.line.size)

  // The line goes on with every mix of up to three CRs, line feeds and spaces.
  kinds = ["", "\r", "\n", " "]
  for choice in 0..64 {
    tail = kinds[choice / 16] + kinds[choice / 4 % 4] + kinds[choice % 4]
    listing = head + tail + setting.after
    expected = expected_outcome(listing)
    expect outcome_of(listing) == expected
    expect outcome_of(listing, [head.size, 1, 1, 1]) == expected
    for cut in head.size..=head.size + tail.size {
      expect outcome_of(listing, [cut]) == expected
      expect outcome_of(listing, [cut / 2, cut - cut / 2]) == expected
    }
  }
}

fn is_accepted(listing: [u8]) -> Bool {
  _ = restored(listing) catch _ { return false }
  true
}

// README.md's order of lines is .dialect, numbered lines and .damaged, .end or .cut, and then
// .bytes.
test "every other order of up to four lines is refused" {
  kinds = [".dialect wren", ".dialect none", "10 A", ".damaged 00", ".end", ".cut", ".bytes 00"]
  count = each(0..=4)
  for choice in 0..kinds.size.pow(count) {
    lines = List.filled_by(count, at => kinds[choice / kinds.size.pow(at) % kinds.size])
    ending = lines.find_where(line => line == ".end" or line == ".cut")
    is_in_order = match lines {
      [".dialect none", ..] => lines[1..].all(line => line == ".bytes 00")
      [".dialect wren", ..] => ending is some(at)
        and lines[1..at].all(line => line is "10 A" | ".damaged 00")
        and lines[at + 1..].all(line => line == ".bytes 00")
      else => false
    }

    listing = lines.join("\n")
    expect is_accepted(listing + "\n") == is_in_order
    expect is_accepted(listing) == (is_in_order and not listing.ends_with(".bytes 00"))
  }
}
