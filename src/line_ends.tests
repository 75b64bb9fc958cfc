import server/scenarios { CommandResult, read_file_bytes, run_command, write_file }
import ./from_listing { FromListing }
import ./main { hi_program, trickled, with_tool }
import ./pieces { Outcome, outcome_of, restored }

test "a listing that stops in a .bytes row is refused, after the row's last byte" {
  (head, line) = each((".dialect none\n", 2), (".dialect wren\r\n.end\r\n.bytes 00\r\n", 4))
  row = each<Text>(
    ".bytes",
    ".bytes;",
    ".bytes\t48 ",
    ".bytes 48 45 ; |H",
    ".bytes 48 45 ; |HE|",
    ".bytes".pad_end(4095),
  )
  expect outcome_of(head + row) == :mistake(line, row.size + 1, :unfinished_row)
  expect restored(head + row + "\r") == restored(head + row + "\n")
}

test "another mistake in an unfinished row is reported ahead of its missing line end" {
  expect outcome_of(".dialect none\n.bytes 48 4") == :mistake(2, 1, :bad_hex)
  expect outcome_of(".dialect none\n.byte") == :mistake(2, 1, :unknown_line)
  expect outcome_of(".dialect none\n.bytes 48\r45") == :mistake(2, 10, :stray_cr)
  expect outcome_of(".dialect none\n" + ".bytes".pad_end(4097)) == :mistake(2, 4097, :line_too_long)
  expect outcome_of("\u{FEFF}.bytes 48") == :mistake(1, 1, :no_dialect)
}

test "a last line that isn't a row needs no line end, even if a piece of it looks like one" {
  head = ".dialect none\n.bytes 48\n" + each<Text>(";", ";" + "x".repeat(5000))
  expect outcome_of(head + ".bytes 45", [head.size]) == :file([0x48])
  expect restored(".dialect none\n.bytes 48\n  ") == [0x48]
}

test "a line that's too long is refused before its end arrives" {
  var reader = FromListing(), out = List<u8>()
  expect reader.feed(".dialect wren\n1 " + "A".repeat(4095), edit out) fails BadListing {
    line: 2,
    problem: :line_too_long,
    ..,
  }

  expect outcome_of(".dialect none\n.bytes{" 00".repeat(1364)}\n")
    == :mistake(2, 4097, :line_too_long)
  expect restored(".dialect none\n.bytes {" 00".repeat(1363)}\n").size == 1363
}

test "a listing that stops in a long comment is reported at the limit of a line" {
  expect outcome_of(".dialect wren\n;" + "x".repeat(4999)) == :mistake(2, 4097, :no_end)
}

table Kind     | text: Str {
  dialect_line | ".dialect wren"
  program_line | "10 END"
  bad_escape   | "10 \{"
  end_line     | ".end"
  bytes_line   | ".bytes 00"
  comment      | ";"
}

// Each line is padded with this many thousand spaces, so it may be on either side of the limit.
type Padding = Int where 0 <= it <= 9
type Lines = List<(Kind, Padding)> where it.size <= 5

test "a mistake's place doesn't depend on how the listing arrives" (lines: Lines, size: u8) {
  texts = lines.map(((line, padding)) => line.text + " ".repeat(1000 * padding))
  listing = texts.join("\n")
  outcome = outcome_of(listing)
  expect outcome_of(listing, List.filled(listing.size / 128, Int(size | 128))) == outcome
  if outcome is :mistake(line, column, :no_end) {
    expect (line, column) == (texts.size, min(texts[texts.size - 1].size, 4096) + 1)
  }
}

test "only a stray CR's message has the words \"carriage return\"" {
  problem = each(Problem.all)
  expect "{problem.message}".contains("carriage return") == (problem == :stray_cr)
}

// README.md's rules for a CR. Where they find no mistake, the listing reads as if it had no CR,
// except that a last one ends a row.
fn expected_outcome(listing: [u8]) -> Outcome {
  ends_row = listing.ends_with("\r") and listing.cut_last('\n').1?.starts_with(".bytes") == true
  without_crs = outcome_of(concat([listing.replace("\r", ""), if ends_row { "\n" } else { "" }]))
  for index, line in listing.split('\n').list() {
    if without_crs is :mistake(earlier, _, _) and earlier <= index { break }
    is_comment = line.starts_with(";") or (index == 0 and line.starts_with("\u{FEFF};"))
    is_too_long = line.size > 4096 and not is_comment
    if line.find('\r') is some(at) and at != line.size - 1 and (at < 4096 or not is_too_long) {
      return :mistake(index + 1, min(at + 1, 4097), :stray_cr)
    }

    if is_too_long { return :mistake(index + 1, 4097, :line_too_long) }
  }

  without_crs
}

table Setting    | before: Str       | line: Str               | after: Str {
  dialect_line   | ""                | ".dialect none"         | ""
  marked_line    | ""                | "\u{FEFF}.dialect none" | ""
  marked_comment | ""                | "\u{FEFF};"             | ".dialect none"
  program_line   | ".dialect wren\n" | "10 END"                | ".end"
  bad_escape     | ".dialect wren\n" | "10 \{"                 | ".end"
  comment        | ".dialect wren\n" | "; checked"             | "20 END\n.end"
  last_comment   | ".dialect none\n" | ";"                     | ""
  bytes_line     | ".dialect none\n" | ".bytes 41 ; |A|"       | ".bytes 42\n"
  last_row       | ".dialect none\n" | ".bytes 41 ; |A|"       | ""
  blank_line     | ".dialect none\n" | ""                      | ""
  after_mistake  | ".dialect emu\n"  | ";"                     | ""
}

test "a CR either ends its line or is reported, wherever it is and however it arrives" {
  setting = each(Setting.all)
  size = max(each(0, 4094, 4095, 4096, 4097, 9000), setting.line.size)
  head = setting.before + setting.line + " ".repeat(size - setting.line.size)

  // The line goes on with every mix of up to three CRs, line feeds and spaces.
  kinds = ["", "\r", "\n", " "]
  for choice in 0..64 {
    tail = kinds[choice / 16] + kinds[choice / 4 % 4] + kinds[choice % 4]
    listing = head + tail + setting.after
    expected = expected_outcome(listing)
    expect outcome_of(listing) == expected
    expect outcome_of(listing, [head.size, 1, 1, 1]) == expected
    for cut in head.size..=head.size + tail.size {
      expect outcome_of(listing, [cut]) == expected
      expect outcome_of(listing, [cut / 2, cut - cut / 2]) == expected
    }
  }
}

const cr_only_program = ".dialect wren\r"
  + List.filled_by(300, at => "{10 * at + 10} PRINT {10 * at + 10}\r").join("")
  + ".end\r"

test "a stray carriage return exits with 1, and leaves the output as it was" with scenarios {
  (text, place) = each<(Text, Str)>(
    (".dialect wren\n10 PRINT 1\n; checked\r20 PRINT 2\n.end\n", "line 3, column 10"),
    (".dialect none\r; note: from side B\r.bytes 48 49 ; |HI|\r", "line 1, column 14"),
    (cr_only_program, "line 1, column 14"),
    (".dialect none\n.bytes 41 ; |A|\r.bytes 42 ; |B|\n", "line 2, column 16"),
    (".dialect none\n;{"x".repeat(5000)}\r.bytes 42\n", "line 2, column 4097"),
    (".dialect wren\n10 PRINT \{NOPE}\r\r\n.end\n", "line 2, column 16"),
  )

  with_tool(() => {
    write_file("hi.lst", text)
    outcome = run_command("tokenize hi.lst -o hi.prg")
    expect outcome.exit_code == 1 and outcome.stdout == ""
    expect outcome.stderr.starts_with("relist: {place}: ")
    expect outcome.stderr.contains("carriage return")
    expect read_file_bytes("hi.prg") == hi_program
    expect run_command("tokenize -o new.prg", input: text) == outcome
    expect read_file_bytes("new.prg") is none
  })
}

test "a carriage return may come before a line feed, or be the last byte" with scenarios {
  text = ".dialect none\r\n;{"x".repeat(5000)}\r\n\r\n.bytes 48 49 ; |HI|\r\n; the end\r"
  with_tool(() => {
    expect run_command("tokenize", input: text) == CommandResult { stdout: "HI" }
    expect trickled("tokenize", text) == "HI"
  })
}

test "a listing that stops inside a row exits with 1, and writes no file" with scenarios {
  with_tool(() => {
    outcome = run_command("tokenize -o a.prg", input: ".dialect none\n.bytes 48 45")
    expect outcome.exit_code == 1 and outcome.stdout == ""
    expect outcome.stderr.starts_with("relist: line 2, column 13: ")
    expect outcome.stderr.contains("stops in")
    expect read_file_bytes("a.prg") is none

    // A last CR ends a row, as it does any other line.
    text = ".dialect none\r\n.bytes 48 45\r\n.bytes 4C 4C 4F ; |LLO|\r"
    expect run_command("tokenize", input: text) == CommandResult { stdout: "HELLO" }
  })
}
