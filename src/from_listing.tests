import ./pieces { outcome_of, restored }

const empty_program: [u8] = [0xB1, 0x2D, 'W', 0xFF, 0xFF]

test "each kind of line in a listing gives its bytes" {
  expect restored(".dialect heron\n1 PRINT 2\n256\n65534  \n.end\n.bytes 00 fF ; |;.|\n") == [
    0xB1, 0x2D, 'H',
    0, 1, 4, 0x80, ' ', 0x0F, 2,
    1, 0, 0,
    0xFF, 0xFE, 1, ' ',
    0xFF, 0xFF,
    0, 0xFF,
  ]
  expect restored(".dialect magpie\n.cut\n.bytes 01\n") == [0xB1, 0x2D, 'M', 1]
  expect restored(".dialect none\n").is_empty()
}

test "a .damaged row's bytes are stored where it stands" {
  expect restored(".dialect wren\n.damaged 07\n1 A\n.damaged fF FF ; |;.|\n.damaged\n2\n.end\n")
    == [0xB1, 0x2D, 'W', 7, 0, 1, 1, 'A', 0xFF, 0xFF, 0, 2, 0, 0xFF, 0xFF]
}

test "no-signature chooses a dialect and stores no bytes" {
  expect restored(".dialect heron no-signature\n1 PRINT\n.cut") == [0, 1, 1, 0x80]
  expect restored(".dialect\twren \t no-signature ; lost\n1 PRINT\n.cut") == [0, 1, 1, 0x95]
  expect restored(".dialect magpie no-signature\n.cut").is_empty()

  expect outcome_of(".dialect none no-signature") == :mistake(1, 1, :no_signature_for_none)
  operands = each("no-signature", "emu no-signature", "wren signature", "wren no-signature 1")
  expect outcome_of(".dialect {operands}\n.end") == :mistake(1, 1, :unknown_dialect)
}

test "a semicolon in a program line isn't a comment" {
  expect restored(".dialect wren\n1 A;B\n.cut") == [0xB1, 0x2D, 'W', 0, 1, 3, 'A', ';', 'B']
}

test "what an editor may add is ignored" {
  expect restored("\u{FEFF}; é\r\n.dialect\twren \r\n\r\n  \n.end ; done") == empty_program
  expect restored(".dialect wren\r\n1 A\r\n.cut\r\n") == [0xB1, 0x2D, 'W', 0, 1, 1, 'A']
}

test "an escape stores a CR" {
  expect restored(".dialect wren\r\n1 \{$0D}\r\n.cut\r") == [0xB1, 0x2D, 'W', 0, 1, 1, 0x0D]
}

test "a comment can be of any length" {
  comment = ";" + "1 A".repeat(3000)
  expect restored("\u{FEFF}{comment}\n.dialect wren\n{comment}\n.end\n{comment}") == empty_program
}

test outcome_of {
  ""                             => :mistake(1, 1, :no_dialect)
  "10 END"                       => :mistake(1, 1, :no_dialect)
  ".end"                         => :mistake(1, 1, :no_dialect)
  "; nothing\n"                  => :mistake(2, 1, :no_dialect)
  ".bytes 00"                    => :mistake(1, 1, :no_dialect)
  ".dialect none\n.dialect wren" => :mistake(2, 1, :second_dialect)
  ".dialect wren\n.cut 1"        => :mistake(2, 1, :unknown_line)
  ".dialect wren\n\u{FEFF}.end"  => :mistake(2, 1, :unknown_line)
  ".dialect emu"                 => :mistake(1, 1, :unknown_dialect)
  ".dialect wren\n.dialect wren" => :mistake(2, 1, :second_dialect)
  ".dialect wren\n10 END\n"      => :mistake(3, 1, :no_end)
  ".dialect wren\n65535 END"     => :mistake(2, 1, :bad_line_number)
  ".dialect wren\n10END"         => :mistake(2, 1, :bad_line_number)
  ".dialect wren\n 10 END"       => :mistake(2, 1, :unknown_line)
  ".dialect wren\n.end 1"        => :mistake(2, 1, :unknown_line)
  ".dialect wren\n10 A\tB"       => :mistake(2, 5, :unprintable)
  ".dialect wren\n10 A\rB"       => :mistake(2, 5, :stray_cr)
  ".dialect wren\n10 A\r"        => :mistake(2, 6, :no_end)
  ".dialect wren\n.bytes 00"     => :mistake(2, 1, :bytes_before_end)
  ".dialect wren\n.end\n10 END"  => :mistake(3, 1, :line_after_end)
  ".dialect wren\n.cut\n.end"    => :mistake(3, 1, :line_after_end)
  ".dialect none\n.bytes 0"      => :mistake(2, 1, :bad_hex)
  ".dialect none\n.bytes +1"     => :mistake(2, 1, :bad_hex)
  ".dialect none\n.bytes 0011"   => :mistake(2, 1, :bad_hex)
}

test "a .damaged row is a mistake anywhere but among a dialect's lines" {
  expect outcome_of(".damaged 41") == :mistake(1, 1, :no_dialect)
  expect outcome_of(".dialect none\n.damaged 41") == :mistake(2, 1, :line_after_end)
  expect outcome_of(".dialect wren\n10 CLS\n.end\n.damaged 41\n") == :mistake(4, 1, :line_after_end)
  expect outcome_of(".dialect wren\n.cut\n.damaged 41") == :mistake(3, 1, :line_after_end)
  expect outcome_of(".dialect wren\n.damaged 4\n.end") == :mistake(2, 1, :bad_hex)
  expect outcome_of(".dialect wren\n.damaged FF FF\n") == :mistake(3, 1, :no_end)
}

fn is_accepted(listing: [u8]) -> Bool {
  _ = restored(listing) catch _ { return false }
  true
}

// README.md's order of lines is .dialect, numbered lines and .damaged, .end or .cut, and then
// .bytes.
test "a listing of up to four lines is accepted just if they're in README.md's order" {
  kinds = [".dialect wren", ".dialect none", "10 A", ".damaged 00", ".end", ".cut", ".bytes 00"]
  count = each(0..=4)
  for choice in 0..kinds.size.pow(count) {
    lines = List.filled_by(count, at => kinds[choice / kinds.size.pow(at) % kinds.size])
    ending = lines.find_where(line => line == ".end" or line == ".cut")
    is_in_order = match lines {
      [".dialect none", ..] => lines[1..].all(line => line == ".bytes 00")
      [".dialect wren", ..] => ending is some(at)
        and lines[1..at].all(line => line is "10 A" | ".damaged 00")
        and lines[at + 1..].all(line => line == ".bytes 00")
      else => false
    }

    listing = lines.join("\n")
    expect is_accepted(listing + "\n") == is_in_order
    expect is_accepted(listing) == (is_in_order and not listing.ends_with(".bytes 00"))
  }
}
