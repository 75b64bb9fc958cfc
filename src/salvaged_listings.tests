// What the command lists with --salvage and --dialect.
import server/scenarios { CommandResult, read_file, read_file_bytes, run_command }
import ./main { hi_program, trickled, with_tool }

// Tokenizes the text, lists the file with these options in each way that it can be read and
// written, and checks that the listing gives the file back.
fn expect_listed_every_way(text: Str, options: Str, expected: Str) {
  with_tool(() => {
    expect run_command("tokenize -o a.prg", input: text) == CommandResult {}
    file = read_file_bytes("a.prg") else panic("a.prg is missing")
    expect run_command("list {options} a.prg") == CommandResult { stdout: expected }
    expect trickled("list {options}", file) == expected.bytes
    expect run_command("list {options} -o a.lst", input: file) == CommandResult {}
    expect read_file("a.lst") == expected
    expect run_command("tokenize a.lst -o back.prg") == CommandResult {}
    expect read_file_bytes("back.prg") == file
  })
}

test "--salvage carries on after a line that lost a byte" with scenarios {
  text = """
    .dialect wren
    10 CLS
    .damaged 00 14 15 95 20 ; a byte of this line was dropped
    .damaged 22 59 4f 55 20 52 45 20 49 4e 20 41 20 43 41 56 45 22
    30 INPUT A$
    40 GOTO 20
    .end
    .bytes 48 49

    """
  expect_listed_every_way(
    text,
    "--salvage",
    """
      .dialect wren
      10 CLS
      ; note: damage starts at offset 7
      .damaged 00 14 15 95 20 22 59 4F 55 20 52 45 20 49 4E 20  ; |.... "YOU RE IN |
      .damaged 41 20 43 41 56 45 22                             ; |A CAVE"|
      30 INPUT A$
      40 GOTO 20
      .end
      ; note: there are bytes after the end of the program
      .bytes 48 49                                            ; |HI|

      """,
  )
}

// Eight lines, ten apart, that say "A" to "H".
fn eight_lines(first: Int, keyword: Str) -> Text {
  List.filled_by(8, at => "{first + 10 * at} {keyword} \"{Char('A' + u8(at))}\"\n").join("")
}

test "damage with no run after it takes the rest of the file" with scenarios {
  says = eight_lines(30, "SAY")
  text = ".dialect magpie\n10 WIPE\n.damaged 00 14 86 C1 20 22 48 49 22\n{says}100 HALT\n120 WIPE\n.cut\n"
  expect_listed_every_way(
    text,
    "--salvage",
    """
      .dialect magpie
      10 WIPE
      ; note: damage starts at offset 7
      .damaged 00 14 86 C1 20 22 48 49 22                       ; |.... "HI"|
      {says}; note: damage starts at offset 80
      .damaged 00 64 01 D0 00 78 01 D4                          ; |.d...x..|
      .cut
      ; note: the file stops before its end marker

      """,
  )
}

test "--dialect finds the lines after a damaged signature" with scenarios {
  prints = eight_lines(10, "PRINT")
  text = ".dialect heron no-signature\n.damaged B1 2D 49\n{prints}"
    + ".damaged{" 00".repeat(17)} 41 56 45 22\n5 CLS\n110 GOTO 300\n.end\n"
  expected = """
    .dialect heron no-signature
    ; note: the file doesn't start with heron's signature
    ; note: damage starts at offset 0
    .damaged B1 2D 49                                         ; |.-I|
    {prints}; note: damage starts at offset 67
    .damaged 00 00 00 00 00 00 00 00 00 00 00 00 00 00 00 00  ; |................|
    .damaged 00 41 56 45 22                                   ; |.AVE"|
    5 CLS
    ; note on line 5: its number isn't above that of the line before
    110 GOTO 300
    .end

    """
  expect_listed_every_way(text, each("--dialect heron", "--salvage --dialect heron"), expected)
}

test "--dialect lists a file with no lines as one stretch of damage" with scenarios {
  expected = """
    .dialect wren no-signature
    ; note: the file doesn't start with wren's signature
    ; note: damage starts at offset 0
    .damaged 48 45 4C 4C 4F                                   ; |HELLO|
    .cut
    ; note: the file stops before its end marker

    """
  expect_listed_every_way(".dialect none\n.bytes 48 45 4C 4C 4F\n", "--dialect wren", expected)
}

const worn_sample: [u8] = embed "../samples/worn.lst"
const poke_sample: [u8] = embed "../samples/poke.lst"

test "README.md's worn sample is salvaged as it shows" with scenarios {
  expect_listed_every_way(worn_sample.utf8_lossy(), "--salvage", worn_sample.utf8_lossy())
}

test "README.md's program with 65535 misleads salvage, and its rows can be salvaged"
    with scenarios {
  clears = List.filled_by(19, at => "{20 + 10 * at} CLS\n")
  (early, late) = (clears[..3].join(""), clears[4..].join(""))
  with_tool(() => {
    expect run_command("tokenize -o poke.prg", input: poke_sample) == CommandResult {}
    expect run_command("list poke.prg").stdout.contains("\n10 POKE 2,65535\n{early}")

    lines = run_command("list --salvage poke.prg").stdout.lines().map(line => copy line)
    expect lines.filter(line => line[0].is_digit() or line == ".end") == [`8207 ,{$0E}`, ".end"]

    rows = lines.filter(line => line.starts_with(".bytes")).join("\n")
    expect run_command("tokenize -o rest.prg", input: ".dialect none\n{rows}\n") == CommandResult {}
    expect run_command("list --dialect heron rest.prg").stdout.ends_with("|\n{late}.end\n")
  })
}

test "a file that stops right after 65535 seems whole to salvage" with scenarios {
  expected = """
    .dialect heron
    10 CLS
    ; note: damage starts at offset 7
    .damaged 00 14 08 A0 20 0E                                ; |.... .|
    .end

    """
  text = ".dialect heron\n10 CLS\n.cut\n.bytes 00 14 08 A0 20 0E FF FF\n"
  expect_listed_every_way(text, "--salvage", expected)
}

test "--salvage alone lists a file with no known signature as plain list does" with scenarios {
  with_tool(() => {
    expect run_command("list --salvage", input: hi_program[1..])
      == run_command("list", input: hi_program[1..])
  })
}
