// These tests run the real main on a simulated machine.
import server/scenarios { CommandResult, check_all_or_nothing, read_file, read_file_bytes }
import server/scenarios { becomes_true, run_command, start_command, wait, write_file }
import ./files { line_bytes }

const program: [u8] = [0xB1, 0x2D, 'W', 0, 10, 5, 0x95, '"', 0x95, 'I', '"', 0xFF, 0xFF]
const listing = """
  .dialect wren
  10 PRINT"\{$95}I"
  ; note on line 10: a keyword's byte is in a string, a remark or DATA, and wasn't expanded
  .end

  """

fn with_tool(scene: fn()) {
  scenarios.run(main, autostart: false, () => {
    write_file("hi.prg", program)
    scene()
  })
}

test "list reads a file or standard input, and prints or saves" with scenarios {
  with_tool(() => {
    expect run_command("list hi.prg") == CommandResult { stdout: listing }
    expect run_command("list", input: program) == CommandResult { stdout: listing }
    expect run_command("list - -o out", input: program) == CommandResult {}
    expect read_file("out") == listing
  })
}

test "tokenize gives the file back" with scenarios {
  with_tool(() => {
    expect run_command("tokenize -o out", input: listing) == CommandResult {}
    expect read_file_bytes("out") == program
  })
}

// Tokenizes a listing that has no notes, and expects `list` to give it back with them.
fn expect_notes_added(expected: Str) {
  text = expected.lines().filter(line => not line.starts_with(";")).join("\n") + "\n"
  with_tool(() => {
    expect run_command("tokenize -o a.prg", input: text) == CommandResult {}
    expect run_command("list a.prg") == CommandResult { stdout: expected }
  })
}

test "list notes each of a line's tricks, in a fixed order" with scenarios {
  expect_notes_added("""
    .dialect magpie
    10 SET LIVES=3\{=99}
    ; note on line 10: a number is shown as 3, but its value is 99
    20 SAY "GO \{$C1}"\{$07}
    ; note on line 20: control codes could hide or change what's on the screen
    ; note on line 20: a keyword's byte is in a string, a remark or DATA, and wasn't expanded
    30 WIPE:NOTE\{$08}\{$08}\{$08}\{$08}\{$08}
    ; note on line 30: backspaces hide text, so the screen shows |30 WIPE|
    30 \{T}O\{$FE}\{$0E}
    ; note on line 30: a byte in the code isn't any keyword
    ; note on line 30: it ends partway through a keyword or a number
    ; note on line 30: typing it in would store different bytes
    ; note on line 30: its number isn't above that of the line before
    .end

    """)
}

test "list keeps each kind of escape, and shows a last line that's cut short" with scenarios {
  expect_notes_added("""
    .dialect heron
    10 PRINT \{#7}\{=7},300:\{INPUT}$' TO\{ }
    ; note on line 10: typing it in would store different bytes
    20 DATA TO,"A:B":PRINT INKEY$
    .cut
    ; note: the file stops in this line: 30 PRINT \{1}2
    .bytes 00 1E 06 80 20 31 32                             ; |.... 12|

    """)
}

test "tokenize skips a byte-order mark, comments and blank lines" with scenarios {
  text =
    "\u{FEFF}; tape 14\n\n.dialect wren no-signature\n.damaged 48 49\n  \n.cut ; the tape ran out"
  with_tool(() => {
    expect run_command("tokenize", input: text) == CommandResult { stdout: "HI" }
  })
}

test "a mistake is reported with its line and its column" with scenarios {
  (lines, message) = each<(Text, Str)>(
    ("10 CLS\n20 GO", "line 3, column 6: the listing stops before its .end"),
    (
      "10 {"X".repeat(255)}\n20 {"X".repeat(256)}\n.end\n",
      "line 3, column 259: the line takes more than 255 bytes once it's tokenized",
    ),
  )

  with_tool(() => {
    expect run_command("tokenize -o a.prg", input: ".dialect wren\n" + lines)
      == CommandResult { exit_code: 1, stderr: "relist: {message}\n" }
  })
}

test "a mistake in a listing exits with 1, and leaves the output as it was" with scenarios {
  with_tool(() => {
    stderr = "relist: line 2, column 10: this escape has no closing brace\n"
    expect run_command("tokenize -o hi.prg", input: ".dialect wren\n10 PRINT \{\n.end\n")
      == CommandResult { exit_code: 1, stderr }
    expect read_file_bytes("hi.prg") == program
  })
}

test "a mistake after a lot of output still leaves the file as it was" with scenarios {
  with_tool(() => {
    write_file("long.lst", ".dialect wren\n" + "10 {"X".repeat(255)}\n".repeat(1000))
    stderr = "relist: line 1002, column 1: the listing stops before its .end\n"
    expect run_command("tokenize long.lst -o {each("hi.prg", "new.prg")}")
      == CommandResult { exit_code: 1, stderr }
    expect read_file_bytes("hi.prg") == program and read_file_bytes("new.prg") is none
  })
}

const cr_only_program = ".dialect wren\r"
  + List.filled_by(300, at => "{10 * at + 10} PRINT {10 * at + 10}\r").join("")
  + ".end\r"

test "a stray carriage return exits with 1, and leaves the output as it was" with scenarios {
  (text, place) = each<(Text, Str)>(
    (".dialect wren\n10 PRINT 1\n; checked\r20 PRINT 2\n.end\n", "line 3, column 10"),
    (".dialect none\r; note: from side B\r.bytes 48 49 ; |HI|\r", "line 1, column 14"),
    (cr_only_program, "line 1, column 14"),
    (".dialect none\n.bytes 41 ; |A|\r.bytes 42 ; |B|\n", "line 2, column 16"),
    (".dialect none\n;{"x".repeat(5000)}\r.bytes 42\n", "line 2, column 4097"),
    (".dialect wren\n10 PRINT \{NOPE}\r\r\n.end\n", "line 2, column 16"),
  )

  with_tool(() => {
    write_file("hi.lst", text)
    outcome = run_command("tokenize hi.lst -o hi.prg")
    expect outcome.exit_code == 1 and outcome.stdout == ""
    expect outcome.stderr.starts_with("relist: {place}: ")
    expect outcome.stderr.contains("carriage return")
    expect read_file_bytes("hi.prg") == program
    expect run_command("tokenize -o new.prg", input: text) == outcome
    expect read_file_bytes("new.prg") is none
  })
}

test "a carriage return may come before a line feed, or be the last byte" with scenarios {
  text = ".dialect none\r\n;{"x".repeat(5000)}\r\n\r\n.bytes 48 49 ; |HI|\r\n; the end\r"
  with_tool(() => {
    expect run_command("tokenize", input: text) == CommandResult { stdout: "HI" }
    expect trickled("tokenize", text) == "HI"
  })
}

test "a listing that stops inside a row exits with 1, and writes no file" with scenarios {
  with_tool(() => {
    outcome = run_command("tokenize -o a.prg", input: ".dialect none\n.bytes 48 45")
    expect outcome.exit_code == 1 and outcome.stdout == ""
    expect outcome.stderr.starts_with("relist: line 2, column 13: ")
    expect outcome.stderr.contains("stops in")
    expect read_file_bytes("a.prg") is none

    // A last CR ends a row, as it does any other line.
    text = ".dialect none\r\n.bytes 48 45\r\n.bytes 4C 4C 4F ; |LLO|\r"
    expect run_command("tokenize", input: text) == CommandResult { stdout: "HELLO" }
  })
}

// Runs the command on a pipe that gives it one byte at a time.
fn trickled(command: Str, input: [u8]) -> List<u8> {
  process = start_command(command)
  for byte in input {
    process.type_bytes([byte])
    wait(1ms)
  }

  process.close_input()
  expect process.wait_for_exit(1m) == 0
  process.stdout_bytes()
}

// The proofs of the round trip stop short of the loop that reads and writes.
test "a file that ends anywhere comes back through the command" with scenarios {
  file = concat([program, "HI"])[..each(0..=program.size + 2)]
  with_tool(() => {
    text = trickled("list", file)
    expect run_command("list", input: file).stdout.bytes == text
    expect trickled("tokenize", text) == file

    // Only a row needs its line end, and a CR will do for that.
    unended = text[..text.size - 1]
    is_row = unended.split('\n').last()?.starts_with(".bytes") == true
    expect trickled("tokenize", concat([unended, if is_row { "\r" } else { "" }])) == file
    expect run_command("tokenize -o out", input: unended).exit_code == Int(is_row)
  })
}

test "the most that can be held over is still converted when the input ends" with scenarios {
  file = concat([program[..3], line_bytes(10, "X".repeat(254), missing: 1)])
  last_line = ".bytes" + " 2A".repeat(1363) + "\r"
  with_tool(() => {
    expect run_command("list -o out.lst", input: file) == CommandResult {}
    expect run_command("tokenize out.lst -o out") == CommandResult {}
    expect read_file_bytes("out") == file
    expect run_command("tokenize", input: ".dialect none\n" + last_line)
      == CommandResult { stdout: "*".repeat(1363) }
  })
}

test "wrong arguments exit with 2" with scenarios {
  with_tool(() => {
    expect run_command("list x")
      == CommandResult { exit_code: 2, stderr: "relist: \"x\": no such file or folder\n" }
    expect run_command("list hi.prg -o ./hi.prg")
      == CommandResult { exit_code: 2, stderr: "relist: the output would replace the input\n" }
    expect read_file_bytes("hi.prg") == program
    expect run_command("").exit_code == 2
    expect run_command("tokenize --salvage", input: listing).exit_code == 2
    expect run_command("tokenize --dialect wren", input: listing).exit_code == 2
    expect run_command("list --label=yes hi.prg").exit_code == 2
    for name in ["none", "emu", "WREN"] {
      expect run_command("list --dialect {name} hi.prg").exit_code == 2
    }

    expect run_command("--help").stdout.contains("usage")
  })
}

test "a run doesn't remove its input, if an interrupted run left it" with scenarios {
  hidden = ".a.lst.3a442cb53079e519.saving~"
  stdout = """
    .dialect none
    ; note: the file doesn't start with any dialect's signature
    .bytes 48 45 4C 4C 4F                                   ; |HELLO|

    """
  with_tool(() => {
    write_file(hidden, "HELLO")
    outcome = run_command("{each("list", "tokenize")} {hidden} -o a.lst")
    expect read_file(hidden) == "HELLO" and read_file("a.lst") is none
    expect outcome.exit_code == 2 and outcome.stdout == ""
    expect run_command("list {hidden}") == CommandResult { stdout }
  })
}

test "whatever fails, the output is the old file or the new one" with scenarios {
  with_tool(() => {
    write_file("out", "old")
    write_file("hi.lst", listing)
    check_all_or_nothing(
      each("list hi.prg -o out", "list --label hi.prg -o out", "tokenize hi.lst -o out")
    )
  })
}

test "a reader that goes away ends the tool with 141" with scenarios {
  with_tool(() => {
    process = start_command("list hi.prg")
    process.close_output()
    expect process.wait_for_exit(1m) == 141
  })
}

// If output were held until the input ends, memory would grow with the input.
test "output keeps up with input that hasn't ended" with scenarios {
  line = line_bytes(10, "X".repeat(255))
  text = "10 {"X".repeat(255)}\n"
  (command, head, piece) = each(
    ("list", concat([program[..3]]), line),
    ("list --salvage", concat([program[..3]]), line),
    ("list --label", concat([program[..3]]), line),
    ("list --dialect wren", concat(["not a program"]), line),
    ("list", concat(["not a program"]), line),
    ("tokenize", concat([".dialect wren\n"]), concat([text])),
  )

  with_tool(() => {
    process = start_command(command)
    process.type_bytes(head)
    for _ in 0..3 {
      // This is twice as much as standard output buffers.
      before = process.stdout_bytes().size
      process.type_bytes(piece.repeat(512))
      expect becomes_true(1s, () => process.stdout_bytes().size > before)
    }

    expect process.exit_code() is none
    process.signal(:kill)
  })
}

// Tokenizes the text, lists the file with these options in each way that it can be read and
// written, and checks that the listing gives the file back.
fn expect_listed_every_way(text: Str, options: Str, expected: Str) {
  with_tool(() => {
    expect run_command("tokenize -o a.prg", input: text) == CommandResult {}
    file = read_file_bytes("a.prg") else panic("a.prg is missing")
    expect run_command("list {options} a.prg") == CommandResult { stdout: expected }
    expect trickled("list {options}", file) == expected.bytes
    expect run_command("list {options} -o a.lst", input: file) == CommandResult {}
    expect read_file("a.lst") == expected
    expect run_command("tokenize a.lst -o back.prg") == CommandResult {}
    expect read_file_bytes("back.prg") == file
  })
}

test "--salvage carries on after a line that lost a byte" with scenarios {
  text = """
    .dialect wren
    10 CLS
    .damaged 00 14 15 95 20 ; a byte of this line was dropped
    .damaged 22 59 4f 55 20 52 45 20 49 4e 20 41 20 43 41 56 45 22
    30 INPUT A$
    40 GOTO 20
    .end
    .bytes 48 49

    """
  expect_listed_every_way(
    text,
    "--salvage",
    """
      .dialect wren
      10 CLS
      ; note: damage starts at offset 7
      .damaged 00 14 15 95 20 22 59 4F 55 20 52 45 20 49 4E 20  ; |.... "YOU RE IN |
      .damaged 41 20 43 41 56 45 22                             ; |A CAVE"|
      30 INPUT A$
      40 GOTO 20
      .end
      ; note: there are bytes after the end of the program
      .bytes 48 49                                            ; |HI|

      """,
  )
}

// Eight lines, ten apart, that say "A" to "H".
fn eight_lines(first: Int, keyword: Str) -> Text {
  List.filled_by(8, at => "{first + 10 * at} {keyword} \"{Char('A' + u8(at))}\"\n").join("")
}

test "damage with no run after it takes the rest of the file" with scenarios {
  says = eight_lines(30, "SAY")
  text = ".dialect magpie\n10 WIPE\n.damaged 00 14 86 C1 20 22 48 49 22\n{says}100 HALT\n120 WIPE\n.cut\n"
  expect_listed_every_way(
    text,
    "--salvage",
    """
      .dialect magpie
      10 WIPE
      ; note: damage starts at offset 7
      .damaged 00 14 86 C1 20 22 48 49 22                       ; |.... "HI"|
      {says}; note: damage starts at offset 80
      .damaged 00 64 01 D0 00 78 01 D4                          ; |.d...x..|
      .cut
      ; note: the file stops before its end marker

      """,
  )
}

test "--dialect finds the lines after a damaged signature" with scenarios {
  prints = eight_lines(10, "PRINT")
  text = ".dialect heron no-signature\n.damaged B1 2D 49\n{prints}"
    + ".damaged{" 00".repeat(17)} 41 56 45 22\n5 CLS\n110 GOTO 300\n.end\n"
  expected = """
    .dialect heron no-signature
    ; note: the file doesn't start with heron's signature
    ; note: damage starts at offset 0
    .damaged B1 2D 49                                         ; |.-I|
    {prints}; note: damage starts at offset 67
    .damaged 00 00 00 00 00 00 00 00 00 00 00 00 00 00 00 00  ; |................|
    .damaged 00 41 56 45 22                                   ; |.AVE"|
    5 CLS
    ; note on line 5: its number isn't above that of the line before
    110 GOTO 300
    .end

    """
  expect_listed_every_way(text, each("--dialect heron", "--salvage --dialect heron"), expected)
}

test "--dialect on a file with no lines" with scenarios {
  expected = """
    .dialect wren no-signature
    ; note: the file doesn't start with wren's signature
    ; note: damage starts at offset 0
    .damaged 48 45 4C 4C 4F                                   ; |HELLO|
    .cut
    ; note: the file stops before its end marker

    """
  expect_listed_every_way(".dialect none\n.bytes 48 45 4C 4C 4F\n", "--dialect wren", expected)
}

test "README.md's program with 65535 misleads salvage, and its rows can be salvaged"
    with scenarios {
  clears = List.filled_by(19, at => "{20 + 10 * at} CLS\n")
  (early, late) = (clears[..3].join(""), clears[4..].join(""))
  text = ".dialect heron\n10 POKE 2,65535\n{early}.damaged 00 32 01\n{late}.end\n"
  with_tool(() => {
    expect run_command("tokenize -o worn.prg", input: text) == CommandResult {}
    expect run_command("list worn.prg").stdout.contains("\n10 POKE 2,65535\n{early}")

    lines = run_command("list --salvage worn.prg").stdout.lines().map(line => copy line)
    expect lines.filter(line => line[0].is_digit() or line == ".end") == [`8207 ,{$0E}`, ".end"]

    rows = lines.filter(line => line.starts_with(".bytes")).join("\n")
    expect run_command("tokenize -o rest.prg", input: ".dialect none\n{rows}\n") == CommandResult {}
    expect run_command("list --dialect heron rest.prg").stdout.ends_with("|\n{late}.end\n")
  })
}

test "a file that stops right after 65535 seems whole to salvage" with scenarios {
  expected = """
    .dialect heron
    10 CLS
    ; note: damage starts at offset 7
    .damaged 00 14 08 A0 20 0E                                ; |.... .|
    .end

    """
  text = ".dialect heron\n10 CLS\n.cut\n.bytes 00 14 08 A0 20 0E FF FF\n"
  expect_listed_every_way(text, "--salvage", expected)
}

test "--salvage alone lists a file with no known signature as before" with scenarios {
  with_tool(() => {
    expect run_command("list --salvage", input: program[1..])
      == run_command("list", input: program[1..])
  })
}

test "a .damaged row after the end exits with 1" with scenarios {
  stderr = "relist: line 4, column 1: the program has ended, so only .bytes can come here\n"
  with_tool(() => {
    expect run_command("tokenize -o d.prg", input: ".dialect wren\n10 CLS\n.end\n.damaged 41\n")
      == CommandResult { exit_code: 1, stderr }
  })
}

test "--label names the file that's salvaged" with scenarios {
  text = ".dialect wren\n10 CLS\n.damaged 00 14 05 95 20 22 48\n30 INPUT A$\n40 GOTO 20\n.end\n"
  stdout = """
    ; listed from cave.prg
    .dialect wren
    10 CLS
    ; note: damage starts at offset 7
    .damaged 00 14 05 95 20 22 48                             ; |.... "H|
    30 INPUT A$
    40 GOTO 20
    .end

    """
  with_tool(() => {
    expect run_command("tokenize -o cave.prg", input: text) == CommandResult {}
    expect run_command("list --label --salvage cave.prg") == CommandResult { stdout }
  })
}

test "--label keeps a name's folders" with scenarios {
  stdout = """
    ; listed from tape 14/side B/Hello (2).prg
    .dialect none
    ; note: the file doesn't start with any dialect's signature
    .bytes 48 45 4C 4C 4F                                   ; |HELLO|

    """
  with_tool(() => {
    write_file("tape 14/side B/Hello (2).prg", "HELLO")
    expect run_command("list --label 'tape 14/side B/Hello (2).prg'") == CommandResult { stdout }
  })
}

test "with -o, the label is saved and names the input, even an empty one" with scenarios {
  with_tool(() => {
    write_file("empty.prg", "")
    expect run_command("list ./empty.prg --label -o out.lst") == CommandResult {}
    expect read_file("out.lst") == """
      ; listed from ./empty.prg
      .dialect none
      ; note: the file doesn't start with any dialect's signature

      """
  })
}

test "--label names standard input" with scenarios {
  stdout = """
    ; listed from standard input
    .dialect heron no-signature
    ; note: the file doesn't start with heron's signature
    ; note: damage starts at offset 0
    .damaged 48 49                                            ; |HI|
    .cut
    ; note: the file stops before its end marker

    """
  command = each("list --dialect heron --label -", "list --dialect heron --label")
  with_tool(() => {
    expect run_command(command, input: "HI") == CommandResult { stdout }
    expect trickled(command, "HI") == stdout.bytes
  })
}

test "a label is one more line, whatever the options and wherever the file ends" with scenarios {
  file = concat([program, "HI"])[..each(0..=program.size + 2)]
  with_tool(() => {
    write_file("a.prg", file)
    for options in ["", "--salvage", "--dialect wren", "--dialect magpie"] {
      stdout = "; listed from a.prg\n" + run_command("list {options} a.prg").stdout
      expect run_command("list {options} --label a.prg") == CommandResult { stdout }
    }
  })
}

test "no name can add to a listing or act on a terminal" with scenarios {
  (name, shown) = each<(Str, Str)>(
    ("a\n.dialect none\n.bytes 41", `a{$0A}.dialect none{$0A}.bytes 41`),
    ("a\rb\r", `a{$0D}b{$0D}`),
    ("\u{1B}[2J\t\u{7F}", `{$1B}[2J{$09}{$7F}`),
    ("café.prg", `caf{$C3}{$A9}.prg`),
    (` {$0A};"~\ `, ` {$0A};"~\ `),
  )

  with_tool(() => {
    write_file(name, program)
    stdout = "; listed from {shown}\n{listing}"
    expect run_command("list --label '{name}'") == CommandResult { stdout }
    expect run_command("tokenize -o back.prg", input: stdout) == CommandResult {}
    expect read_file_bytes("back.prg") == program
  })
}

test "a run that's refused prints no label" with scenarios {
  (arguments, message) = each<(Str, Str)>(
    ("lost.prg", "\"lost.prg\": no such file or folder"),
    ("tapes", "\"tapes\": it's a folder"),
    ("tapes -o hi.prg", "\"tapes\": it's a folder"),
    ("hi.prg -o hi.prg", "the output would replace the input"),
  )

  with_tool(() => {
    write_file("tapes/a.prg", program)
    expect run_command("list --label {arguments}")
      == CommandResult { exit_code: 2, stderr: "relist: {message}\n" }
    expect read_file_bytes("hi.prg") == program
  })
}

test "only list takes --label" with scenarios {
  with_tool(() => {
    expect run_command("list --help").stdout.contains("--label")
    outcome = run_command("tokenize --label", input: ".dialect none\n.bytes 48 49\n")
    expect outcome.exit_code == 2 and outcome.stdout == ""
  })
}
