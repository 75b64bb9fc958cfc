// The two commands and their arguments. These tests run the real main on a simulated machine, with
// helpers that the tests of saving, streaming, line ends, salvage and labels also use.
import server/scenarios { CommandResult, read_file, read_file_bytes, run_command, start_command }
import server/scenarios { wait, write_file }

pub const hi_program: [u8] = [0xB1, 0x2D, 'W', 0, 10, 5, 0x95, '"', 0x95, 'I', '"', 0xFF, 0xFF]
pub const hi_listing = """
  .dialect wren
  10 PRINT"\{$95}I"
  ; note on line 10: a keyword's byte is in a string, a remark or DATA, and wasn't expanded
  .end

  """

pub fn with_tool(scene: fn()) {
  scenarios.run(main, autostart: false, () => {
    write_file("hi.prg", hi_program)
    scene()
  })
}

// Runs the command on a pipe that gives it one byte at a time.
pub fn trickled(command: Str, input: [u8]) -> List<u8> {
  process = start_command(command)
  for byte in input {
    process.type_bytes([byte])
    wait(1ms)
  }

  process.close_input()
  expect process.wait_for_exit(1m) == 0
  process.stdout_bytes()
}

test "list reads a file or standard input, and prints or saves" with scenarios {
  with_tool(() => {
    expect run_command("list hi.prg") == CommandResult { stdout: hi_listing }
    expect run_command("list", input: hi_program) == CommandResult { stdout: hi_listing }
    expect run_command("list - -o out", input: hi_program) == CommandResult {}
    expect read_file("out") == hi_listing
  })
}

test "tokenize gives the file back" with scenarios {
  with_tool(() => {
    expect run_command("tokenize -o out", input: hi_listing) == CommandResult {}
    expect read_file_bytes("out") == hi_program
  })
}

// Tokenizes a listing that has no notes, and expects `list` to give it back with them.
fn expect_notes_added(expected: Str) {
  text = expected.lines().filter(line => not line.starts_with(";")).join("\n") + "\n"
  with_tool(() => {
    expect run_command("tokenize -o a.prg", input: text) == CommandResult {}
    expect run_command("list a.prg") == CommandResult { stdout: expected }
  })
}

test "list notes each of a line's tricks, in a fixed order" with scenarios {
  expect_notes_added("""
    .dialect magpie
    10 SET LIVES=3\{=99}
    ; note on line 10: a number is shown as 3, but its value is 99
    20 SAY "GO \{$C1}"\{$07}
    ; note on line 20: control codes could hide or change what's on the screen
    ; note on line 20: a keyword's byte is in a string, a remark or DATA, and wasn't expanded
    30 WIPE:NOTE\{$08}\{$08}\{$08}\{$08}\{$08}
    ; note on line 30: backspaces hide text, so the screen shows |30 WIPE|
    30 \{T}O\{$FE}\{$0E}
    ; note on line 30: a byte in the code isn't any keyword
    ; note on line 30: it ends partway through a keyword or a number
    ; note on line 30: typing it in would store different bytes
    ; note on line 30: its number isn't above that of the line before
    .end

    """)
}

test "list keeps each kind of escape, and shows a last line that's cut short" with scenarios {
  expect_notes_added("""
    .dialect heron
    10 PRINT \{#7}\{=7},300:\{INPUT}$' TO\{ }
    ; note on line 10: typing it in would store different bytes
    20 DATA TO,"A:B":PRINT INKEY$
    .cut
    ; note: the file stops in this line: 30 PRINT \{1}2
    .bytes 00 1E 06 80 20 31 32                             ; |.... 12|

    """)
}

test "tokenize skips a byte-order mark, comments and blank lines" with scenarios {
  text =
    "\u{FEFF}; tape 14\n\n.dialect wren no-signature\n.damaged 48 49\n  \n.cut ; the tape ran out"
  with_tool(() => {
    expect run_command("tokenize", input: text) == CommandResult { stdout: "HI" }
  })
}

test "a mistake is reported with its line and its column" with scenarios {
  (lines, message) = each<(Text, Str)>(
    ("10 CLS\n20 GO", "line 3, column 6: the listing stops before its .end"),
    (
      "10 {"X".repeat(255)}\n20 {"X".repeat(256)}\n.end\n",
      "line 3, column 259: the line takes more than 255 bytes once it's tokenized",
    ),
  )

  with_tool(() => {
    expect run_command("tokenize -o a.prg", input: ".dialect wren\n" + lines)
      == CommandResult { exit_code: 1, stderr: "relist: {message}\n" }
  })
}

test "a .damaged row after the end exits with 1" with scenarios {
  stderr = "relist: line 4, column 1: the program has ended, so only .bytes can come here\n"
  with_tool(() => {
    expect run_command("tokenize -o d.prg", input: ".dialect wren\n10 CLS\n.end\n.damaged 41\n")
      == CommandResult { exit_code: 1, stderr }
  })
}

test "wrong arguments exit with 2" with scenarios {
  with_tool(() => {
    expect run_command("list x")
      == CommandResult { exit_code: 2, stderr: "relist: \"x\": no such file or folder\n" }
    expect run_command("list hi.prg -o ./hi.prg")
      == CommandResult { exit_code: 2, stderr: "relist: the output would replace the input\n" }
    expect read_file_bytes("hi.prg") == hi_program
    expect run_command("").exit_code == 2
    expect run_command("tokenize --salvage", input: hi_listing).exit_code == 2
    expect run_command("tokenize --dialect wren", input: hi_listing).exit_code == 2
    expect run_command("list --label=yes hi.prg").exit_code == 2
    for name in ["none", "emu", "WREN"] {
      expect run_command("list --dialect {name} hi.prg").exit_code == 2
    }

    expect run_command("--help").stdout.contains("usage")
  })
}

test "only list takes --label" with scenarios {
  with_tool(() => {
    expect run_command("list --help").stdout.contains("--label")
    outcome = run_command("tokenize --label", input: ".dialect none\n.bytes 48 49\n")
    expect outcome.exit_code == 2 and outcome.stdout == ""
  })
}
