import server/scenarios { CommandResult, read_file, read_file_bytes, run_command, write_file }
import ./main { hi_listing, hi_program, trickled, with_tool }
import ./pieces { Sizes, file_of, listing_of }

// The proof of the round trip stops at names of 800 bytes.
test "a file comes back from under a label that's longer than any other line" (
  file: List<u8>,
  sizes: Sizes,
) {
  // The names of x's have labels of 4095 to 4097 bytes.
  name = each("\r".repeat(801), "x".repeat(each(4081..=4083)), "\n.".repeat(2047))
  listing = concat([label_line(name.bytes), listing_of(file)])
  expect file_of(listing, sizes) == file
  expect file_of(listing.replace("\n", "\r\n"), sizes) == file
}

test "--label names the file that's salvaged" with scenarios {
  text = ".dialect wren\n10 CLS\n.damaged 00 14 05 95 20 22 48\n30 INPUT A$\n40 GOTO 20\n.end\n"
  stdout = """
    ; listed from cave.prg
    .dialect wren
    10 CLS
    ; note: damage starts at offset 7
    .damaged 00 14 05 95 20 22 48                             ; |.... "H|
    30 INPUT A$
    40 GOTO 20
    .end

    """
  with_tool(() => {
    expect run_command("tokenize -o cave.prg", input: text) == CommandResult {}
    expect run_command("list --label --salvage cave.prg") == CommandResult { stdout }
  })
}

test "--label keeps a name's folders" with scenarios {
  stdout = """
    ; listed from tape 14/side B/Hello (2).prg
    .dialect none
    ; note: the file doesn't start with any dialect's signature
    .bytes 48 45 4C 4C 4F                                   ; |HELLO|

    """
  with_tool(() => {
    write_file("tape 14/side B/Hello (2).prg", "HELLO")
    expect run_command("list --label 'tape 14/side B/Hello (2).prg'") == CommandResult { stdout }
  })
}

test "with -o, the label is saved and names the input, even an empty one" with scenarios {
  with_tool(() => {
    write_file("empty.prg", "")
    expect run_command("list ./empty.prg --label -o out.lst") == CommandResult {}
    expect read_file("out.lst") == """
      ; listed from ./empty.prg
      .dialect none
      ; note: the file doesn't start with any dialect's signature

      """
  })
}

test "--label names standard input" with scenarios {
  stdout = """
    ; listed from standard input
    .dialect heron no-signature
    ; note: the file doesn't start with heron's signature
    ; note: damage starts at offset 0
    .damaged 48 49                                            ; |HI|
    .cut
    ; note: the file stops before its end marker

    """
  command = each("list --dialect heron --label -", "list --dialect heron --label")
  with_tool(() => {
    expect run_command(command, input: "HI") == CommandResult { stdout }
    expect trickled(command, "HI") == stdout.bytes
  })
}

test "a label is one more line, whatever the options and wherever the file ends" with scenarios {
  file = concat([hi_program, "HI"])[..each(0..=hi_program.size + 2)]
  with_tool(() => {
    write_file("a.prg", file)
    for options in ["", "--salvage", "--dialect wren", "--dialect magpie"] {
      stdout = "; listed from a.prg\n" + run_command("list {options} a.prg").stdout
      expect run_command("list {options} --label a.prg") == CommandResult { stdout }
    }
  })
}

test "no name can add to a listing or act on a terminal" with scenarios {
  (name, shown) = each<(Str, Str)>(
    ("a\n.dialect none\n.bytes 41", `a{$0A}.dialect none{$0A}.bytes 41`),
    ("a\rb\r", `a{$0D}b{$0D}`),
    ("\u{1B}[2J\t\u{7F}", `{$1B}[2J{$09}{$7F}`),
    ("café.prg", `caf{$C3}{$A9}.prg`),
    (` {$0A};"~\ `, ` {$0A};"~\ `),
  )

  with_tool(() => {
    write_file(name, hi_program)
    stdout = "; listed from {shown}\n{hi_listing}"
    expect run_command("list --label '{name}'") == CommandResult { stdout }
    expect run_command("tokenize -o back.prg", input: stdout) == CommandResult {}
    expect read_file_bytes("back.prg") == hi_program
  })
}

test "a run that's refused prints no label" with scenarios {
  (arguments, message) = each<(Str, Str)>(
    ("lost.prg", "\"lost.prg\": no such file or folder"),
    ("tapes", "\"tapes\": it's a folder"),
    ("tapes -o hi.prg", "\"tapes\": it's a folder"),
    ("hi.prg -o hi.prg", "the output would replace the input"),
  )

  with_tool(() => {
    write_file("tapes/a.prg", hi_program)
    expect run_command("list --label {arguments}")
      == CommandResult { exit_code: 2, stderr: "relist: {message}\n" }
    expect read_file_bytes("hi.prg") == hi_program
  })
}
