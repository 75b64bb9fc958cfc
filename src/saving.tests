// A run with -o writes all of its file or none, and never costs the user their input.
import server/scenarios { CommandResult, check_all_or_nothing, read_file, read_file_bytes }
import server/scenarios { run_command, write_file }
import ./main { hi_listing, hi_program, with_tool }

test "a mistake in a listing exits with 1, and leaves the output as it was" with scenarios {
  with_tool(() => {
    stderr = "relist: line 2, column 10: this escape has no closing brace\n"
    expect run_command("tokenize -o hi.prg", input: ".dialect wren\n10 PRINT \{\n.end\n")
      == CommandResult { exit_code: 1, stderr }
    expect read_file_bytes("hi.prg") == hi_program
  })
}

test "a mistake after a lot of output leaves the old file as it was" with scenarios {
  with_tool(() => {
    write_file("long.lst", ".dialect wren\n" + "10 {"X".repeat(255)}\n".repeat(1000))
    stderr = "relist: line 1002, column 1: the listing stops before its .end\n"
    expect run_command("tokenize long.lst -o {each("hi.prg", "new.prg")}")
      == CommandResult { exit_code: 1, stderr }
    expect read_file_bytes("hi.prg") == hi_program and read_file_bytes("new.prg") is none
  })
}

test "whatever fails, the output is the old file or the new one" with scenarios {
  with_tool(() => {
    write_file("out", "old")
    write_file("hi.lst", hi_listing)
    check_all_or_nothing(
      each("list hi.prg -o out", "list --label hi.prg -o out", "tokenize hi.lst -o out")
    )
  })
}

test "a run doesn't remove its input, if an interrupted run left it" with scenarios {
  hidden = ".a.lst.3a442cb53079e519.saving~"
  stdout = """
    .dialect none
    ; note: the file doesn't start with any dialect's signature
    .bytes 48 45 4C 4C 4F                                   ; |HELLO|

    """
  with_tool(() => {
    write_file(hidden, "HELLO")
    outcome = run_command("{each("list", "tokenize")} {hidden} -o a.lst")
    expect read_file(hidden) == "HELLO" and read_file("a.lst") is none
    expect outcome.exit_code == 2 and outcome.stdout == ""
    expect run_command("list {hidden}") == CommandResult { stdout }
  })
}
