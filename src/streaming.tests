// The command's loop that reads, converts and writes.
import server/scenarios { CommandResult, becomes_true, read_file_bytes, run_command, start_command }
import ./files { line_bytes }
import ./main { hi_program, trickled, with_tool }

// The proofs of the round trip stop short of the loop that reads and writes.
test "a file that ends anywhere comes back through the command" with scenarios {
  file = concat([hi_program, "HI"])[..each(0..=hi_program.size + 2)]
  with_tool(() => {
    text = trickled("list", file)
    expect run_command("list", input: file).stdout.bytes == text
    expect trickled("tokenize", text) == file

    // Only a row needs its line end, and a CR will do for that.
    unended = text[..text.size - 1]
    is_row = unended.split('\n').last()?.starts_with(".bytes") == true
    expect trickled("tokenize", concat([unended, if is_row { "\r" } else { "" }])) == file
    expect run_command("tokenize -o out", input: unended).exit_code == Int(is_row)
  })
}

test "the most that can be held over is still converted when the input ends" with scenarios {
  file = concat([hi_program[..3], line_bytes(10, "X".repeat(254), missing: 1)])
  last_line = ".bytes" + " 2A".repeat(1363) + "\r"
  with_tool(() => {
    expect run_command("list -o out.lst", input: file) == CommandResult {}
    expect run_command("tokenize out.lst -o out") == CommandResult {}
    expect read_file_bytes("out") == file
    expect run_command("tokenize", input: ".dialect none\n" + last_line)
      == CommandResult { stdout: "*".repeat(1363) }
  })
}

// If output were held until the input ends, memory would grow with the input.
test "output keeps up with input that hasn't ended" with scenarios {
  line = line_bytes(10, "X".repeat(255))
  text = "10 {"X".repeat(255)}\n"
  (command, head, piece) = each(
    ("list", concat([hi_program[..3]]), line),
    ("list --salvage", concat([hi_program[..3]]), line),
    ("list --label", concat([hi_program[..3]]), line),
    ("list --dialect wren", concat(["not a program"]), line),
    ("list", concat(["not a program"]), line),
    ("tokenize", concat([".dialect wren\n"]), concat([text])),
  )

  with_tool(() => {
    process = start_command(command)
    process.type_bytes(head)
    for _ in 0..3 {
      // This is twice as much as standard output buffers.
      before = process.stdout_bytes().size
      process.type_bytes(piece.repeat(512))
      expect becomes_true(1s, () => process.stdout_bytes().size > before)
    }

    expect process.exit_code() is none
    process.signal(:kill)
  })
}

test "a reader that goes away ends the tool with 141" with scenarios {
  with_tool(() => {
    process = start_command("list hi.prg")
    process.close_output()
    expect process.wait_for_exit(1m) == 141
  })
}
