# Notes

## Rules that must always hold
1. Any file, however odd or damaged, comes back byte for byte from its listing, with LF or CR LF
   line ends, and with or without `--salvage`, `--dialect` or `--label`.
2. Wherever plain text would be tokenized differently from the original, the listing has an escape.
   A program that was simply typed in has none, except for a `{` or a space at the end of a line.
3. A keyword's byte inside a string is never expanded. Nor is one in a remark, in DATA that's stored
   as typed or in an embedded number.
4. Nothing in a file can hide from the reader or act on their terminal. A listing is printable
   ASCII, and tricks get a note.
5. Memory doesn't grow with the input, even with one long comment or one long stretch of damage, and
   no input crashes the command.
6. A listing with a mistake is refused, and never guessed at. So neither a stray CR nor stopping
   inside a `.bytes` row can make part of it vanish without an error.
7. A run that fails leaves the file that `-o` names as it was, and no run changes or removes its
   input, even one that fails.
8. A keyword's bytes never change, or old files and old listings would be converted differently.
9. Salvage never touches a sound file. One with a signature, whole lines with rising numbers and an
   end marker lists the same with `--salvage` as without, whatever follows the marker.
10. Neither a listing nor the mistake that's reported depends on the pieces in which the input arrives.

## Other rules

### Listing a file
- In heron and magpie, `FF` in code takes the next byte with it even if they make no keyword. So
  `FF 22` opens no string, and a keyword after it is expanded.
- A byte above 127 in text is escaped, but gets no note unless it's a keyword's.
- In a backspace's note, each backspace rubs out one character, even of the line's number, and a
  byte that isn't a character is shown as `?`.
- In magpie, the number that's shown is the digits and points right before an embedded number, so
  `03{=99}` and `3.5{=3}` are noted as false, and `3.0{=3}` isn't. With nothing there, or a space or
  a name, the note only says that typing the line would store different bytes.
- A line that's cut short is shown in a comment, with no note that it stops partway through a keyword
  or a number. Its length byte isn't asked how many bytes were lost. Last digits that come right after
  an embedded number always get the note on typing, even if that number is noted as false.
- Salvage looks about nine full lines ahead, so from a pipe its listing lags that far behind.
- Under `--dialect`, a file that's too short for a signature doesn't have one. An empty file gets the
  note on its signature and `.cut`.
- A label doesn't escape a `{` or a last space. So a name that really has `{$0A}` in it gets the same
  label as one with a line feed there.

### Tokenizing a listing
- A listing with no `.end` or `.cut` is refused, so one that lost program lines from its tail can't
  pass for a program. Under `.dialect none` it needs neither.
- Lines are stored in the listing's order, and their numbers may repeat.
- A `.damaged` row's bytes are stored without asking whether they're damage, so `.damaged FF FF`
  between two lines ends the program there.
- A listing may have blank lines, a byte-order mark, and any spaces or tabs before `no-signature`.
  Spaces at the end of a program line are kept. A CR or a byte-order mark counts toward a line's 4096
  bytes.
- An escaped byte changes the mode as the byte itself does, so `{$22}` opens a string where `"` would.
- `tokenize` stops at the first mistake. On standard output, part of the file may have been written.
- A mistake's line counts line feeds, and its column counts bytes, up to 4097. The column is 1 for a
  wrong word or byte in a line that starts with a dot, but a stray CR always gets its own, which
  counts a byte-order mark too. Its message has the words "carriage return".

### Protecting the input
- A run can't tell where a pipe's bytes come from, so it doesn't refuse an output that feeds the pipe.
- If standard error is the input's file, a run that fails gives its exit code and no message. A
  command line that can't be understood has no input, so its message is always printed.
- A hidden temporary file is known by the name that the input leads to, in any folder, so a run with
  `-o` also refuses those of other Stet programs, such as `.partial-tree-of-site`. A hard link to one
  is an ordinary input, and only the hidden name can go. That's so even if the link was deleted after
  the input was redirected from it.
