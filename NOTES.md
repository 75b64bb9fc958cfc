# Notes

## Rules that must always hold
1. Any file, however odd or damaged, comes back byte for byte from its listing, with LF or CR LF
   line ends, and with or without `--salvage`, `--dialect` or `--label`.
2. Wherever plain text would be tokenized differently from the original, the listing has an escape.
   A program that was simply typed in has none, except for a `{` or a space at the end of a line.
3. A keyword's byte inside a string is never expanded. Nor is one in a remark, in DATA or in an
   embedded number.
4. Nothing in a file can hide from the reader or act on their terminal. A listing is printable
   ASCII, and tricks get a note.
5. Memory doesn't grow with the input, even with one long comment or one long stretch of damage, and
   no input crashes the command.
6. A mistake in a listing is reported and never guessed at, a run that fails leaves the file that
   `-o` names as it was, and no run changes or removes its input, even one that fails.
7. A keyword's bytes never change, or old files and old listings would be converted differently.
8. A CR never makes part of a listing vanish without an error.
9. Salvage never touches a sound file. One with a signature, whole lines with rising numbers and an
   end marker lists the same with `--salvage` as without, whatever follows the marker.
10. A listing doesn't depend on the pieces in which the file arrives.
11. After its first line, a listing made with `--label` is exactly the one made without it.
12. A listing that stops inside a `.bytes` row is never accepted, whatever pieces it arrives in.

## Other rules
- The file format, the dialects and the listing's syntax are the invented ones in README.md.
- A damaged or unknown file is listed, with a note and exit code 0.
- Salvage makes exactly the guess that README.md gives, even where a cleverer one would save more.
  Strings, remarks and tricks are those of the lines that it lists, and damage gets only its one note.
- Salvage looks about nine full lines ahead, so from a pipe its listing lags that far behind.
- Under `--dialect`, a file that's too short for a signature doesn't have one. An empty file gets the
  note on its signature and `.cut`, but no note on damage.
- A label keeps every printable character of a name, even a `{` or a space at its end. So a name that
  really has `{$0A}` in it gets the same label as one with a line feed there.
- An input that opens but can't be read at all, such as a folder, gets no label either.
- `tokenize` stores a `.damaged` row's bytes without asking whether they're damage, and takes any
  spaces or tabs before `no-signature`.
- A listing needs no closing line, since deleting `.bytes` lines is how unwanted bytes are stripped.
- A byte above 127 in text is escaped, but gets no note unless it's a keyword's.
- In heron and magpie, `FF` in code takes the next byte with it even if they make no keyword. So
  `FF 22` opens no string, and a keyword after it is expanded.
- A listing with no `.end` or `.cut` is refused, so one that lost program lines from its tail can't
  pass for a program. Under `.dialect none` it needs neither.
- `tokenize` keeps lines in the listing's order, and accepts repeated numbers.
- `tokenize` stops at the first mistake, which is the same whatever pieces the listing arrives in. On
  standard output, part of the file may have been written.
- A listing may have blank lines and a byte-order mark. Spaces at the end of a program line are kept.
  A line that doesn't start with `;` can have at most 4096 bytes, counting a CR or a byte-order mark.
- A mistake's line counts line feeds, and its column counts bytes, up to 4097. The column is 1 for a
  wrong word or byte in a line that starts with a dot, but a stray CR always gets its own, which
  counts a byte-order mark too. Its message has the words "carriage return".
- An escaped byte changes the mode as the byte itself does, so `{$22}` opens a string where `"` would.
- A run is refused, with exit code 2, if its output is the same file as its input, whether they're
  named or redirected. It can't tell where a pipe's bytes come from.
- If standard error is the input's file, a run that fails gives its exit code and no message. A
  command line that can't be understood has no input, so its message is always printed.
- In a backspace's note, each backspace rubs out one character, even of the line's number, and a
  byte that isn't a character is shown as `?`.
- In magpie, the number that's shown is the digits and points right before an embedded number, so
  `03{=99}` and `3.5{=3}` are noted as false, and `3.0{=3}` isn't. With nothing there, or a space or
  a name, the note only says that typing the line would store different bytes.
- A last line that's cut short is shown in a comment, with its escapes and its notes. That it stops
  partway through a keyword or a number isn't noted as a trick.
- Such a line gets the note on typing if no lost bytes, however many, could have made its last digits
  or its unfinished number what typing stores. Its length byte isn't asked how many were lost. Digits
  right after an embedded number always get the note, even if that number is noted as false.
- A run with `-o` that's ended by a signal, such as Ctrl-C, leaves the old file whole.
- A hidden temporary file is known by the name that the input leads to, in any folder, so a run with
  `-o` also refuses those of other Stet programs, such as `.partial-tree-of-site`. A hard link to one
  is an ordinary input, and only the hidden name can go. That's so even if the link was deleted after
  the input was redirected from it.
