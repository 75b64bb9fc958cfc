# Reviews

## 2027-01-07, at 8d74068: no bug found

### What was tried
All of it was on the built command.
- 60,000 typed lines in each dialect, against a tokenizer written from README.md. They gave the same
  bytes, and listed as they were typed. Cutting 1,200 more at every byte invented no trick.
- 3,000 worn files, with bytes dropped, added, repeated and cut off, listed plainly, with `--salvage`
  and with `--dialect`. All came back, with LF or CR LF. Salvage agreed with a model of README.md's
  rules, `--label` added just its line, and sending a tenth of them in small pieces changed nothing.
- Tricks that meet in one line, false numbers, text that looks like a listing's own lines, and
  mistakes in a listing.
- Labels for odd names: `.//a`, `./-`, `-x`, `~/x`, spaces at either end, CR LF, and 3,600 bytes of `é`.
- `-o` through links, to a FIFO, to a folder, to the input under other names, past a limit on size,
  and ended by a signal. A terminal, closed and non-blocking streams, and a full disk. An input that
  was replaced while it was read was listed whole, and one that was cut short gave an error.
- Eight 20 MB files made to slow salvage or the notes. Each went both ways in under a second.
  slow/memory.py passes, with a peak of 4.5 MB.

### For the owner to decide
Each of these follows README.md and NOTES.md, but could hurt a user. The worst is first.
1. **A listing that's cut partway through a `.bytes` row can give a shorter file, with exit code 0.**
   `printf HELLO | relist list` ends in `.bytes 48 45 4C 4C 4F`. If a copy of it stops after
   `.bytes 48 45`, with no line feed, `tokenize` writes `HE`. The owner has accepted the loss of
   whole rows, and README.md warns only of that.
2. **Salvage can make a file that's cut short look as if it ended properly.** Take
   `B1 2D 48 00 0A 01 9A 00 14 08 A0 20 0E FF FF`, which stops in `20 POKE 65535`. Plain `list` gives
   `.cut`, and shows that line. `--salvage` takes the number's `FF FF` for the end marker, so it gives
   a row of damage and `.end`, and no note says that the file stops early.
3. **Salvage can show less than plain `list`, tricks included.** In a file with lines 10, 5, 20 and 30
   and no end marker, the last three become damage, and backspaces in line 20 get no note. Lines after
   a stray `FF FF` get no notes either, with or without salvage.
4. **A pipe lets a run replace its own input.** `cat a.lst | relist tokenize -o a.lst` exits with 0,
   and leaves the program file in `a.lst`. The comments that were typed into the listing are lost.
5. **A label doesn't show a name with accents as it was given,** though the ticket asks for that.
   `café.prg` is labeled `caf{$C3}{$A9}.prg`, and so is a file that really has that name. A name in
   Greek or Japanese can't be read at all. This is the open question in NOTES.md.

## 2027-01-07, at 29b7119: two small bugs

### Bugs
Neither affects the round trip. The worst is first.
1. **A line that's cut short loses its note if the trick is in its last digits.**
   - Input: `printf '\261-H\0\12\6\200 12\377' | relist list`. The file stops in the first byte of a
     keyword, after a `12` that's stored as plain digits.
   - Right answer: `; note on line 10: typing it in would store different bytes`. Heron embeds a `12`
     that a keyword follows, so no lost byte could have made this line ordinary. Rule 4 says that
     tricks get a note, and NOTES.md excuses only the stopping partway. The whole line gets that
     note, and so does the cut one with `+` in place of `FF`.
   - It did: it showed `10 PRINT {1}2{$FF}`, with no note on the line.
   - The note is also missing for `'\261-H\0\12\6\200 \17\0011'`, which shows as `10 PRINT 1{1}`, a digit
     right after an embedded number. So it is for `'\261-M\0\24\14\303 LIVES=3\16\143'`, the sample's
     false number less its last byte, whose value can't be the 3 that's shown.
2. **A run deletes its input, if that's the hidden file left by an earlier run with the same `-o`.**
   - Input: run `(head -c 100000 /dev/zero; sleep 9) | relist list -o a.lst`, and press Ctrl-C. Then
     give the file that it leaves to `relist list .a.lst.*.saving~ -o a.lst`, or to `tokenize`.
   - Right answer: the input is kept, or the run is refused. Rule 6 says that no run changes its input.
   - It did: it wrote `a.lst`, deleted its input and exited with 0. With another name after `-o`, the
     input is kept. Few users would meet this.

### For the owner to decide
These follow README.md and NOTES.md. The five in the review above are still open.
1. **One good line with 65535 in it can make salvage give up on the rest of a program.** Tokenize heron's
   `10 POKE 2,65535`, `20 CLS` and so on up to 200, and drop the byte of line 50's text. Plain `list`
   shows lines 10 to 40. `--salvage` reports damage at offset 3, invents a line 8207, takes the
   number's `FF FF` for `.end`, and leaves all the other lines in `.bytes`. `--dialect heron` does the
   same if only the signature is lost. With `POKE 1,65535`, just line 50 is lost.
   It isn't rare. In 800 heron and magpie programs of 200 lines, with 65535 in one statement of 50 and
   one byte dropped, 58 lost over 50 lines. Without that number, none lost more than 9. README.md
   warns of `FF FF` where a line should start, but not of one that's embedded in a good line.
2. **A `.damaged` row that's moved or edited can end the program early, with no error.** With
   `.damaged FF FF` between lines 10 and 20, `tokenize` exits with 0, and line 20 comes after the
   file's end marker.

### What was tried
All of it was on the built command.
- The notes, against a model that shows a line and types it in again. Five million lines, every one
  of up to five pieces from a set of awkward ones in each dialect, came back, and had a note just
  when the model said so. Of 16,000 lines that were cut short, none got a false note. The 621 that
  the model found odd and that got no note led to bug 1.
- How much salvage saves of 12,000 typed programs, with a byte dropped, the signature lost, a block
  repeated or zeroed, or one program inside another. All came back. An offset past 4 GiB was right.
- A pipe or a FIFO that stalls for over five minutes, on either side. Eight runs at once with the same
  `-o`. A hangup that's ignored, stopping and continuing, and Ctrl-D at a terminal.
- Options that are repeated, misplaced or given a value. `-o` with `in/`, `gone/../in`, a name of 255
  bytes, a dangling link, a private file, and a standard stream that's being appended to.
- Listings with numbers that overflow, odd spaces, UTF-16, NULs or Ctrl-Z at the end, and two joined.
