# Reviews

## 2027-01-07, at 8d74068: no bug found

### What was tried
All of it was on the built command.
- 60,000 typed lines in each dialect, against a tokenizer written from README.md. They gave the same
  bytes, and listed as they were typed. Cutting 1,200 more at every byte invented no trick.
- 3,000 worn files, with bytes dropped, added, repeated and cut off, listed plainly, with `--salvage`
  and with `--dialect`. All came back, with LF or CR LF. Salvage agreed with a model of README.md's
  rules, `--label` added just its line, and sending a tenth of them in small pieces changed nothing.
- Tricks that meet in one line, false numbers, text that looks like a listing's own lines, and
  mistakes in a listing.
- Labels for odd names: `.//a`, `./-`, `-x`, `~/x`, spaces at either end, CR LF, and 3,600 bytes of `é`.
- `-o` through links, to a FIFO, to a folder, to the input under other names, past a limit on size,
  and ended by a signal. A terminal, closed and non-blocking streams, and a full disk. An input that
  was replaced while it was read was listed whole, and one that was cut short gave an error.
- Eight 20 MB files made to slow salvage or the notes. Each went both ways in under a second.
  slow/memory.py passes, with a peak of 4.5 MB.

### For the owner to decide
Each of these follows README.md and NOTES.md, but could hurt a user. The worst is first.
1. **A listing that's cut partway through a `.bytes` row can give a shorter file, with exit code 0.**
   `printf HELLO | relist list` ends in `.bytes 48 45 4C 4C 4F`. If a copy of it stops after
   `.bytes 48 45`, with no line feed, `tokenize` writes `HE`. The owner has accepted the loss of
   whole rows, and README.md warns only of that.
2. **Salvage can make a file that's cut short look as if it ended properly.** Take
   `B1 2D 48 00 0A 01 9A 00 14 08 A0 20 0E FF FF`, which stops in `20 POKE 65535`. Plain `list` gives
   `.cut`, and shows that line. `--salvage` takes the number's `FF FF` for the end marker, so it gives
   a row of damage and `.end`, and no note says that the file stops early.
3. **Salvage can show less than plain `list`, tricks included.** In a file with lines 10, 5, 20 and 30
   and no end marker, the last three become damage, and backspaces in line 20 get no note. Lines after
   a stray `FF FF` get no notes either, with or without salvage.
4. **A pipe lets a run replace its own input.** `cat a.lst | relist tokenize -o a.lst` exits with 0,
   and leaves the program file in `a.lst`. The comments that were typed into the listing are lost.
5. **A label doesn't show a name with accents as it was given,** though the ticket asks for that.
   `café.prg` is labeled `caf{$C3}{$A9}.prg`, and so is a file that really has that name. A name in
   Greek or Japanese can't be read at all. This is the open question in NOTES.md.
