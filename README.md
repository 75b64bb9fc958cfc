# relist

Turns an imaginary home computer's tokenized program files into readable listings, and listings back
into exactly the same bytes. It streams both ways, never runs a program, and notes the tricks that
an author hid in one.

    stet build -o tmp/relist
    tmp/relist tokenize samples/cave.lst -o tmp/cave.prg
    tmp/relist list tmp/cave.prg

That prints:

    .dialect magpie
    10 NOTE THE DRAGON'S CAVE
    20 SET LIVES=3{=99}
    ; note on line 20: a number is shown as 3, but its value is 99
    30 SAY "GO NORTH {$C9} BOAT?"
    ; note on line 30: a keyword's byte is in a string, a remark or DATA, and wasn't expanded
    40 POKE 23,0:NOTE{$08}{$08}{$08}{$08}{$08}{$08}{$08}{$08}{$08}{$08}{$08}{$08}{$08}{$08}WIPE
    ; note on line 40: backspaces hide text, so the screen shows |40 WIPE|
    50 IF {T}OTAL>=100 THEN GO TO 10
    ; note on line 50: typing it in would store different bytes
    .end
    ; note: there are bytes after the end of the program
    .bytes 48 49 20 4D 55 4D                                ; |HI MUM|

Both commands read standard input if there's no file, and print unless they're given `-o FILE`, which
is written completely or not at all. The exit code is 1 for a mistake in a listing, which is reported
with its line and column, and 2 for wrong arguments, a file that can't be read or written, or an
output that's the same file as the input.

A run with `-o` that's interrupted may leave a hidden file beside its output, such as
`.a.lst.3a442cb53079e519.saving~`, which the next one removes. So no run with `-o` takes such a file
as its input, whether it's named, linked to or redirected: it exits with 2, and changes no file. To
convert one, rename it or leave out `-o`.

On a 2 GB input, each command used about 1 MB of memory and read about 100 MB a second. The most
memory seen was 4.5 MB, for a file with several notes on every line.

## Program files
A file is the bytes `B1 2D` and the dialect's letter, then its lines, and then `FF FF`. A line is its
number (two bytes, high first), its length (one byte) and that many bytes.

| Dialect | Letter | Keywords | `300` is stored as | Remarks | DATA |
|-|-|-|-|-|-|
| wren | `W` | one byte | its digits | `REM` | as typed |
| heron | `H` | one byte, or `FF` and one | `0E 2C 01`, and a number under 256 as `0F` and a byte | `REM` or `'` | as typed |
| magpie | `M` | one byte, or `FF` and one | its digits, and then `0E 2C 01` | `NOTE` | like other code |

The keywords are in src/dialects.stet. They're in capitals, and the longest one is matched wherever
it starts, even in a name such as SC**OR**E. Nothing is tokenized in a string, in a remark, which
runs to the end of the line, or in DATA that's stored as typed, which runs to a colon outside quotes.
Digits become an embedded number if they're at most 65535, have no leading zero, don't follow a
letter, a digit or a point, and aren't followed by a point or by an escape such as `{=20}`.

## Listings
| Line | Stands for |
|-|-|
| `.dialect NAME` | The signature. It comes first. `none` is for a file with no known signature, which is all `.bytes` |
| `.dialect NAME no-signature` | Nothing. It comes first instead, and only chooses the dialect, which can't be `none` |
| `10 PRINT` | A line, numbered from 0 to 65534. Its text starts after one space |
| `.damaged 00 14` | Bytes among a dialect's lines, stored where the row stands. Deleting the rows drops the damage |
| `.end` | The end marker |
| `.cut` | Nothing. It replaces `.end` in a file that has no end marker |
| `.bytes 48 49` | Bytes after `.end` or `.cut` |
| `; …` | Nothing. Notes are comments. A comment can also follow a line that starts with a dot |

A listing has no closing line, so you can strip unwanted bytes by deleting `.bytes` lines. That also
means that a listing that has lost whole `.bytes` or `.damaged` lines gives a shorter file, with no
error.

A listing that stops inside a `.bytes` row, even in the row's comment, is refused. The row has to end
in a line feed, or in a CR that's the listing's last byte. The mistake's column is the one after the
row's last byte, and any other mistake in the row is reported instead. Other last lines need no line
end.

A line ends in LF or CR LF, and the listing's last byte may be a CR. Any other CR is a mistake, even
in a comment, and `{$0D}` is the way to store one. The first such CR in a line is reported ahead of
the line's other mistakes. But a line of over 4096 bytes that isn't a comment is reported as too
long, unless such a CR is among its first 4096.

| Escape | Stands for |
|-|-|
| `{$08}` | A byte, in hex |
| `{T}` | A character that would otherwise start a keyword or a number, or a space at the end of a line |
| `{GO}` | A keyword that would otherwise run into the text after it |
| `{=300}`, `{#7}` | An embedded number of two bytes, or of one |

There are notes for backspaces and other control codes, a keyword's byte in text, a byte that's no
keyword, a number whose value isn't the one shown, bytes that typing the line wouldn't produce, a line
that ends inside a keyword or a number, lines out of order, bytes after the end, and a file that's cut
short or has no signature.

A line that's cut short gets its notes too. Its last digits, or its unfinished number, are only noted
if no lost bytes could have made them what typing stores. So heron's `31 32` gets no note, since a
point may have come next, but `31 32 FF` does.

## Saying which file a listing came from
`list --label` begins the listing with one more line, a comment. The rest is the same as without it:

    ; listed from tape 14/side B/cave.prg
    .dialect magpie
    10 NOTE THE DRAGON'S CAVE

The name is the one on the command line, with its folders, or `standard input` if there's no file or
it's `-`. A listing is printable ASCII, so any other byte of a name is written in hex: a line feed is
`{$0A}`, and `café.prg` is `caf{$C3}{$A9}.prg`. The option works with `--salvage`, `--dialect` and
`-o`. A file that can't be opened gets no label.

## Salvaging a damaged file
One dropped byte or wrong length can turn the lines after it into nonsense. `list --salvage` sets the
damage aside and carries on, and the listing still gives back every byte:

    .dialect wren
    10 CLS
    ; note: damage starts at offset 7
    .damaged 00 14 15 95 20 22 59 4F 55 20 52 45 20 49 4E 20  ; |.... "YOU RE IN |
    .damaged 41 20 43 41 56 45 22                             ; |A CAVE"|
    30 INPUT A$
    40 GOTO 20
    .end

Each stretch of damage gets one note, which counts the file's first byte as 0. The note on order
compares a line with the last one listed, even across damage. The exit code is still 0.

A **run** is eight whole lines, one right after another, each numbered above the one before. One to
seven such lines followed by `FF FF` are also a run, and so is `FF FF` alone as the file's last two
bytes. `FF FF` is never a line's number. A line, whole or cut short, **hides** a run that starts at
any of its bytes but the first, header included. Wherever a line should start, the first of these
that applies is taken:
1. `FF FF`, or a run's first line, is listed as usual.
2. If this line hides a run, damage starts here.
3. If it's whole, and its number isn't above that of the last line listed, damage starts here.
4. Otherwise it's listed as usual, whole or cut short.

Damage ends where the next run starts, passing over any run whose first line hides another. With no
such run, it takes the rest of the file, and `.cut` follows.

**This is a guess, and it has limits:**
- A damaged line can pass for a good one. Nothing shows that a byte of its text or its number is
  wrong, so long as its length fits and its number rises.
- Good lines can be set aside, such as fewer than eight between two stretches of damage, or between
  damage and the place where a file is cut short.
- `FF FF` where a line should start still ends the program, even if damage put it there. What follows
  is listed as `.bytes`.
- An embedded 65535, even in a good line, can be taken for the end marker, since it's `FF FF` too.
  Take heron's `10 POKE 2,65535`, `20 CLS` and so on up to 200, and drop the byte of line 50's text.
  Plain `list` shows lines 10 to 40. Salvage shows none of them: it invents a line 8207, ends the
  program there, and leaves the rest in `.bytes`. In the same way, a file that's cut short can seem
  whole: one that stops right after `POKE 65535` gets `.end`, and no note that it's cut short.
- Rows, whether `.damaged` or `.bytes`, get no notes on tricks. So salvage can show less than plain
  `list`, and it's worth reading both.

With `--salvage` alone, a file with no known signature is all `.bytes`, as it is without.
`list --dialect NAME` takes wren, heron or magpie, and implies `--salvage`. If the file doesn't start
with that dialect's signature, even if it has another's, the listing starts:

    .dialect heron no-signature
    ; note: the file doesn't start with heron's signature

Damage then starts at offset 0, and ends as above. If that leaves it no bytes, it gets no note.

To salvage the rows that are left over after a false `.end`, tokenize them under `.dialect none`, and
list the result with `--dialect`:

    tmp/relist list --salvage worn.prg -o worn.lst
    (echo .dialect none; grep '^\.bytes' worn.lst) | tmp/relist tokenize -o rest.prg
    tmp/relist list --dialect heron rest.prg

For the heron program above, that shows lines 60 to 200. Lines 20 to 40 are too few to be a run, so
they're set aside with line 50.

## What's proved, and what's only tested
The proofs cover the conversions and the label. How the command hands them its options and its input,
and writes out their results, is only tested.

Proved, for every input:
- **Any file comes back byte for byte from its listing,** however damaged it is, with or without
  `--salvage` or `--dialect`, and whatever pieces the file and the listing arrive in. Neither
  conversion fails, panics or runs forever on the way. See `file_comes_back` in src/round_trip.stet.
  A listing whose line ends were changed to CR LF is only tested.
- **A label is one printable comment, whatever the name,** and a name in printable ASCII is kept
  exactly. The file still comes back from a labeled listing if the name has at most 800 bytes. See
  src/label.stet, and `labeled_file_comes_back` in src/round_trip.stet. That it comes back with a
  longer name is only tested.
- **Salvage's guess at whether damage starts or ends at a place follows the rules above,** as
  src/damage_rules.stet restates them. The guess depends only on the next 2321 bytes, and the rules
  find no damage in a sound file: whole lines with rising numbers, and an end marker. That `list`
  waits for those bytes, guesses at the right places and acts on the guess is only tested.
- **A listing with a stray CR is never accepted,** wherever the CR is and whatever pieces the listing
  arrives in. A CR is stray unless a line feed comes next or it's the last byte. See `restored` in
  src/round_trip.stet. Which mistake is reported, and where, is only tested.
- **A listing that stops inside a `.bytes` row is never accepted,** whatever pieces it arrives in.
  That's one whose last line starts with `.bytes`, and ends in neither a line feed nor a CR. See
  `restored` again. The message and its column are only tested, and so is that a CR will end the row.
- **No byte between quotes is expanded.** In a line's text, a byte that has an odd number of quotes
  before it is written as itself or in hex, and in hex if it's above 127. A quote's byte, `22`, doesn't
  count as a quote inside an embedded number, or after the `FF` that starts a two-byte keyword.
  Nothing is expanded in a remark or DATA either, but where those start and end is only tested.
- **A listing has only printable ASCII and line feeds,** and a note can't be read as anything but a
  comment.
- **A line's text is tokenized as src/syntax.stet says.** The tokenizer finds a mistake just when the
  text breaks those rules or takes more than 255 bytes. That such a mistake then stops `tokenize` is
  only tested. So are the dialects' tables, which the rules share with the program: the keywords,
  their bytes, and the places where a keyword or a number can start.
- **A whole line is never taken for one that's cut short,** with or without salvage. Plain `list`
  also never holds a line back once all its bytes have arrived. That the line is shown as text, and
  not in a row of hex, is only tested.
- **Nothing piles up from one read to the next.** A converter has a fixed size, at most 4096 bytes of
  input are held over, and the output buffer is empty before each piece of input is converted.
  Converting a line's body allocates nothing. The memory of the whole command is only measured, by
  slow/memory.py, which the gate doesn't run.
- **No index, shift or sum in this program's own code can fail,** apart from counts that would need
  2^63 steps to overflow. `list` would also stop at a file of 2^63 bytes.

Checked as the program is built, on every entry of each dialect's tables: that each keyword's
spelling is read as that keyword, that only a marker starts a longer keyword or a number, and that
quotes open and close strings. The proofs rely on this, and a dialect that fails it stops the build.

Only tested:
- That the formats are the ones on this page, and stay so. src/keywords.tests pins the bytes of every
  keyword. A plain tokenizer in src/model.tests, which uses those lists and none of the program's
  code, is compared with every entry of the mode tables and with the listings of generated lines.
- That a listing is readable, since one that was all in hex would come back too: a dialect's
  signature is recognized, and ordinary typed text gets no escapes. Also that a space at the end of a
  line gets one.
- That each trick gets its note, even in a line that's cut short. Every byte is tried in code and in
  each kind of text, and the screen in a backspace's note is compared with a plain model. So is whether
  a line that's cut short could have been typed.
- That a listing is the same whatever pieces the file arrives in, that a sound file lists the same
  with salvage as without, and that damage gets the right notes and rows. src/worn_tapes.tests
  compares whole listings with a plain model, for generated worn files and for tiny ones.
- That mistakes other than a stray CR or an unfinished row, such as a tab in a line's text or a
  misplaced `.end`, get a listing refused. Also what the error messages say, and that what an editor
  adds, such as CR LF, is ignored. The rules for a CR are compared with a plain model, in short and
  long lines and at the cuts between pieces.
- That `--label` uses the name on the command line, gives the right hex for its other bytes, leaves
  the rest of the listing as it was, and prints nothing for an input that can't be read at all.
- The command itself: files that end at any byte and arrive a byte at a time, megabytes of noise,
  output that keeps up with the input, that a failed run leaves its output file alone, and that no
  run changes or removes its own input.
