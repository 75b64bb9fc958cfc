# relist

relist is for the people who look after a software museum's programs for an imaginary home computer.
That machine saved a program as a *tokenized* file, with each keyword squeezed into one or two bytes,
so a text editor can't show it. relist has two commands:

- `list` turns such a file into a *listing*, which is the program as readable text. It adds a note for
  each trick that the author hid, such as backspaces that cover up a statement.
- `tokenize` turns a listing back into a file. If the listing wasn't edited, that file has exactly the
  same bytes as the original.

Neither command ever runs a program, and both use little memory however large the file is.

## Getting started
From the top of this project, build relist, make a program file from a sample, and list that file:

    stet build -o tmp/relist
    tmp/relist tokenize samples/cave.lst -o tmp/cave.prg
    tmp/relist list tmp/cave.prg

That prints:

    .dialect magpie
    10 NOTE THE DRAGON'S CAVE
    20 SET LIVES=3{=99}
    ; note on line 20: a number is shown as 3, but its value is 99
    30 SAY "GO NORTH {$C9} BOAT?"
    ; note on line 30: a keyword's byte is in a string, a remark or DATA, and wasn't expanded
    40 POKE 23,0:NOTE{$08}{$08}{$08}{$08}{$08}{$08}{$08}{$08}{$08}{$08}{$08}{$08}{$08}{$08}WIPE
    ; note on line 40: backspaces hide text, so the screen shows |40 WIPE|
    50 IF {T}OTAL>=100 THEN GO TO 10
    ; note on line 50: typing it in would store different bytes
    .end
    ; note: there are bytes after the end of the program
    .bytes 48 49 20 4D 55 4D                                ; |HI MUM|

The lines that start with `;` are notes. Braces mark an *escape*, which spells out bytes that plain
text wouldn't bring back.

## Input, output and exit codes
Both commands read standard input if there's no file, and print unless they're given `-o FILE`. That
file is written completely or not at all, even if the run is interrupted.

`list` takes any file, and exits with 0 even if the file is damaged or isn't a program. The exit code
is 1 for a mistake in a listing, which `tokenize` reports with its line and column. It's 2 for wrong
arguments, a file that can't be read or written, or an output that's the same file as the input,
whether they're named or redirected.

A run with `-o` that's interrupted may leave a hidden file beside its output, such as
`.a.lst.3a442cb53079e519.saving~`, which the next one removes. So no run with `-o` takes such a file
as its input, whether it's named, linked to or redirected: it exits with 2, and changes no file. To
convert one, rename it or leave out `-o`.

On a 2 GB input, each command used about 1 MB of memory and read about 100 MB a second. The most
memory seen was 4.5 MB, for a file with several notes on every line.

## Program files
A file is the bytes `B1 2D` and the dialect's letter, then its lines, and then `FF FF`. A line is its
number (two bytes, high first), its length (one byte) and that many bytes.

| Dialect | Letter | Keywords | `300` is stored as | Remarks | DATA |
|-|-|-|-|-|-|
| wren | `W` | one byte | its digits | `REM` | as typed |
| heron | `H` | one byte, or `FF` and one | `0E 2C 01`, and a number under 256 as `0F` and a byte | `REM` or `'` | as typed |
| magpie | `M` | one byte, or `FF` and one | its digits, and then `0E 2C 01` | `NOTE` | like other code |

The keywords are in src/dialects.stet. They're in capitals, and the longest one is matched wherever
it starts, even in a name such as SC**OR**E. Nothing is tokenized in a string, in a remark, which
runs to the end of the line, or in DATA that's stored as typed, which runs to a colon outside quotes.
Digits become an embedded number if they're at most 65535, have no leading zero, don't follow a
letter, a digit or a point, and aren't followed by a point or by an escape such as `{=20}`.

## Listings
| Line | Stands for |
|-|-|
| `.dialect NAME` | The signature. It comes first. `none` is for a file with no known signature, which is all `.bytes` |
| `.dialect NAME no-signature` | Nothing. It comes first instead, and only chooses the dialect, which can't be `none` |
| `10 PRINT` | A line, numbered from 0 to 65534. Its text starts after one space |
| `.damaged 00 14` | Bytes among a dialect's lines, stored where the row stands. Deleting the rows drops the damage |
| `.end` | The end marker |
| `.cut` | Nothing. It replaces `.end` in a file that has no end marker |
| `.bytes 48 49` | Bytes after `.end` or `.cut` |
| `; …` | Nothing. Notes are comments. A comment can also follow a line that starts with a dot |

A listing has no closing line, so you can strip unwanted bytes by deleting `.bytes` lines. That also
means that a listing that has lost whole `.bytes` or `.damaged` lines gives a shorter file, with no
error.

A listing that stops inside a `.bytes` row, even in the row's comment, is refused. The row has to end
in a line feed, or in a CR that's the listing's last byte. The mistake's column is the one after the
row's last byte, and any other mistake in the row is reported instead. Other last lines need no line
end.

A line ends in LF or CR LF, and the listing's last byte may be a CR. Any other CR is a mistake, even
in a comment, and `{$0D}` is the way to store one. The first such CR in a line is reported ahead of
the line's other mistakes. But a line of over 4096 bytes that isn't a comment is reported as too
long, unless such a CR is among its first 4096.

| Escape | Stands for |
|-|-|
| `{$08}` | A byte, in hex |
| `{T}` | A character that would otherwise start a keyword or a number, or a space at the end of a line |
| `{GO}` | A keyword that would otherwise run into the text after it |
| `{=300}`, `{#7}` | An embedded number of two bytes, or of one |

There are notes for backspaces and other control codes, a keyword's byte in text, a byte that's no
keyword, a number whose value isn't the one shown, bytes that typing the line wouldn't produce, a line
that ends inside a keyword or a number, lines out of order, bytes after the end, and a file that's cut
short or has no signature.

A line that's cut short gets its notes too. Its last digits, or its unfinished number, are only noted
if no lost bytes could have made them what typing stores. So heron's `31 32` gets no note, since a
point may have come next, but `31 32 FF` does.

## Saying which file a listing came from
`list --label` begins the listing with one more line, a comment. The rest is the same as without it.

    tmp/relist list --label tmp/cave.prg

That starts:

    ; listed from tmp/cave.prg
    .dialect magpie
    10 NOTE THE DRAGON'S CAVE

The name is the one on the command line, with its folders, or `standard input` if there's no file or
it's `-`. A listing is printable ASCII, so any other byte of a name is written in hex: a line feed is
`{$0A}`, and `café.prg` is `caf{$C3}{$A9}.prg`. The option works with `--salvage`, `--dialect` and
`-o`. An input that can't be read at all, such as a missing file or a folder, gets no label.

## Salvaging a damaged file
One dropped byte or wrong length can turn the lines after it into nonsense. `list --salvage` sets the
damage aside and carries on, and the listing still gives back every byte. In this sample, line 20 has
lost a byte:

    tmp/relist tokenize samples/worn.lst -o tmp/worn.prg
    tmp/relist list --salvage tmp/worn.prg

That prints:

    .dialect wren
    10 CLS
    ; note: damage starts at offset 7
    .damaged 00 14 15 95 20 22 59 4F 55 20 52 45 20 49 4E 20  ; |.... "YOU RE IN |
    .damaged 41 20 43 41 56 45 22                             ; |A CAVE"|
    30 INPUT A$
    40 GOTO 20
    .end

Each stretch of damage gets one note, which counts the file's first byte as 0. The note on order
compares a line with the last one listed, even across damage.

A **run** is eight whole lines, one right after another, each numbered above the one before. One to
seven such lines followed by `FF FF` are also a run, and so is `FF FF` alone as the file's last two
bytes. `FF FF` is never a line's number. A line, whole or cut short, **hides** a run that starts at
any of its bytes but the first, header included. Wherever a line should start, the first of these
that applies is taken:
1. `FF FF`, or a run's first line, is listed as usual.
2. If this line hides a run, damage starts here.
3. If it's whole, and its number isn't above that of the last line listed, damage starts here.
4. Otherwise it's listed as usual, whole or cut short.

Damage ends where the next run starts, passing over any run whose first line hides another. With no
such run, it takes the rest of the file, and `.cut` follows.

**Salvage makes exactly this guess, even where a cleverer one would save more. It has limits:**
- A damaged line can pass for a good one. Nothing shows that a byte of its text or its number is
  wrong, so long as its length fits and its number rises.
- Good lines can be set aside, such as fewer than eight between two stretches of damage, or between
  damage and the place where a file is cut short.
- `FF FF` where a line should start still ends the program, even if damage put it there. What follows
  is listed as `.bytes`.
- An embedded 65535, even in a good line, can be taken for the end marker, since it's `FF FF` too.
  samples/poke.lst is heron's `10 POKE 2,65535`, `20 CLS` and so on up to 200, without the byte of
  line 50's text. Plain `list` shows lines 10 to 40. Salvage shows none of them: it invents a line
  8207, ends the program there, and leaves the rest in `.bytes`. In the same way, a file that's cut
  short can seem whole: one that stops right after `POKE 65535` gets `.end`, and no note that it's
  cut short.
- Rows, whether `.damaged` or `.bytes`, get no notes on tricks. So salvage can show less than plain
  `list`, and it's worth reading both.

With `--salvage` alone, a file with no known signature is all `.bytes`, as it is without.
`list --dialect NAME` takes wren, heron or magpie, and implies `--salvage`. If the file doesn't start
with that dialect's signature, even if it has another's, the listing starts:

    .dialect heron no-signature
    ; note: the file doesn't start with heron's signature

Damage then starts at offset 0, and ends as above. If that leaves it no bytes, it gets no note.

To salvage the rows that are left over after a false `.end`, tokenize them under `.dialect none`, and
list the result with `--dialect`:

    tmp/relist tokenize samples/poke.lst -o tmp/poke.prg
    tmp/relist list --salvage tmp/poke.prg -o tmp/poke.lst
    (echo .dialect none; grep '^\.bytes' tmp/poke.lst) | tmp/relist tokenize -o tmp/rest.prg
    tmp/relist list --dialect heron tmp/rest.prg

That shows lines 60 to 200. Lines 20 to 40 are too few to be a run, so they're set aside with line 50.

## What's proved, and what's only tested
`stet prove` proves these of the two conversions and the label, for every input:
- **Any file comes back byte for byte from its listing,** with or without salvage, whatever pieces
  either arrives in, and with no panic or hang. So does a labeled one, if its name has at most 800
  bytes (src/round_trip.stet).
- **A listing is lines of printable ASCII.** Notes and labels are comments, and a label keeps a
  printable name exactly.
- **No byte is expanded** between quotes, in a remark or in DATA that's stored as typed. A `22` inside
  an embedded number or a two-byte keyword isn't a quote.
- **A line's text is tokenized as src/syntax.stet says,** or else found to be wrong or too long.
- **A listing is refused** if it has a CR that ends no line, or stops inside a `.bytes` row.
- **A whole line is never taken for a cut one,** and plain `list` never holds one back.
- **Each of salvage's guesses follows the rules above** (src/damage_rules.stet), which look at most
  2321 bytes ahead, and find no damage in whole, rising lines with an end marker.
- **Nothing piles up.** At most 4096 bytes are held between reads, and converting a line's body
  allocates nothing.
- **No index, shift or sum in relist's own code fails,** short of 2^63 bytes or steps.

The proofs rely on each dialect's tables agreeing with themselves about keywords, markers and quotes,
which the build checks on every entry.

These are only tested:
- The command handles its options, input and output rightly, keeps up with its input, and never harms
  that input or leaves half an output file.
- The formats are the ones on this page. That covers each keyword's bytes, and where keywords,
  numbers, remarks and DATA start and end, since the proofs take those from the program's own tables.
- A listing is readable: signatures are recognized, whole lines are shown as text, and ordinary text
  gets no escapes, though a last space does.
- Each trick gets the right note, even in a line that's cut short.
- A listing is the same whatever pieces the file arrives in.
- Salvage waits for enough bytes, guesses at the right places, writes the right rows and notes, and
  leaves a sound file's listing alone.
- Every other kind of mistake, even one in a line's text, gets a listing refused. The right mistake is
  reported, with the right message, line and column.
- What an editor adds, such as CR LF, is ignored, and a last CR ends a row.
- A label has the right name and hex, changes nothing else, and is left out for an unreadable input.
  A file comes back from under a name of over 800 bytes.

The whole command's memory is only measured, by slow/memory.py, which the tests don't run.
