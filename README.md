# relist

Turns an imaginary home computer's tokenized program files into readable listings, and listings back
into exactly the same bytes. It streams both ways, never runs a program, and notes the tricks that
an author hid in one.

    stet build -o tmp/relist
    tmp/relist tokenize samples/cave.lst -o tmp/cave.prg
    tmp/relist list tmp/cave.prg

That prints:

    .dialect magpie
    10 NOTE THE DRAGON'S CAVE
    20 SET LIVES=3{=99}
    ; note on line 20: a number is shown as 3, but its value is 99
    30 SAY "GO NORTH {$C9} BOAT?"
    ; note on line 30: a keyword's byte is in a string, a remark or DATA, and wasn't expanded
    40 POKE 23,0:NOTE{$08}{$08}{$08}{$08}{$08}{$08}{$08}{$08}{$08}{$08}{$08}{$08}{$08}{$08}WIPE
    ; note on line 40: backspaces hide text, so the screen shows |40 WIPE|
    50 IF {T}OTAL>=100 THEN GO TO 10
    ; note on line 50: typing it in would store different bytes
    .end
    ; note: there are bytes after the end of the program
    .bytes 48 49 20 4D 55 4D                                ; |HI MUM|

Both commands read standard input if there's no file, and print unless they're given `-o FILE`, which
is written completely or not at all. The exit code is 1 for a mistake in a listing, which is reported
with its line and column, and 2 for wrong arguments or a file that can't be read or written.

On a 2 GB input, each command used about 1 MB of memory and read about 100 MB a second. The most
memory seen was 2.5 MB, for a file with a note on every line.

## Program files
A file is the bytes `B1 2D` and the dialect's letter, then its lines, and then `FF FF`. A line is its
number (two bytes, high first), its length (one byte) and that many bytes.

| Dialect | Letter | Keywords | `300` is stored as | Remarks | DATA |
|-|-|-|-|-|-|
| wren | `W` | one byte | its digits | `REM` | as typed |
| heron | `H` | one byte, or `FF` and one | `0E 2C 01`, and a number under 256 as `0F` and a byte | `REM` or `'` | as typed |
| magpie | `M` | one byte, or `FF` and one | its digits, and then `0E 2C 01` | `NOTE` | like other code |

The keywords are in src/dialects.stet. They're in capitals, and the longest one is matched wherever
it starts, even in a name such as SC**OR**E. Nothing is tokenized in a string, in a remark, which
runs to the end of the line, or in DATA that's stored as typed, which runs to a colon outside quotes.
Digits become an embedded number if they're at most 65535, have no leading zero, don't follow a
letter, a digit or a point, and aren't followed by a point or by an escape such as `{=20}`.

## Listings
| Line | Stands for |
|-|-|
| `.dialect NAME` | The signature. It comes first. `none` is for a file with no known signature, which is all `.bytes` |
| `10 PRINT` | A line, numbered from 0 to 65534. Its text starts after one space |
| `.end` | The end marker |
| `.cut` | Nothing. It replaces `.end` in a file that has no end marker |
| `.bytes 48 49` | Bytes after `.end` or `.cut` |
| `; …` | Nothing. Notes are comments. A comment can also follow a line that starts with a dot |

| Escape | Stands for |
|-|-|
| `{$08}` | A byte, in hex |
| `{T}` | A character that would otherwise start a keyword or a number, or a space at the end of a line |
| `{GO}` | A keyword that would otherwise run into the text after it |
| `{=300}`, `{#7}` | An embedded number of two bytes, or of one |

There are notes for backspaces and other control codes, a keyword's byte in text, a byte that's no
keyword, a number whose value isn't the one shown, bytes that typing the line wouldn't produce, a line
that ends inside a keyword or a number, lines out of order, bytes after the end, and a file that's cut
short or has no signature.

## What's proved, and what's only tested
Proved, for every input:
- A byte that's found to be in a string, a remark or DATA is written as itself or in hex, and never
  as a keyword. Finding where those start and end is only tested.
- Neither direction holds over more than one line's worth of input from one read to the next, and
  converting a line's body allocates nothing. The memory of the whole command is only measured.
- No index, shift or sum in this program's own code can fail, apart from counts that would need 2^63
  steps to overflow. One assumption is checked as it runs: that no whole line is left unlisted when
  the input ends.

Only tested:
- The round trip. It's tried on every line of two bytes, every pair of keywords, generated odd lines
  and files, input that arrives in pieces, and megabytes of noise through the built command.
- That the escapes are right and that ordinary typed text gets none, against a plain tokenizer in
  src/model.tests that follows this page.
- The notes, the error messages, that a listing is printable ASCII, and that a failed run leaves its
  output file alone.
