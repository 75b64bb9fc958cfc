#!/bin/sh
# Tries the built program, $PROGRAM, on real files and pipes. It runs in an empty folder.
set -eu

printf '\261-W\000\012\005\225"HI"\377\377' > hi.prg
printf '.dialect wren\n10 PRINT"HI"\n.end\n' > expected
"$PROGRAM" list hi.prg -o hi.lst
cmp expected hi.lst
cat hi.prg | "$PROGRAM" list | cmp expected -
"$PROGRAM" tokenize < hi.lst | cmp hi.prg -
