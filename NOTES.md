# Notes

## Open questions
- SPEC.md gives no file format, dialects or listing syntax, so all of them are invented here.
  README.md describes them. If the museum has files of its own, the tables have to be fitted to them.
- SPEC.md doesn't say what to do with a damaged file, or one that isn't a program at all. It's listed
  anyway, with a note, and the exit code is 0, since the listing still has every byte.

## Rules that must always hold
1. Any file, however odd or damaged, comes back byte for byte from its listing.
2. Wherever plain text would be tokenized differently from the original, the listing has an escape.
   A program that was simply typed in has none.
3. A keyword's byte inside a string is never expanded. Nor is one in a remark, in DATA or in an
   embedded number.
4. Nothing in a file can hide from the reader or act on their terminal. A listing is printable
   ASCII, and tricks get a note.
5. Memory doesn't grow with the input, and no input crashes the command.
6. A mistake in a listing is reported and never guessed at, and a run that fails leaves the output
   file as it was.
