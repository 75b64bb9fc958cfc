// What can be wrong with a listing.

pub table Problem       | message: LogLine {
  unprintable           | "only printable ASCII can be written as itself. Use an escape such as \{$09}"
  unclosed_escape       | "this escape has no closing brace"
  unknown_escape        | "this escape isn't a character, a byte, a number or one of the dialect's keywords"
  number_too_large      | "this number is too large for its escape"
  number_not_in_dialect | "the dialect has no embedded number of this size"
  body_too_long         | "the line takes more than 255 bytes once it's tokenized"
  line_too_long         | "only a comment can be longer than 4096 bytes"
  stray_cr              | "a carriage return has to be followed by a line feed. To store one, use \{$0D}"
  unknown_line          | "expected a line number, a comment, .dialect NAME, .damaged, .end, .cut or .bytes"
  bad_line_number       | "expected a line number from 0 to 65534, and then a space"
  no_dialect            | "a listing has to start with .dialect"
  unknown_dialect       | "the dialect has to be wren, heron, magpie or none"
  no_signature_for_none | "no-signature can only follow wren, heron or magpie"
  second_dialect        | "a listing has only one .dialect"
  bytes_before_end      | ".bytes has to come after .end or .cut"
  line_after_end        | "the program has ended, so only .bytes can come here"
  bad_hex               | "each byte has to be two hex digits"
  unfinished_row        | "the listing stops in this .bytes row, so part of it may be lost. A whole row ends in a line feed"
  no_end                | "the listing stops before its .end"
}

// The offset counts bytes from the start of the text that was being read.
pub data Mistake { offset: Int, problem: Problem }

// Lines and columns count from 1.
pub data BadListing { line: Int, column: Int, problem: Problem }
