// What can be wrong with a listing.

pub table Problem       | message: Str {
  unprintable           | "only printable ASCII can be written as itself. Use an escape such as \{$09}"
  unclosed_escape       | "this escape has no closing brace"
  unknown_escape        | "this escape isn't a character, a byte, a number or one of the dialect's keywords"
  number_too_large      | "this number is too large for its escape"
  number_not_in_dialect | "the dialect has no embedded number of this size"
  body_too_long         | "the line takes more than 255 bytes once it's tokenized"
}

// The offset counts bytes from the start of the text that was being read.
pub data Mistake { offset: Int, problem: Problem }
