// The round trip, as functions that run both directions and are proved always to return true. The
// command doesn't call them.
import ./dialects { Dialect }
import ./layout { max_body_size }
import ./lister { Lister }
import ./modes { Tables }
import ./tokenizer { BodyBuffer, tokenize }

// It makes no difference what earlier lines left in the lister or the buffer.
pub fn line_comes_back(
  dialect: Dialect,
  body: [u8],
  edit lister: Lister,
  edit buffer: BodyBuffer,
) -> Bool {
  require body.size <= max_body_size
  claim result
  claim never panics
  claim terminates

  tables = Tables.of(dialect)
  lister.list(tables, body)
  size = tokenize(tables, lister.line_text(), edit buffer) catch _ { return false }
  buffer[..size] == body
}
