// The comment that says which file a listing came from.
import ./lister { hex_digit }
import ./syntax { is_printable }

// The label's line, with its line feed. Standard input has no name.
pub fn label_line(name: [u8]?) -> List<u8> {
  spec source = name else "standard input".bytes
  claim if is_printable(source) { result == "; listed from ".bytes + source + ['\n'] }

  // Whatever the name is, the label is one comment, and can't act on a terminal.
  claim result is [';', .., '\n'] and is_printable(result[..result.size - 1])
  claim result.size <= 15 + 5 * source.size

  var line = copy "; listed from ".bytes
  for byte in name else "standard input".bytes {
    if byte is ' '..='~' {
      line.push(byte)
    } else {
      line.extend(['{', '$', hex_digit(byte >> 4), hex_digit(byte & 15), '}'])
    }
  }

  line + ['\n']
}
