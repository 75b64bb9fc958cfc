// The comment that says which file a listing came from.
import ./lister { hex_digit }

// The label's line, with its line feed. Standard input has no name.
pub fn label_line(name: [u8]?) -> List<u8> {
  var line = copy "; listed from ".bytes

  // A name can hold any bytes, even ones that would end the comment or act on a terminal.
  for byte in name else "standard input".bytes {
    if byte is ' '..='~' {
      line.push(byte)
    } else {
      line.extend(['{', '$', hex_digit(byte >> 4), hex_digit(byte & 15), '}'])
    }
  }

  line + ['\n']
}
