// Where a line ends, in a record or a file of stories.
import unicode

// Returns the lines without their breaks, and drops one byte order mark from the start of the text.
// `Str.lines` does that, but knows only LF and CR LF. Any other break would leave the next line
// inside a title or a comment, where it goes uncounted.
pub fn split(text: Str) -> List<Str> {
  text.lines().flat_map(line => unicode.split_where(line, is_other_break))
}

fn is_other_break(char: Char) -> Bool {
  char is '\r' | '\u{b}' | '\u{c}' | '\u{85}' | '\u{2028}' | '\u{2029}'
}
