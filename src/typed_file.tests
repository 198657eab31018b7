// Builds a file with any mix of line breaks, for the tests of records and of files of stories.

pub table LineBreak   | text: Str {
  lf                  | "\n"
  cr                  | "\r"
  cr_lf               | "\r\n"
  vertical_tab        | "\u{b}"
  form_feed           | "\u{c}"
  next_line           | "\u{85}"
  line_separator      | "\u{2028}"
  paragraph_separator | "\u{2029}"
}

// A file that's typed a line at a time, and the number that its next line would have.
pub data TypedFile { text: Text = "", next_line_number: Int = 1 }

pub fn TypedFile.add(edit self, line: Str, ending: LineBreak) {
  @text.add(line)
  is_rest_of_cr_lf = @text.ends_with("\r") and ending is :lf
  if not is_rest_of_cr_lf { @next_line_number += 1 }
  @text.add(ending.text)
}
