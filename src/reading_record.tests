import ./typed_file { LineBreak, TypedFile }

fn tries_of(text: Str, is_right: Bool) -> List<Try> {
  OldTutor.break_into_words(text).map(word => Try { word, is_right })
}

test "a day's lines make one entry, and days with none are left out" {
  text = "3 right Pat sat.\n3 switch\n3 drill s a\n3 story 2\n3 wrong tap\n3 drill sh\n9 story 1\n"
  expect parse(text, 2) == [
    Entry { day: 0 },
    Entry {
      day: 3,
      drills: ["s", "a", "sh"],
      tries: tries_of("pat sat", true) + tries_of("tap", false),
      stories_read: [1],
      has_switch: true,
    },
    Entry { day: 9, stories_read: [0] },
  ]
}

test "blank lines, comments, extra spacing and Windows' line endings make no difference" {
  text = "\u{feff}# Mia\r\n \t\r\n\t# 2 switch\r\n \t1\t \tright  pat\tsat \r\n\u{a0}\n1 switch\t"
  expect parse(text, 1) == parse("1 right pat sat\n1 switch\n", 1)
  expect parse(each("", "\n", "#"), 1) == [Entry { day: 0 }]
}

table SampleLine | text: Str {
  blank          | ""
  comment        | "# Monday"
  right          | "1 right Pat sat."
  wrong          | "1 wrong tap"
  drill          | "1 drill s a"
  story          | "1 story 1"
  allow          | "1 allow 4"
}

test "whichever breaks end its lines, a record has the same reading and line numbers" (
  lines: List<(SampleLine, LineBreak)>,
) {
  var file = TypedFile {}
  for (line, ending) in lines { file.add(line.text, ending) }
  expect parse(file.text, 1) == parse(lines.map(((line, _)) => line.text).join("\n"), 1)
  expect parse(file.text + "nonsense", 1) fails BadLine {
    line_number: file.next_line_number,
    problem: :bad_day,
  }
}

test "words are taken as in a story's text" {
  expect parse("1 wrong “Pat's” hat—bright,wrong", 1)[1].tries
    == tries_of("pats hat bright wrong", false)
}

test "a very long line keeps every word, in order" {
  (kind, is_right) = each(("right", true), ("wrong", false))
  words = "pat sat ".repeat(10_000) + "zip"
  tries = parse("1 {kind} {words}", 1)[1].tries
  expect tries.size == 20_001 and tries == tries_of(words, is_right)
}

test "the first and last days" {
  expect parse("0 switch\n2000000 story 1", 1)
    == [Entry { day: 0, has_switch: true }, Entry { day: 2_000_000, stories_read: [0] }]
}

test "only a day's last allow line counts, and it may be the day's only line" {
  expect parse("0 allow 39\n2 allow 7\n2 switch\n2 allow 0\n2000000\tallow  04 ", 1) == [
    Entry { day: 0, allowance: 39 },
    Entry { day: 2, allowance: 0, has_switch: true },
    Entry { day: 2_000_000, allowance: 4 },
  ]
}

fn problem_in(line: Str) -> Problem? {
  _ = parse(line, 3) catch bad { return bad.problem }
  none
}

test problem_in {
  "right pat"                     => :bad_day
  "0 right pat"                   => :bad_day
  "0 drill s"                     => :bad_day
  "0 story 1"                     => :bad_day
  "-1 switch"                     => :bad_day
  "+1 switch"                     => :bad_day
  "2000001 switch"                => :bad_day
  "99999999999999999999 switch"   => :bad_day
  "1\u{a0}switch"                 => :bad_day
  "\u{feff}\u{feff}1 switch"      => :bad_day
  "1"                             => :unknown_kind
  "1 Right pat"                   => :unknown_kind
  "1 read pat"                    => :unknown_kind
  "1 switch now"                  => :unknown_kind
  "1 right"                       => :no_words
  "1 wrong ..."                   => :no_words
  "1 drill "                      => :no_sounds
  "1 right pat r2d2"              => :unreadable(Unreadable { word: "r2d2" })
  "1 right pat 2 right sat"       => :unreadable(Unreadable { word: "2" })
  "1 right pat\r2 right sat"      => none
  "1 right pat # well done"       => :late_comment
  "1 right pat#"                  => :late_comment
  "\u{a0}# Monday"                => :late_comment
  "1 switch #"                    => :late_comment
  "1 right pat # (slowly)"        => :late_comment
  "1 drill s [twice]"             => :bracket
  "1 right wrong wrong"           => :mixed_tries("wrong")
  "1 wrong Right-o"               => :mixed_tries("right")
  "1 wrong “Right!”"              => none
  "1 drill s c"                   => :unlisted_sound("c")
  "1 drill S"                     => :unlisted_sound("S")
  "1 drill s, a"                  => :unlisted_sound("s,")
  "1 story"                       => :unknown_story(3)
  "1 story 0"                     => :unknown_story(3)
  "1 story 4"                     => :unknown_story(3)
  "1 story 1 2"                   => :unknown_story(3)
  "1 story Pat"                   => :unknown_story(3)
  "1 story 3"                     => none
  "1 allow"                       => :bad_allowance
  "1 allow 40"                    => :bad_allowance
  "1 allow 99999999999999999999"  => :bad_allowance
  "1 allow -0"                    => :bad_allowance
  "1 allow +4"                    => :bad_allowance
  "1 allow 4.0"                   => :bad_allowance
  "1 allow 1_0"                   => :bad_allowance
  "1 allow four"                  => :bad_allowance
  "1 allow 2 3"                   => :bad_allowance
  "1 allow 40\n1 allow 4"         => :bad_allowance
  "1 Allow 4"                     => :unknown_kind
  "1 allow 4 # stuck"             => :late_comment
  "2000001 allow 4"               => :bad_day
  "1 story 1\n0 allow 4"          => :earlier_day
  "2 allow 4\n1 story 1"          => :earlier_day
  "2 switch\n1 story 1"           => :earlier_day
  "1 story 1\n0 switch"           => :earlier_day
  "0 switch\n0 switch"            => :second_switch
  "1 switch\n2 story 1\n3 switch" => :second_switch
}

// A word as a teacher might type it, with some punctuation after it.
type SampleWord = pat | right | wrong | bright | wrongs
type Capitals = lower | title | upper
data TypedWord { word: SampleWord, capitals: Capitals, gap: Gap }

table Gap    | text: Str {
  space      | " "
  comma      | ","
  colon      | ": "
  hyphen     | "-"
  quotes     | "” “"
  apostrophe | "' "
}

fn TypedWord.text(self) -> Text {
  name = @word.name
  spelled: Text = match @capitals {
    :lower => name
    :title => name[..1].upper_ascii() + name[1..]
    :upper => name.upper_ascii()
  }

  spelled + @gap.text
}

test "a line is taken just when it can't be telling of both right and wrong tries" (
  is_right: Bool,
  first: TypedWord,
  others: List<TypedWord>,
) {
  (kind, other_kind) = if is_right { ("right", "wrong") } else { ("wrong", "right") }
  typed = [first] + others
  line = "1 {kind} {typed.map(word => word.text()).join("")}"
  names = typed.map(word => word.word.name)
  if others.is_empty() or not names.has(other_kind) {
    expect parse(line, 1)[1].tries == tries_of(names.join(" "), is_right)
  } else {
    expect parse(line, 1) fails BadLine { line_number: 1, .. }
  }
}

test "a bracket anywhere in a line is refused, unless the line is a comment" {
  line = each(SampleLine.all).text
  bracket = each("(", ")", "[", "]", "\{", "}")
  for at in 0..=line.size {
    marked = "{line[..at]}{bracket}{line[at..]}"
    if marked.starts_with("#") {
      expect parse(marked, 1) == [Entry { day: 0 }]
    } else {
      expect parse(marked, 1) fails BadLine { line_number: 1, .. }
    }
  }
}

test "the first bad line is named, counting those that are skipped" {
  expect parse("# Mia\n\n2 right pat\n1 right pat\nnonsense", 1) fails BadLine {
    line_number: 4,
    problem: :earlier_day,
  }
}

test "any text is read, or refused at one of its lines" (start: Text, rest: Text) {
  text = "{start}\n1 {each("right", "drill", "story", "allow", "")} {rest}"
  _ = parse(text, 3) catch bad {
    expect 1 <= bad.line_number <= line_breaks.split(text).size
    return
  }
}
