import ./typed_file { LineBreak, TypedFile }

test "stories have their words and sounds" {
  stories = parse("\u{feff}# One\r\nDad sat.\r\nDad!\n\n# Two\nShe did.")
  expect stories.map(story => story.title) == ["One", "Two"]
  expect stories[0].words.map(word => word.text) == ["dad", "sat", "dad"]
  expect stories[1].sounds.keys() == ["sh", "ee", "d", "i"]
}

test "a story may have brackets, and the words right and wrong" {
  expect parse("# One\n(Right) [or] \{wrong}")[0].words.map(word => word.text)
    == ["right", "or", "wrong"]
}

test "a damaged course is refused" {
  expect parse("\n") fails Problem.no_stories
  expect parse("\nPat sat.") fails Problem.no_title(2)
  expect parse("#\nPat sat.") fails Problem.no_title(1)
  expect parse("# One\n...\n# Two\nPat sat.") fails Problem.no_words("One")
  expect parse("# One\n3 cats") fails Problem.unreadable(2, Unreadable { word: "3" })
}

test "a title may be indented with any kind of space" {
  stories = parse("# One\nPat sat.\n{each(" ", "\t", "\u{a0}", "\u{3000}")}# Two\nShip.")
  expect stories.map(story => story.title) == ["One", "Two"]
}

test "a file may start with two byte order marks, but no more" {
  text = "\u{feff}\u{feff}# One\nPat sat."
  expect parse(text)[0].title == "One"
  expect parse("\u{feff}{text}") fails Problem.no_title(1)
}

test "a title that has run into the line before it is refused" {
  expect parse("# One\nPat sat.{each("", " ", "\t")}# Two\nShip.") fails Problem.misplaced_title(2)
}

type Space = ordinary | no_break
type Spacing = space(Space) | line_break(LineBreak)

fn Spacing.text(self) -> Str {
  match self {
    :space(:ordinary) => " "
    :space(:no_break) => "\u{a0}"
    :line_break(kind) => kind.text
  }
}

test "however stories are joined, all are kept or the course is refused" (
  joints: List<List<Spacing>>,
) {
  var text = "# Pat\nPat sat."
  for joint in joints {
    text.add(joint.map(spacing => spacing.text()).join("") + "# Pat\nPat sat.")
  }

  if joints.all(joint => joint.any(spacing => spacing is :line_break(_))) {
    expect parse(text).map(story => story.words.size) == List.filled(joints.size + 1, 2)
  } else {
    expect parse(text) fails Problem.misplaced_title(_)
  }
}

type Sample = pat | king | fish
type Line = List<Sample>

test "each story has just its own words, in order" (bodies: List<List<Line>>) {
  var text = "# First\nA", expected: List<List<Text>> = [["a"]]
  for lines in bodies {
    text.add("\n# Next\nA")
    var words: List<Text> = ["a"]
    for line in lines {
      names = line.map(word => "{word.name}")
      text.add("\n" + names.join(", "))
      words += names
    }

    expected.push(words)
  }

  expect parse(text).map(story => story.words.map(word => word.text)) == expected
}

type Part = title | words | blank

test "whichever breaks end its lines, a file has the same stories and line numbers" (
  first_ending: LineBreak,
  parts: List<(Part, LineBreak)>,
) {
  var file = TypedFile {}, expected: List<(Text, List<Text>)> = [("First", ["a"])]
  file.add("# First", first_ending)
  file.add("A", first_ending)
  for (part, ending) in parts {
    match part {
      :title => {
        file.add("# Next", ending)
        file.add("Ship", ending)
        expected.push(("Next", ["ship"]))
      }
      :words => {
        file.add("The king", ending)
        expected[expected.size - 1].1 += ["the", "king"]
      }
      :blank => file.add("", ending)
    }
  }

  expect parse(file.text).map(story => (story.title, story.words.map(word => word.text)))
    == expected
  expect parse(file.text + "#") fails Problem.no_title(file.next_line_number)
}

// The claim on `parse` can't see whether Python reads to the end of a line or a word.
test "a story's last sound counts, after very many lines, words or letters" {
  (separator, words) = each(("\n", 20_001), (" ", 20_001), ("", 1))
  stories = parse("# Long\n" + "pat{separator}".repeat(20_000) + "z")
  expect stories.map(story => story.words.size) == [words]
  expect stories[0].sounds.keys() == ["p", "a", "t", "z"]
}

test "the built-in course teaches all 39 sounds, a few in each story" {
  var taught = Set<Sound>()
  for story in built_in() {
    expect 2 <= story.sounds.difference(taught).size <= 7
    taught.add_all(story.sounds)
  }

  expect taught.size == 39
}
