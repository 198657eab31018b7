// The stories in teaching order, broken into words and sounds by the old tutor.
import unicode
import ./line_breaks
import ./old_tutor { OldTutor, Sound, Unreadable, Word }

const built_in_bytes: [u8] = embed "stories.txt"

pub type Story {
  pub readonly title: Text,
  pub readonly words: List<Word>,
  pub readonly sounds: Set<Sound>,
}
  // These are exactly the sounds of its words, so none can be overlooked when it's offered.
  claim every sound: Sound {
    @sounds.has(sound) == @words.any(word => word.sounds.has(sound))
  }

pub fn Story.new(title: Str) -> Story { Story { title, words: [], sounds: Set() } }

pub fn Story.add(edit self, words: [Word]) {
  claim @words == old @words + words

  for word in words {
    @sounds.extend(word.sounds)
    @words.push(word)
  }
}

pub type Problem =
  | no_stories
  | no_title(line_number: Int)
  | misplaced_title(line_number: Int)
  | unreadable(line_number: Int, Unreadable)
  | no_words(title: Text)

pub Problem is Shown {
  fn text(self) -> LogLine {
    match self {
      :no_stories => "there are no stories"
      :no_title(line_number) => "line {line_number}: a story has to start with # and its title"
      :misplaced_title(line_number) => "line {line_number}: a # title needs a line of its own"
      :unreadable(line_number, word) => "line {line_number}: {word}"
      :no_words(title) => "the story {title} has no words"
    }
  }
}

pub fn built_in() -> List<Story> {
  parse(built_in_bytes.utf8() else panic("stories.txt is UTF-8"))
}

spec fn is_title(line: Str) -> Bool { unicode.trim(line).starts_with("#") }

spec fn titles_in(lines: [Str]) -> Int { lines.count(line => is_title(line)) }

// Python was given the whole line, and all the words that it found are in this story.
spec fn Story.has_words_of(self, line: Str) -> Bool {
  any OldTutor.break_into_words(given) returned found {
    given == line and every word in found { @words.has(word) }
  }
}

// Each title has a story, which has the words of every line from there to the next title.
spec fn has_every_word(stories: [Story], lines: [Str], end: Int) -> Bool {
  0 <= end <= lines.size and stories.size == titles_in(lines[..end]) and every at in 0..end {
    line = lines[at]
    line.is_blank()
      or is_title(line)
      or (stories.get(titles_in(lines[..at]) - 1) is some(story) and story.has_words_of(line))
  }
}

// Each story is a line such as "# Pat Sat", followed by its text. A title may be indented with any
// Unicode space, as in pasted text, though a record's comment may not.
pub fn parse(text: Str) -> List<Story> {
  // No word is left out, so no sound goes uncounted when its story is offered.
  claim if succeeds {
    given = line_breaks.split(text.trim_prefix("\u{feff}"))
    has_every_word(result, given, given.size)
  }

  // `split` drops a byte order mark too. So a file of stories may start with two, unlike a record.
  lines = line_breaks.split(text.trim_prefix("\u{feff}"))
  var stories = List<Story>()
  for index, line in lines {
    invariant has_every_word(stories, lines, index)

    if unicode.trim(line).strip_prefix("#") is some(title) {
      if title.is_blank() { fail Problem.no_title(index + 1) }
      stories.push(Story.new(unicode.trim(title)))
    } else if not line.is_blank() {
      edit story = stories.last() else fail Problem.no_title(index + 1)

      // The old tutor would drop it as punctuation, and two stories would become one.
      if line.has('#') { fail Problem.misplaced_title(index + 1) }
      words = OldTutor.break_into_words(line) catch word {
        fail Problem.unreadable(index + 1, word)
      }

      story.add(words)
    }
  }

  if stories.is_empty() { fail Problem.no_stories }
  for story in stories {
    if story.words.is_empty() { fail Problem.no_words(story.title) }
  }

  stories
}
