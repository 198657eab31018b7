// The stories in teaching order, broken into words and sounds by the old tutor.
import unicode
import ./old_tutor { OldTutor, Sound, Word }

const built_in_bytes: [u8] = embed "stories.txt"

pub type Story {
  pub readonly title: Text,
  pub readonly words: List<Word>,
  pub readonly sounds: Set<Sound>,
}
  // These are exactly the sounds of its words, so none can be overlooked when it's offered.
  claim every sound: Sound {
    @sounds.has(sound) == @words.any(word => word.sounds.has(sound))
  }

pub fn Story.new(title: Str) -> Story { Story { title, words: [], sounds: Set() } }

pub fn Story.add(edit self, word: Word) {
  @sounds.extend(word.sounds)
  @words.push(word)
}

pub type Problem =
  | no_stories
  | no_title(line_number: Int)
  | misplaced_title(line_number: Int)
  | no_words(title: Text)

pub Problem is Shown {
  fn text(self) -> LogLine {
    match self {
      :no_stories => "there are no stories"
      :no_title(line_number) => "line {line_number}: a story has to start with # and its title"
      :misplaced_title(line_number) => "line {line_number}: a # title needs a line of its own"
      :no_words(title) => "the story {title} has no words"
    }
  }
}

pub fn built_in() -> List<Story> {
  parse(built_in_bytes.utf8() else panic("stories.txt is UTF-8"))
}

// Each story is a line such as "# Pat Sat", followed by its text.
pub fn parse(text: Str) -> List<Story> {
  var stories = List<Story>()
  for index, line in text.trim_prefix("\u{feff}").lines() {
    if line.is_blank() { continue }
    if unicode.trim(line).strip_prefix("#") is some(title) {
      if title.is_blank() { fail Problem.no_title(index + 1) }
      stories.push(Story.new(unicode.trim(title)))
    } else {
      edit story = stories.last() else fail Problem.no_title(index + 1)

      // The old tutor would drop it as punctuation, and two stories would become one.
      if line.has('#') { fail Problem.misplaced_title(index + 1) }
      for word in OldTutor.break_into_words(line) { story.add(word) }
    }
  }

  if stories.is_empty() { fail Problem.no_stories }
  for story in stories {
    if story.words.is_empty() { fail Problem.no_words(story.title) }
  }

  stories
}
