// A record of one child's reading, in the form that a teacher keeps it. README.md describes it.
import ./line_breaks
import ./old_tutor { Day, OldTutor, Sound, Unreadable, Word }
import ./progress { Try }

const separators = ascii_set(" \t")
const brackets = ascii_set(`()[]{}`)

// What an allow line may give. There are 39 sounds, so the most opens any story.
pub type Allowance = Int where 0 <= it <= 39

// All of one day's lines. Only the order of the tries and of the allow lines matters.
pub data Entry {
  day: Day,
  drills: List<Sound> = [],
  tries: List<Try> = [],
  stories_read: List<Int> = [],  // positions in the course
  allowance: Allowance? = none,  // from the day's last allow line
  has_switch: Bool = false,
}

// The record's first bad line.
pub data BadLine { line_number: Int, problem: Problem }

pub type Problem =
  | bad_day
  | earlier_day
  | unknown_kind
  | second_switch
  | no_words
  | no_sounds
  | unreadable(Unreadable)
  | late_comment
  | bracket
  | mixed_tries(word: Text)
  | unlisted_sound(Text)
  | unknown_story(story_count: Int)
  | bad_allowance

pub Problem is Shown {
  fn text(self) -> LogLine {
    match self {
      :bad_day => "expected a day from 1 to 2000000, or 0 for switch or allow"
      :earlier_day => "the days can't go back"
      :unknown_kind =>
        "expected right, wrong, drill, story or allow after the day, or switch by itself"
      :second_switch => "there can be only one switch"
      :no_words => "there are no words"
      :no_sounds => "there are no sounds"
      :unreadable(word) => "{word}"
      :late_comment => "a # comment needs a line of its own"
      :bracket =>
        "leave out the brackets, and put any remark on a line of its own that starts with #"
      :mixed_tries(word) =>
        "put right and wrong tries on separate lines, and a try at the word {word} on its own"
      :unlisted_sound(sound) => "the sound {sound} isn't listed"
      :unknown_story(story_count) => "expected one story's number, from 1 to {story_count}"
      :bad_allowance => "expected one number of sounds, from 0 to 39"
    }
  }
}

// What a line says, after its day.
type Event =
  | tried(words: List<Word>, is_right: Bool)
  | drilled(List<Sound>)
  | story(Int)
  | allow(Allowance)
  | switch

spec fn is_in_order(entries: [Entry]) -> Bool {
  entries.first()?.day == 0
    and every at in 1..entries.size { entries[at - 1].day < entries[at].day }
}

// Returns an entry for day 0, and then one for each day that has a line.
pub fn parse(text: Str, story_count: Int) -> List<Entry> {
  // No day is split in two, which would count its drills late or open a story before its end.
  claim if succeeds { is_in_order(result) }

  listed = OldTutor.listed_sounds()
  var entries: List<Entry> = [Entry { day: 0 }], has_switched = false
  for index, line in line_breaks.split(text) {
    if line.is_blank() or is_comment(line) { continue }

    line_number = index + 1
    (day, event) = parse_line(line, listed, story_count) catch problem {
      fail BadLine { line_number, problem }
    }

    if day < last_day(entries) { fail BadLine { line_number, problem: :earlier_day } }
    if event is :switch {
      if has_switched { fail BadLine { line_number, problem: :second_switch } }
      has_switched = true
    }

    if day > last_day(entries) { entries.push(Entry { day }) }
    entries[entries.size - 1].add(event)
  }

  entries
}

pub fn last_day(entries: [Entry]) -> Day { entries.last()?.day else 0 }

// Only spaces and tabs may indent a comment, though any Unicode space may indent a story's title.
// After another kind of space, `parse_line` refuses the #, so the comment never counts as reading.
fn is_comment(line: Str) -> Bool { line.trim_start().starts_with("#") }

fn parse_line(line: Str, listed: [Sound], story_count: Int) -> (Day, Event) {
  // The old tutor would drop these as punctuation, and the remark would count as reading.
  if line.has('#') { fail Problem.late_comment }
  if line.find_in(brackets) is not none { fail Problem.bracket }

  parts = line.split_in(separators).filter(part => not part.is_empty())
  day = parse_day(parts[0]) else fail Problem.bad_day
  event: Event = match parts[1..] {
    ["right", ..] => :tried(parse_words(parts[2..], other_kind: "wrong"), true)
    ["wrong", ..] => :tried(parse_words(parts[2..], other_kind: "right"), false)
    ["drill", ..] => :drilled(parse_sounds(parts[2..], listed))
    ["story", ..] =>
      :story(parse_story(parts[2..], story_count) else fail Problem.unknown_story(story_count))
    ["allow", ..] => :allow(parse_allowance(parts[2..]) else fail Problem.bad_allowance)
    ["switch"] => :switch
    else => fail Problem.unknown_kind
  }

  if day == 0 and event is not :switch | :allow(_) { fail Problem.bad_day }
  (day, event)
}

fn parse_day(part: Str) -> Day? { Day.of(try part.parse_digits(10)) }

fn parse_words(parts: [Str], other_kind: Str) -> List<Word> {
  words = OldTutor.break_into_words(parts.join(" ")) catch word { fail Problem.unreadable(word) }
  if words.is_empty() { fail Problem.no_words }

  // By itself, it can only be a word that the child tried.
  if words.size > 1 and words.any(word => word.text == other_kind) {
    fail Problem.mixed_tries(other_kind)
  }

  words
}

fn parse_sounds(parts: [Str], listed: [Sound]) -> List<Sound> {
  if parts.is_empty() { fail Problem.no_sounds }
  parts.map(
    part => listed.first_where(sound => sound == part) else fail Problem.unlisted_sound(part)
  )
}

// Returns the story's position, since a record numbers them from 1.
fn parse_story(parts: [Str], story_count: Int) -> Int? {
  [part] = parts else return none
  number = try part.parse_digits(10)
  if 1 <= number <= story_count { number - 1 } else { none }
}

fn parse_allowance(parts: [Str]) -> Allowance? {
  [part] = parts else return none
  Allowance.of(try part.parse_digits(10))
}

fn Entry.add(edit self, event: Event) {
  match event {
    :tried(words, is_right) => @tries += words.map(word => Try { word, is_right })
    :drilled(sounds) => @drills += sounds
    :story(position) => @stories_read.push(position)
    :allow(allowance) => @allowance = allowance
    :switch => @has_switch = true
  }
}

// Writes an invented learner's record, a line at a time.
pub type Writer { pub readonly text: Text = "" }

pub fn Writer.new() -> Writer { Writer {} }

pub fn Writer.add_drills(edit self, sounds: [Sound], day: Day) {
  if not sounds.is_empty() { @text.add("{day} drill {sounds.join(" ")}\n") }
}

pub fn Writer.add_try(edit self, word: Word, is_right: Bool, day: Day) {
  @text.add("{day} {if is_right { "right" } else { "wrong" }} {word.text}\n")
}

pub fn Writer.add_story(edit self, position: Int, day: Day) {
  @text.add("{day} story {position + 1}\n")
}

pub fn Writer.add_switch(edit self, day: Day) { @text.add("{day} switch\n") }
