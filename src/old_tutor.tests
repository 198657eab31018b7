// These tests call the real Python module.
import random
import ./plain_old_rules { PlainOldRules }
import ./plain_stories
import ./samples { SmallAllowance }

fn sounded_out(text: Str) -> Text {
  OldTutor.break_into_words(text).map(word => word.sounds.join("-")).join(" ")
}

test "the longest spelling wins" {
  expect sounded_out("cat ship duck night catch queen")
    == "k-a-t sh-i-p d-u-k n-igh-t k-a-ch qu-ee-n"
}

test "a silent e, a final y and tricky words" {
  expect sounded_out("cake kites quite home") == "k-ai-k k-igh-t-s qu-igh-t h-oa-m"
  expect sounded_out("sky happy yes day") == "s-k-igh h-a-p-ee y-e-s d-ai"
  expect sounded_out("I said have the") == "igh s-e-d h-a-v th-u"
}

test "each spelling of more than one letter" {
  expect sounded_out("miss mutt puppet inn knit hammer add egg sock brr wrap rabbit")
    == "m-i-s m-u-t p-u-p-e-t i-n n-i-t h-a-m-ur a-d e-g s-o-k b-r r-a-p r-a-b-i-t"
  expect sounded_out("off graph bell badge whip buzz quiz chip match shop thin ring")
    == "o-f g-r-a-f b-e-l b-a-j w-i-p b-u-z qu-i-z ch-i-p m-a-ch sh-o-p th-i-n r-i-ng"
  expect sounded_out("rain play feet sea high pie boat toe moon new blue")
    == "r-ai-n p-l-ai f-ee-t s-ee h-igh p-igh b-oa-t t-oa m-oo-n n-oo b-l-oo"
  expect sounded_out("car fork more saw fur her bird cow loud coin toy")
    == "k-ar f-or-k m-or s-or f-ur h-ur b-ur-d k-ow l-ow-d k-oi-n t-oi"
}

test "a silent e lengthens each vowel, across each consonant" {
  expect sounded_out("tube ride safe joke mule theme line rope case gate five maze")
    == "t-oo-b r-igh-d s-ai-f j-oa-k m-oo-l th-ee-m l-igh-n r-oa-p k-ai-s g-ai-t f-igh-v m-ai-z"
}

test "each tricky word" {
  expect sounded_out("i the to do you of go no so was said are")
    == "igh th-u t-oo d-oo y-oo o-v g-oa n-oa s-oa w-o-z s-e-d ar"
  expect sounded_out("he she we me be they have give come some one")
    == "h-ee sh-ee w-ee m-ee b-ee th-ai h-a-v g-i-v k-u-m s-u-m w-u-n"
}

test "other words go by their spelling" { expect sounded_out("is snow") == "i-s s-n-ow" }

test "capitals and punctuation don't make a different word" {
  words = OldTutor.break_into_words("“Cat!” CAT,cat—cat’s cat's ...")
  expect words.map(word => word.text) == ["cat", "cat", "cat", "cats", "cats"]
}

test "a word with anything but letters is refused" {
  word = each("café", "3", "a+b")
  expect OldTutor.break_into_words("a {word}") fails Unreadable { .. }
}

type Letter = u8 where 'a' <= it <= 'z'

const listed_sounds: Set<Text> = Set.of(
  "s a t p i n m d g o k e u r h b f l j v w x y z qu ch sh th ng ai ee igh oa oo ar or ur ow oi".words()
    .map(sound => "{sound}")
)

test "the tutor lists its 39 sounds" { expect OldTutor.listed_sounds() == listed_sounds.keys() }

test "any run of letters is one word, made of listed sounds" (first: Letter, rest: List<Letter>) {
  var text = "{Char(first)}"
  for letter in rest { text.push(letter) }
  expect OldTutor.break_into_words(text).map(word => word.text) == [text]
  expect OldTutor.break_into_words(text)[0].sounds.all(sound => listed_sounds.has(sound))
}

fn after_repeating(word: Str, times: Size) -> Streaks {
  var streaks = Streaks.start([["s", "a", "t", "p"], ["sh", "i", "p"]], 1)
  for _ in 0..times { streaks.hear(word, true, 1) }
  streaks
}

test "five in a row masters a sound, even with one word in one sitting" {
  var four = after_repeating("sat", 4), five = after_repeating("sat", 5)
  expect four.mastered_sounds() == [] and four.open_stories() == []
  expect five.mastered_sounds() == ["s", "a", "t"] and five.open_stories() == [0]
}

test "a mistake ends the streak of every sound in the word, but locks no story" {
  var streaks = after_repeating("sat", 5)
  expect streaks.open_stories() == [0]
  streaks.hear("at", false, 1)
  expect streaks.mastered_sounds() == ["s"] and streaks.open_stories() == [0]
  expect streaks.due_sounds(1) == [] and streaks.due_sounds(2) == ["a", "t"]
  expect streaks.due_sounds(3) == ["a", "t", "s"]
}

test "an export has the review dates, and a story that was earned a moment ago" {
  var streaks = after_repeating("sat", 20)
  export = streaks.export()
  expect export.sounds[0] == ExportedSound { sound: "s", streak: 20, review_day: 8 }
  expect export.open_stories == [0]
}

test "a new allowance decides which stories unlock next, and changes nothing else" {
  var streaks = after_repeating("sat", 5)
  streaks.set_allowance(0)
  before = streaks.export()
  expect before.open_stories == [] and streaks.mastered_sounds() == ["s", "a", "t"]
  streaks.set_allowance(3)
  expect streaks.open_stories() == [0, 1]
  streaks.set_allowance(0)
  expect streaks.export() == Export { ..before, open_stories: [0, 1] }
}

test "the last day has a review date" {
  var streaks = after_repeating("a", 20)
  streaks.hear("a", true, 2_000_000)
  expect streaks.export().sounds[0].review_day == 2_000_007
}

test "reviews are daily until a streak of 5, then 2 days apart, 4 from 7, and 7 from 10" {
  var streaks = after_repeating("a", 0)
  for gap in [1, 1, 1, 1, 2, 2, 4, 4, 4, 7, 7, 7] {
    streaks.hear("a", true, 10)
    expect streaks.due_sounds(9 + gap) == [] and streaks.due_sounds(10 + gap) == ["a"]
  }
}

test "the old tutor and its export agree with the plain old rules" (
  seed: Int,
  allowance: SmallAllowance,
) {
  stories = samples.stories()
  var streaks = Streaks.start(stories.map(story => story.sounds.keys()), allowance)
  var plain = PlainOldRules {}, open = Set<Int>(), rng = random.new(seed)
  for day in 1..=15 {
    expect streaks.due_sounds(day) == plain.due(day)
    for attempt in samples.sitting(stories, edit rng) {
      streaks.hear(attempt.word.text, attempt.is_right, day)
      plain.hear(attempt.word, attempt.is_right, day)
    }

    expect streaks.met_sounds() == plain.sounds().map(entry => entry.sound)
    expect streaks.mastered_sounds() == plain.mastered()
    open.add_all(plain_stories.ready(stories, plain.mastered(), allowance))

    // Each call has to unlock the day's stories by itself, so only one is made.
    if rng.chance(0.5) {
      expect streaks.open_stories() == open.keys().sorted()
    } else {
      expect streaks.export()
        == Export { sounds: plain.sounds(), open_stories: open.keys().sorted() }
    }
  }
}

fn expect_export_of(is_earned: [Bool]) {
  var streaks = Streaks.start(is_earned.map(earned => [if earned { "a" } else { "z" }]), 0)
  for _ in 0..5 { streaks.hear("a", true, 1) }
  open = List.filled_by(is_earned.size, at => at).filter(at => is_earned[at])
  expect streaks.open_stories() == open

  // They're exported even if the child could no longer earn them.
  streaks.hear("a", false, 2)
  expect streaks.export().open_stories == open
}

test "the export has just the open stories, wherever they are" (is_earned: List<Bool>) {
  expect_export_of(is_earned)
}

test "the export has every open story of a very long course" {
  expect_export_of(List.filled(100_000, true))
}
