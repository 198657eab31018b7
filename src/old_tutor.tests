// These tests call the real Python module.

fn sounded_out(text: Str) -> Text {
  OldTutor.break_into_words(text).map(word => word.sounds.join("-")).join(" ")
}

test "the longest spelling wins" {
  expect sounded_out("cat ship duck night catch queen")
    == "k-a-t sh-i-p d-u-k n-igh-t k-a-ch qu-ee-n"
}

test "a silent e, a final y and tricky words" {
  expect sounded_out("cake kites quite home") == "k-ai-k k-igh-t-s qu-igh-t h-oa-m"
  expect sounded_out("sky happy yes day") == "s-k-igh h-a-p-ee y-e-s d-ai"
  expect sounded_out("I said have the") == "igh s-e-d h-a-v th-u"
}

test "capitals and punctuation don't make a different word" {
  words = OldTutor.break_into_words("“Cat!” CAT,cat—cat’s ...")
  expect words.map(word => word.text) == ["cat", "cat", "cat", "cats"]
}

test "a word with anything but letters is refused" {
  word = each("café", "3", "a+b")
  expect OldTutor.break_into_words("a {word}") fails Unreadable { .. }
}

type Letter = u8 where 'a' <= it <= 'z'

test "any run of letters is one word" (first: Letter, rest: List<Letter>) {
  var text = "{Char(first)}"
  for letter in rest { text.push(letter) }
  expect OldTutor.break_into_words(text).map(word => word.text) == [text]
}
