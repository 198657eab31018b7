// How every command takes line breaks, apostrophes and signs.
import ../course
import ../main { expected, mia, pat_and_ship, run, run_child, sounds_output }
import ../old_tutor { OldTutor }
import ../reading_record

with main

// Line breaks

test "Mia's record is read the same with CR alone for its line ends" {
  expect run_child(mia.replace("\n", each("\n", "\r")), stories: pat_and_ship) == 0
  expect Stdout.out == expected("child_readme_example.txt")
}

test "any line break ends a title or a comment" {
  stories = "# Ship\rThe king had fish and chips.\nPat sat.\r# Tap\u{2028}Tap.\u{2029}"
    + "# Tin\u{b}A tin.\u{c}# Dog\u{85}A dog.\n"
  expect run_child("# Monday (am)\u{2028}1 right pat pat pat pat pat\r\n", stories: stories) == 0
  expect Stdout.out == expected("child_line_breaks.txt")
}

// Apostrophes

test "a misread word with any apostrophe is one mistake" {
  record = mia + "3 wrong isn\u{2018}t\n3 right Pat\u{ff07}s Pat\u{2032}s\n"
  expect run_child(record, stories: pat_and_ship) == 0
    and Stdout.out == expected("child_apostrophes.txt")
}

table Apostrophe | text: Str {
  straight       | "'"
  right_quote    | "\u{2019}"
  left_quote     | "\u{2018}"
  fullwidth      | "\u{ff07}"
  prime          | "\u{2032}"
}

// With these, an apostrophe can fall inside a word, at either end, or by itself.
type Piece = letters | space | apostrophe(Apostrophe)

test "whichever apostrophes are typed, sounds, records and stories have the same words" (
  pieces: List<Piece>,
) {
  var typed = "sat", bare = "sat"
  for piece in pieces {
    text = match piece {
      :letters => "in"
      :space => " "
      :apostrophe(kind) => kind.text
    }

    typed.add(text)
    if piece is not :apostrophe(_) { bare.add(text) }
  }

  words = OldTutor.break_into_words(bare)
  expect sounds_output(typed) == sounds_output(bare)
  expect reading_record.parse("1 wrong {typed}", 1)[1].tries.map(attempt => attempt.word) == words
  expect course.parse("# One\n{typed}")[0].words == words
}

// Signs and digits

test "a story with a sign or a digit is refused at its line, though a title may have one" {
  (line, word) = each(("Pat & Tat sat.", `"&"`), ("＃ Ship", `"＃"`), ("Pat has 3 cats.", `"3"`))
  expect run_child("1 right pat sat\n", stories: "# Pat & Tat\nPat sat.\n{line}\n") == 1
  expect Stdout.out == ""
  expect Log.lines == ["nextstory: line 3: {word} can't be broken into the listed sounds"]
}

// The signs that are read aloud or start a title, and some characters that spell no sound.
fn each_unreadable() -> Str { each("&", "@", "%", "＆", "＠", "％", "＃", "3", "+", "é") }

test "what can't be sounded out is refused in any place, and its line is named" {
  sign = each_unreadable()
  word = each("{sign}", "{sign}pat", "pat{sign}sat", "pat{sign}")
  text = each("{word}", "{word} sat.", "Tat, “{word}”!")
  expect run("sounds {text}") == 1
  expect run_child("# Mia\n1 {each("right", "wrong")} {text}") == 1
  expect run_child("", stories: "# One\nPat.\n\n{text}\n# Two\nSat.") == 1

  reason = "\"{word}\" can't be broken into the listed sounds"
  expect Stdout.out == ""
  expect Log.lines == [
    "nextstory: {reason}",
    "nextstory: \"record.txt\": line 2: {reason}",
    "nextstory: line 4: {reason}",
  ]
}

test "a title or a comment may have what can't be sounded out" {
  sign = each_unreadable()
  expect run_child("# Mia {sign} Leo", stories: "# Pat {sign} Tat\nPat sat.") == 0
  expect Stdout.out.contains("\n1. Pat {sign} Tat: locked, 2 to go. Unmastered: p a t s\n")
}
