import system { FakeDisk, FakeEnv, FakeLog, FakeStdout }

with Env = FakeEnv.new(),
  Fs, Disk = FakeDisk.new(),
  Log = FakeLog.new(),
  Stdout, Console = FakeStdout.new()

fn run(arguments: Str) -> u8 {
  Env.arguments = arguments.words().map(word => "{word}")
  main()
}

fn run_with_stories(arguments: Str, stories: Str) -> u8 {
  Fs.files["stories.txt"] = copy stories.bytes
  run("{arguments} --stories stories.txt")
}

const pat_tin_and_ship =
  "# Pat\nPat sat. Tap, tap!\n# Tin\nIt is a tin. Pat sits in it.\n# Ship\nPat is in a ship.\n"

fn run_child(record: [u8], options: Str = "", stories: Str = pat_tin_and_ship) -> u8 {
  Fs.files["record.txt"] = copy record
  run_with_stories("child record.txt {options}", stories)
}

// Whole outputs, each named for its command and what it shows. The owner gave all but
// learner_with_options.txt, which is the program's own output, kept to show any change.
const expected_outputs = embed "expected/"

fn expected(file_name: Str) -> [u8] {
  for (name, output) in expected_outputs {
    if name == file_name { return output }
  }

  panic("expected/ has no such file")
}

test "sounds breaks each word down" {
  expect run("sounds Ship cake") == 0 and Stdout.out == "ship: sh i p\ncake: k ai k\n"
}

test "sounds shows the words that README.md says it gets wrong" {
  expect run("sounds he's we'll house") == 0
  expect Stdout.out == "hes: h e s\nwell: w e l\nhouse: h ow s e\n"
}

test "sounds names the word that it can't break down" {
  expect run("sounds cat r2d2") == 1 and Stdout.out == ""
  expect Log.lines == [`nextstory: "r2d2" can't be broken into the listed sounds`]
}

test "compare reads a file of stories, and counts the ones kept at the handover" {
  expect run_with_stories("compare --days 5 --allow 9", "# One\nPat sat.\n# Two\nIt is a tin.") == 0
  expect Stdout.out.starts_with("2 stories over 5 days, switching after day 2.")
  expect Stdout.out.contains("Stories kept open at the handover: 12 of 12.")
}

test "compare says what's wrong with a file of stories" {
  expect run_with_stories("compare", "Pat sat.") == 1 and run("compare --stories lost") == 1
  expect Log.lines == [
    "nextstory: line 1: a story has to start with # and its title",
    `nextstory: "lost": no such file or folder`,
  ]
}

test "compare refuses impossible options" {
  options = each("--days 5 --switch-after 6", "--days -1", "--days 2000001", "--allow -1")
  expect run("compare {options}") == 2 and Stdout.out == ""
}

test "learner follows one child, wherever the switch falls" {
  options = each("--days 0", "--days 4 --switch-after 0", "--days 4", "--days 4 --switch-after 4")
  expect run("learner dev {options}") == 0
  expect Stdout.out.starts_with("dev struggles") and Stdout.out.contains("The Loud Owl")
}

test "each option reaches both reports" {
  expect run("{each("compare", "learner ben")} --days 9 --switch-after 7 --allow 1") == 0
  expect Stdout.out.lines()
    .has("14 stories over 9 days, switching after day 7. A new story may have 1 unmastered sound.")
}

// The days that a part of the learner's report lists as sittings.
fn days_in(text: Str) -> List<Int> {
  text.lines().filter_map(line => line.words().first()?.to_int())
}

test "the rules switch after the day that's asked for, or else halfway" {
  (option, switch_day) =
    each(("", 3), ("--switch-after 0", 0), ("--switch-after 5", 5), ("--switch-after 7", 7))
  expect run("learner ada --days 7 {option}") == 0
  printed = Stdout.out.utf8_lossy()
  (_, some(sittings)) = printed.cut_text("Before the switch") else panic("it lists the sittings")
  (before, some(after)) = sittings.cut_text("After the switch") else panic("it has both parts")
  days = [1, 2, 3, 4, 5, 6, 7]
  expect days_in(before) == days[..switch_day] and days_in(after) == days[switch_day..]

  // Only the new rules name a mistake's sound, which is in brackets.
  expect not before.contains("(") and after.contains("(") == (switch_day < 7)
}

test "learner refuses an unknown name" { expect run("learner zed") == 2 and Stdout.out == "" }

test "the default comparison is the one that README.md quotes" {
  expect run("compare") == 0 and Stdout.out == expected("compare_default.txt")
}

test "a learner's whole report" {
  expect run("learner ada --days 14 --switch-after 4 --allow 1 --seed 7") == 0
  expect Stdout.out == expected("learner_with_options.txt")
}

test "Cleo's g is drilled while it keeps being blamed" {
  expect run("learner cleo") == 0 and Stdout.out == expected("learner_cleo_default.txt")
}

const mud_and_chips =
  "# Mud\nA big red dog fell in the mud.\n# Chips\nSix ducks had fish and chips.\n"

test "blamed sounds take turns when every story is open" {
  expect run_with_stories("learner dev --days 8 --switch-after 0 --allow 39", mud_and_chips) == 0
  expect Stdout.out == expected("learner_blamed_sounds_take_turns.txt")
}

test "a drill for a locked story ends a wait too" {
  expect run_with_stories("learner eli --days 20 --switch-after 4 --allow 6", mud_and_chips) == 0
  expect Stdout.out == expected("learner_story_drill_ends_wait.txt")
}

test "sixteen open stories are all kept at the handover" {
  stories = List.filled_by(16, at => "# Pat {at + 1}\nPat sat.\n").join("")
  expect run_with_stories("learner cleo --days 2 --switch-after 2", stories) == 0
  expect Stdout.out == expected("learner_sixteen_stories_kept.txt")
}

test "the sounds of a long story's last words keep it locked" {
  stories = "# Long\n{"Pat sat. ".repeat(20)}The king had fish.\n"
  expect run_with_stories("learner ada --days 0 --allow 4", stories) == 0
  expect Stdout.out == expected("learner_long_story_locked.txt")
}

test "a course of no days has no mistakes to score" {
  expect run("compare --days 0") == 0
  expect Stdout.out.contains("handover: 0 of 0.\nNo mistake was caused by a sound.\n")
}

test "learner reads a file of stories, and says what's wrong with one" {
  expect run_with_stories("learner ada", "") == 1 and run_with_stories("learner ada", "# One") == 1
  expect Log.lines == ["nextstory: there are no stories", "nextstory: the story One has no words"]
  expect run_with_stories("learner ada", "# One\nPat sat.") == 0
  expect Stdout.out.contains("\n1 story over 60 days")
}

const at_and_sat = "# At\nAt.\n# Sat\nPat sat.\n"

test "child previews the handover if the record has no switch" {
  record = """
    # Under the old tutor
    1 right Pat pat PAT! pat pat

    2 story 1
    2 right tin tin tin tin tin
    2 wrong tin
    """

  expect run_child(record) == 0 and Stdout.out == expected("child_handover_preview.txt")
}

test "child follows the new rules after the switch" {
  record = """
    1 right pat pat pat pat pat
    1 switch
    1 right sat
    2 story 1
    2 right Pat sat. Tap, tap!
    2 wrong tin
    2 right tin tin
    3 right it
    3 wrong is
    3 drill i
    3 wrong is
    3 right in sat
    4 wrong ship
    4 wrong in
    4 right pat
    """

  expect run_child(record, each("", "--on 5")) == 0
    and Stdout.out == expected("child_after_switch.txt")
}

test "child drills a sound from outside the stories in the record's own words" {
  record = """
    0 switch
    1 right zip buzz
    1 wrong fizz
    2 story 2
    2 drill z f
    2 right zip
    2 wrong buzz
    """

  expect run_child(record, "--on 9") == 0
    and Stdout.out == expected("child_drill_words_from_record.txt")
}

test "child starts an empty record on the built-in stories" {
  Fs.files["record.txt"] = []
  expect run("child record.txt") == 0 and Stdout.out == expected("child_empty_record.txt")
}

test "child advises on Eli's record" {
  expect run_child(expected("learner_record.txt"), stories: at_and_sat) == 0
  expect Stdout.out == expected("child_from_learner_record.txt")
}

test "a story with nothing left to master, and a sitting with nothing to drill" {
  record = "0 switch\n1 right at ta tat att\n2 right at ta tat att\n"
  expect run_child(record, "--allow 0", "# At\nAt.") == 0
  expect Stdout.out.ends_with(
    "\n\n1. At: open since day 2. Unmastered: -\n\nNext sitting: day 3\nRead: 1. At\n"
  )
}

test "child names the record and its first bad line" {
  expect run_child("1 right pat\n\n# Tuesday\n2 drill s a\n1 wrong sat\n2 drill c\n") == 1
  expect Log.lines == [`nextstory: "record.txt": line 5: the days can't go back`]
  expect Stdout.out == ""
}

test "child names a line that isn't UTF-8, unless it's a comment" {
  e_acute: List<u8> = [0xe9]
  expect run_child(concat(["# Zo", e_acute, "\n1 right caf", e_acute])) == 1 and Stdout.out == ""
  expect Log.lines
    == ["nextstory: \"record.txt\": line 2: \"caf\u{fffd}\" can't be broken into the listed sounds"]
}

test "child says if the record is missing" {
  expect run("child lost") == 1 and Log.lines == [`nextstory: "lost": no such file or folder`]
}

test "child refuses a day that isn't after the record's last, or is past the limit" {
  expect run_child("1 right pat\n4 switch\n", "--on {each(-1, 0, 4, 2_000_002)}") == 2
  expect Stdout.out == "" and Log.lines[0].contains("--on")
}

test "child plans the day after the last that a record can have" {
  expect run_child("2000000 wrong pat", each("", "--on 2000001")) == 0
  expect Stdout.out.contains("\nNext sitting: day 2000001\nDrill p: ")
}

test "child takes none of the invented learners' options" {
  expect run_child("", each("--days 5", "--switch-after 0", "--seed 2")) == 2 and Stdout.out == ""
}

test "learner prints its record in place of the report" {
  expect run_with_stories("learner eli --record --days 3 --switch-after 1", at_and_sat) == 0
  expect Stdout.out == expected("learner_record.txt")
}

test "a record has its switch on a day with no sitting" {
  (options, ending) =
    each(("--days 0", "0 switch\n"), ("--days 30 --switch-after 25", "\n25 switch\n"))
  expect run("learner fay --record {options}") == 0 and Stdout.out.ends_with(ending)
}

test "a sitting with no drills has no drill line" {
  expect run_with_stories("learner ada --record --days 1", "# At\nAt.") == 0
  expect Stdout.out == "0 switch\n1 story 1\n1 wrong at\n"
}

test "only learner prints a record" {
  expect run("{each("compare", "child record.txt")} --record") == 2 and Stdout.out == ""
}

test "an allow line on day 0 replaces --allow before any story opens" {
  expect run_child("0 allow 4\n1 story 1\n1 right Pat sat.\n", "--allow 7") == 0
  expect Stdout.out == expected("child_allow_on_day_0.txt")
}

test "a higher allowance opens a story on its day, under the new rules" {
  record = """
    1 right pat pat pat pat pat
    1 switch
    2 story 1
    2 right Pat sat. Tap, tap!
    5 allow 3
    5 right pat
    5 wrong tin
    """

  expect run_child(record) == 0 and Stdout.out == expected("child_allow_raised.txt")
}

test "an allow line counts before its day's handover, even if it follows the switch" {
  expect run_child("1 right pat pat pat pat pat\n2 switch\n2 allow 3\n") == 0
  expect Stdout.out == expected("child_allow_on_switch_day.txt")
}

test "a lower allowance makes a locked story wait, under the old rules" {
  expect run_child("1 right pat pat pat pat pat\n1 allow 0\n2 right sat sat sat sat sat\n") == 0
  expect Stdout.out == expected("child_allow_lowered.txt")
}

test "an allowance that's replaced on the same day opens nothing" {
  expect run_child("1 story 1\n1 right Pat sat.\n3 allow 39\n3 allow 6\n", "--allow 4") == 0
  expect Stdout.out == expected("child_allow_twice_in_a_day.txt")
}

test "an allowance holds until the next replaces it" {
  expect run_child("0 switch\n1 allow 3\n1 right pat tap at\n2 right pat tap at\n4 allow 4\n") == 0
  expect Stdout.out == expected("child_allow_until_replaced.txt")
}

test "child names a bad allow line" {
  (record, line) = each(("1 right pat\n2 allow 40\n", 2), ("0 allow 1\n\n1 allow 2 3\n", 3))
  expect run_child(record) == 1 and Stdout.out == ""
  expect Log.lines
    == ["nextstory: \"record.txt\": line {line}: expected one number of sounds, from 0 to 39"]
}

const fish_and_chips = "# Fish & Chips\nThe fish had chips.\n"

test "the next story's drills begin with the sounds that the child has never met" {
  expect run_child("0 switch\n1 wrong the fish\n1 right had\n", stories: fish_and_chips) == 0
  expect Stdout.out == expected("child_unmet_sounds_first.txt")
}

test "a sound is met by a try under the old rules, but not by a drill line" {
  record = "1 wrong the fish\n1 right had\n1 wrong sip\n1 switch\n2 drill ch\n2 right wrong\n"
  expect run_child(record, stories: fish_and_chips) == 0
  expect Stdout.out == expected("child_unmet_sounds_after_switch.txt")
}

const pat_and_ship = "# Pat\nPat sat.\n# Ship\nPat is in a ship.\n"

const mia = "# Mia, from Monday 4 January\n1 right pat pat pat pat pat\n1 switch\n2 drill s a\n"
  + "2 right sat at\n2 wrong is\n2 story 1\n2 right Pat sat.\n"

test "Mia's record is read the same with CR alone for its line ends" {
  expect run_child(mia.replace("\n", each("\n", "\r")), stories: pat_and_ship) == 0
  expect Stdout.out == expected("child_readme_example.txt")
}

test "any line break ends a title or a comment" {
  stories = "# Ship\rThe king had fish and chips.\nPat sat.\r# Tap\u{2028}Tap.\u{2029}"
    + "# Tin\u{b}A tin.\u{c}# Dog\u{85}A dog.\n"
  expect run_child("# Monday (am)\u{2028}1 right pat pat pat pat pat\r\n", stories: stories) == 0
  expect Stdout.out == expected("child_line_breaks.txt")
}

test "a mistake on a right line is refused, with what to write instead" {
  expect run_child("0 switch\r\n\r1 right Pat sat, wrong tap\n", stories: pat_and_ship) == 1
  expect Stdout.out == ""
  expect Log.lines == [
    `nextstory: "record.txt": line 3: put right and wrong tries on separate lines, `
      + "and a try at the word wrong on its own",
  ]
}

test "a remark in brackets is refused, with what to write instead" {
  expect run_child("0 switch\n1 wrong ship (said sip)\n", stories: pat_and_ship) == 1
  expect Stdout.out == ""
  expect Log.lines == [
    `nextstory: "record.txt": line 2: leave out the brackets, and put any remark on a line of its `
      + "own that starts with #",
  ]
}

test "a misread word with any apostrophe is one mistake" {
  record = mia + "3 wrong isn\u{2018}t\n3 right Pat\u{ff07}s Pat\u{2032}s\n"
  expect run_child(record, stories: pat_and_ship) == 0
    and Stdout.out == expected("child_apostrophes.txt")
}

table Apostrophe | text: Str {
  straight       | "'"
  right_quote    | "\u{2019}"
  left_quote     | "\u{2018}"
  fullwidth      | "\u{ff07}"
  prime          | "\u{2032}"
}

// With these, an apostrophe can fall inside a word, at either end, or by itself.
type Piece = letters | space | apostrophe(Apostrophe)

test "whichever apostrophes are typed, sounds, records and stories have the same words" (
  pieces: List<Piece>,
) {
  var typed = "sat", bare = "sat"
  for piece in pieces {
    text = match piece {
      :letters => "in"
      :space => " "
      :apostrophe(kind) => kind.text
    }

    typed.add(text)
    if piece is not :apostrophe(_) { bare.add(text) }
  }

  words = OldTutor.break_into_words(bare)
  expect output_of(:sounds([typed])) == output_of(:sounds([bare]))
  expect reading_record.parse("1 wrong {typed}", 1)[1].tries.map(attempt => attempt.word) == words
  expect course.parse("# One\n{typed}")[0].words == words
}

test "a story with a sign or a digit is refused at its line, though a title may have one" {
  (line, word) = each(("Pat & Tat sat.", `"&"`), ("＃ Ship", `"＃"`), ("Pat has 3 cats.", `"3"`))
  expect run_child("1 right pat sat\n", stories: "# Pat & Tat\nPat sat.\n{line}\n") == 1
  expect Stdout.out == ""
  expect Log.lines == ["nextstory: line 3: {word} can't be broken into the listed sounds"]
}

// The signs that are read aloud or start a title, and some characters that spell no sound.
fn each_unreadable() -> Str { each("&", "@", "%", "＆", "＠", "％", "＃", "3", "+", "é") }

test "what can't be sounded out is refused in any place, and its line is named" {
  sign = each_unreadable()
  word = each("{sign}", "{sign}pat", "pat{sign}sat", "pat{sign}")
  text = each("{word}", "{word} sat.", "Tat, “{word}”!")
  expect run("sounds {text}") == 1
  expect run_child("# Mia\n1 {each("right", "wrong")} {text}") == 1
  expect run_child("", stories: "# One\nPat.\n\n{text}\n# Two\nSat.") == 1

  reason = "\"{word}\" can't be broken into the listed sounds"
  expect Stdout.out == ""
  expect Log.lines == [
    "nextstory: {reason}",
    "nextstory: \"record.txt\": line 2: {reason}",
    "nextstory: line 4: {reason}",
  ]
}

test "a title or a comment may have what can't be sounded out" {
  sign = each_unreadable()
  expect run_child("# Mia {sign} Leo", stories: "# Pat {sign} Tat\nPat sat.") == 0
  expect Stdout.out.contains("\n1. Pat {sign} Tat: locked, 2 to go. Unmastered: p a t s\n")
}
