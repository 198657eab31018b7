// The `child` command.
import ../main { at_and_sat, expected, pat_and_ship, run, run_child }

with main

// The handover and the summary

test "child starts an empty record on the built-in stories" {
  Fs.files["record.txt"] = []
  expect run("child record.txt") == 0 and Stdout.out == expected("child_empty_record.txt")
}

test "child previews the handover if the record has no switch" {
  record = """
    # Under the old tutor
    1 right Pat pat PAT! pat pat

    2 story 1
    2 right tin tin tin tin tin
    2 wrong tin
    """

  expect run_child(record) == 0 and Stdout.out == expected("child_handover_preview.txt")
}

test "child follows the new rules after the switch" {
  record = """
    1 right pat pat pat pat pat
    1 switch
    1 right sat
    2 story 1
    2 right Pat sat. Tap, tap!
    2 wrong tin
    2 right tin tin
    3 right it
    3 wrong is
    3 drill i
    3 wrong is
    3 right in sat
    4 wrong ship
    4 wrong in
    4 right pat
    """

  expect run_child(record, each("", "--on 5")) == 0
    and Stdout.out == expected("child_after_switch.txt")
}

test "child advises on Eli's record" {
  expect run_child(expected("learner_record.txt"), stories: at_and_sat) == 0
  expect Stdout.out == expected("child_from_learner_record.txt")
}

test "every word of a long line counts" {
  expect run_child("1 right {"Pat sat. Tap, tap! ".repeat(5)}It is a tin. Pat sits in it.\n") == 0
  expect Stdout.out == expected("child_long_line.txt")
}

test "a repeated mistake isn't blamed, however late its day" {
  record = """
    0 switch
    41 wrong ship ship ship
    41 right pat
    41 wrong pat
    365 wrong tin
    365 wrong Tin!
    365 wrong ship
    """

  expect run_child(record) == 0 and Stdout.out == expected("child_repeats_not_blamed.txt")
}

// The next sitting

test "child drills a sound from outside the stories in the record's own words" {
  record = """
    0 switch
    1 right zip buzz
    1 wrong fizz
    2 story 2
    2 drill z f
    2 right zip
    2 wrong buzz
    """

  expect run_child(record, "--on 9") == 0
    and Stdout.out == expected("child_drill_words_from_record.txt")
}

const fish_and_chips = "# Fish & Chips\nThe fish had chips.\n"

test "the next story's drills begin with the sounds that the child has never met" {
  expect run_child("0 switch\n1 wrong the fish\n1 right had\n", stories: fish_and_chips) == 0
  expect Stdout.out == expected("child_unmet_sounds_first.txt")
}

test "a sound is met by a try under the old rules, but not by a drill line" {
  record = "1 wrong the fish\n1 right had\n1 wrong sip\n1 switch\n2 drill ch\n2 right wrong\n"
  expect run_child(record, stories: fish_and_chips) == 0
  expect Stdout.out == expected("child_unmet_sounds_after_switch.txt")
}

test "stories open out of order, and the drills work toward the first locked one" {
  stories = "# Pat\nPat sat in a pit.\n# Dad\nDad is mad.\n# Tin\nA tin.\n# Nit\nIt is a nit.\n"
  record = """
    1 story 3
    1 story 1
    2 right tin tin tin tin tin
    2 switch
    3 wrong nap
    3 wrong dad
    4 drill a
    4 drill d
    """

  expect run_child(record, stories: stories) == 0
  expect Stdout.out == expected("child_stories_open_out_of_order.txt")
}

test "a story with nothing left to master, and a sitting with nothing to drill" {
  record = "0 switch\n1 right at ta tat att\n2 right at ta tat att\n"
  expect run_child(record, "--allow 0", "# At\nAt.") == 0
  expect Stdout.out.ends_with(
    "\n\n1. At: open since day 2. Unmastered: -\n\nNext sitting: day 3\nRead: 1. At\n"
  )
}

test "child plans the day after the last that a record can have" {
  expect run_child("2000000 wrong pat", each("", "--on 2000001")) == 0
  expect Stdout.out.contains("\nNext sitting: day 2000001\nDrill p: ")
}

// The allowance

test "an allow line on day 0 replaces --allow before any story opens" {
  expect run_child("0 allow 4\n1 story 1\n1 right Pat sat.\n", "--allow 7") == 0
  expect Stdout.out == expected("child_allow_on_day_0.txt")
}

test "a higher allowance opens a story on its day, under the new rules" {
  record = """
    1 right pat pat pat pat pat
    1 switch
    2 story 1
    2 right Pat sat. Tap, tap!
    5 allow 3
    5 right pat
    5 wrong tin
    """

  expect run_child(record) == 0 and Stdout.out == expected("child_allow_raised.txt")
}

test "an allow line counts before its day's handover, even if it follows the switch" {
  expect run_child("1 right pat pat pat pat pat\n2 switch\n2 allow 3\n") == 0
  expect Stdout.out == expected("child_allow_on_switch_day.txt")
}

test "a lower allowance makes a locked story wait, under the old rules" {
  expect run_child("1 right pat pat pat pat pat\n1 allow 0\n2 right sat sat sat sat sat\n") == 0
  expect Stdout.out == expected("child_allow_lowered.txt")
}

test "an allowance that's replaced on the same day opens nothing" {
  expect run_child("1 story 1\n1 right Pat sat.\n3 allow 39\n3 allow 6\n", "--allow 4") == 0
  expect Stdout.out == expected("child_allow_twice_in_a_day.txt")
}

test "an allowance holds until the next replaces it" {
  expect run_child("0 switch\n1 allow 3\n1 right pat tap at\n2 right pat tap at\n4 allow 4\n") == 0
  expect Stdout.out == expected("child_allow_until_replaced.txt")
}

// Records that are refused

test "child says if the record is missing" {
  expect run("child lost") == 1 and Log.lines == [`nextstory: "lost": no such file or folder`]
}

test "child names the record and its first bad line" {
  expect run_child("1 right pat\n\n# Tuesday\n2 drill s a\n1 wrong sat\n2 drill c\n") == 1
  expect Log.lines == [`nextstory: "record.txt": line 5: the days can't go back`]
  expect Stdout.out == ""
}

test "child names a line that isn't UTF-8, unless it's a comment" {
  e_acute: List<u8> = [0xe9]
  expect run_child(concat(["# Zo", e_acute, "\n1 right caf", e_acute])) == 1 and Stdout.out == ""
  expect Log.lines
    == ["nextstory: \"record.txt\": line 2: \"caf\u{fffd}\" can't be broken into the listed sounds"]
}

test "child names a second switch" {
  expect run_child("0 switch\n1 right pat\n\n2 switch\n3 drill c\n") == 1 and Stdout.out == ""
  expect Log.lines == [`nextstory: "record.txt": line 4: there can be only one switch`]
}

test "child names a bad allow line" {
  (record, line) = each(("1 right pat\n2 allow 40\n", 2), ("0 allow 1\n\n1 allow 2 3\n", 3))
  expect run_child(record) == 1 and Stdout.out == ""
  expect Log.lines
    == ["nextstory: \"record.txt\": line {line}: expected one number of sounds, from 0 to 39"]
}

test "a mistake on a right line is refused, with what to write instead" {
  expect run_child("0 switch\r\n\r1 right Pat sat, wrong tap\n", stories: pat_and_ship) == 1
  expect Stdout.out == ""
  expect Log.lines == [
    `nextstory: "record.txt": line 3: put right and wrong tries on separate lines, `
      + "and a try at the word wrong on its own",
  ]
}

test "a remark in brackets is refused, with what to write instead" {
  expect run_child("0 switch\n1 wrong ship (said sip)\n", stories: pat_and_ship) == 1
  expect Stdout.out == ""
  expect Log.lines == [
    `nextstory: "record.txt": line 2: leave out the brackets, and put any remark on a line of its `
      + "own that starts with #",
  ]
}
