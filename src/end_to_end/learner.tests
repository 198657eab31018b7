// The `learner` command.
import ../main { at_and_sat, expected, run, run_with_stories }

with main

test "a learner's whole report" {
  expect run("learner ada --days 14 --switch-after 4 --allow 1 --seed 7") == 0
  expect Stdout.out == expected("learner_with_options.txt")
}

// The switch

test "learner follows one child, wherever the switch falls" {
  options = each("--days 0", "--days 4 --switch-after 0", "--days 4", "--days 4 --switch-after 4")
  expect run("learner dev {options}") == 0
  expect Stdout.out.starts_with("dev struggles") and Stdout.out.contains("The Loud Owl")
}

// The days that a part of the learner's report lists as sittings.
fn days_in(text: Str) -> List<Int> {
  text.lines().filter_map(line => line.words().first()?.to_int())
}

test "the rules switch after the day that's asked for, or else halfway" {
  (option, switch_day) =
    each(("", 3), ("--switch-after 0", 0), ("--switch-after 5", 5), ("--switch-after 7", 7))
  expect run("learner ada --days 7 {option}") == 0
  printed = Stdout.out.utf8_lossy()
  (_, some(sittings)) = printed.cut_text("Before the switch") else panic("it lists the sittings")
  (before, some(after)) = sittings.cut_text("After the switch") else panic("it has both parts")
  days = [1, 2, 3, 4, 5, 6, 7]
  expect days_in(before) == days[..switch_day] and days_in(after) == days[switch_day..]

  // Only the new rules name a mistake's sound, which is in brackets.
  expect not before.contains("(") and after.contains("(") == (switch_day < 7)
}

test "sixteen open stories are all kept at the handover" {
  stories = List.filled_by(16, at => "# Pat {at + 1}\nPat sat.\n").join("")
  expect run_with_stories("learner cleo --days 2 --switch-after 2", stories) == 0
  expect Stdout.out == expected("learner_sixteen_stories_kept.txt")
}

// Drills

test "Cleo's g is drilled while it keeps being blamed" {
  expect run("learner cleo") == 0 and Stdout.out == expected("learner_cleo_default.txt")
}

const mud_and_chips =
  "# Mud\nA big red dog fell in the mud.\n# Chips\nSix ducks had fish and chips.\n"

test "blamed sounds take turns when every story is open" {
  expect run_with_stories("learner dev --days 8 --switch-after 0 --allow 39", mud_and_chips) == 0
  expect Stdout.out == expected("learner_blamed_sounds_take_turns.txt")
}

test "a drill for a locked story ends a wait too" {
  expect run_with_stories("learner eli --days 20 --switch-after 4 --allow 6", mud_and_chips) == 0
  expect Stdout.out == expected("learner_story_drill_ends_wait.txt")
}

// Files of stories

test "learner reads a file of stories, and says what's wrong with one" {
  expect run_with_stories("learner ada", "") == 1 and run_with_stories("learner ada", "# One") == 1
  expect Log.lines == ["nextstory: there are no stories", "nextstory: the story One has no words"]
  expect run_with_stories("learner ada", "# One\nPat sat.") == 0
  expect Stdout.out.contains("\n1 story over 60 days")
}

test "the sounds of a long story's last words keep it locked" {
  stories = "# Long\n{"Pat sat. ".repeat(20)}The king had fish.\n"
  expect run_with_stories("learner ada --days 0 --allow 4", stories) == 0
  expect Stdout.out == expected("learner_long_story_locked.txt")
}

// --record

test "learner prints its record in place of the report" {
  expect run_with_stories("learner eli --record --days 3 --switch-after 1", at_and_sat) == 0
  expect Stdout.out == expected("learner_record.txt")
}

test "a record has its switch on a day with no sitting" {
  (options, ending) =
    each(("--days 0", "0 switch\n"), ("--days 30 --switch-after 25", "\n25 switch\n"))
  expect run("learner fay --record {options}") == 0 and Stdout.out.ends_with(ending)
}

test "a record skips the days of an absence, apart from the switch" {
  arguments = "learner fay --record --days 36 --switch-after 25 --allow 0"
  expect run_with_stories(arguments, "# A\nA.\n") == 0
  expect Stdout.out == expected("learner_record_with_absence.txt")
}

test "a sitting with no drills has no drill line" {
  expect run_with_stories("learner ada --record --days 1", "# At\nAt.") == 0
  expect Stdout.out == "0 switch\n1 story 1\n1 wrong at\n"
}
