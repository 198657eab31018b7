// The `compare` command.
import ../main { expected, run, run_with_stories }

with main

test "the default comparison is the one that README.md quotes" {
  expect run("compare") == 0 and Stdout.out == expected("compare_default.txt")
}

test "a course of no days has no mistakes to score" {
  expect run("compare --days 0") == 0
  expect Stdout.out.contains("handover: 0 of 0.\nNo mistake was caused by a sound.\n")
}

test "compare reads a file of stories, and counts the ones kept at the handover" {
  expect run_with_stories("compare --days 5 --allow 9", "# One\nPat sat.\n# Two\nIt is a tin.") == 0
  expect Stdout.out.starts_with("2 stories over 5 days, switching after day 2.")
  expect Stdout.out.contains("Stories kept open at the handover: 12 of 12.")
}

test "compare says what's wrong with a file of stories" {
  expect run_with_stories("compare", "Pat sat.") == 1 and run("compare --stories lost") == 1
  expect Log.lines == [
    "nextstory: line 1: a story has to start with # and its title",
    `nextstory: "lost": no such file or folder`,
  ]
}

test "compare names the line of a title that has run into a story" {
  expect run_with_stories("compare", "\u{feff}# Pat\nPat sat.\n\nTap. # Ship\nA ship.\n") == 1
  expect Stdout.out == "" and Log.lines == ["nextstory: line 4: a # title needs a line of its own"]
}
