// Tells a teacher what the handover does to one child, why each story is locked, and what's next.
import ./child { Assessment, NextSitting, StoryStatus }
import ./course { Story }
import ./report_lines

fn listed(items: [Text], separator: Str = " ") -> Text {
  if items.is_empty() { "-" } else { items.join(separator) }
}

fn numbered(stories: [Story], position: Int) -> Text { "{position + 1}. {stories[position].title}" }

fn summary(assessment: Assessment) -> Text {
  switch = assessment.switch
  blamed = assessment.blamed.map(blame => "{blame.sound} {blame.count}")
  "{if switch.is_preview { "Would switch" } else { "Switched" }} after day {switch.day}.\n"
    + report_lines.stories_kept([switch.handover])
    + "Mastered: {listed(assessment.mastered)}\n"
    + "To master again: {listed(assessment.to_master_again)}\n"
    + "Waiting for a drill: {listed(assessment.waiting)}\n"
    + "Blamed: {listed(blamed, ", ")}\n"
}

fn story_lines(stories: [Story], statuses: [StoryStatus]) -> Text {
  var lines = ""
  for position, status in statuses {
    access = match status.access {
      :open(day) => "open since day {day}"
      :locked(to_go) => "locked, {to_go} to go"
    }

    lines.add("{numbered(stories, position)}: {access}. Unmastered: {listed(status.unmastered)}\n")
  }

  lines
}

fn sitting_lines(stories: [Story], next: NextSitting) -> Text {
  var lines = "Next sitting: day {next.day}\n"
  for drill in next.drills {
    lines.add("Drill {drill.sound}: {listed(drill.words.map(word => word.text))}\n")
  }

  story: Text = if next.story is some(position) { numbered(stories, position) } else { "-" }
  lines + "Read: {story}\n"
}

pub fn describe(stories: [Story], assessment: Assessment) -> Text {
  [
    summary(assessment),
    story_lines(stories, assessment.stories),
    sitting_lines(stories, assessment.next),
  ].join("\n")
}
