// A closer look at one learner: each story, each sound, and each day of the switched track.
import unicode
import ./course { Story }
import ./learner { Profile }
import ./report_lines
import ./trial { Diary, Mistake, Plan, Sitting, Track }

// Both tables have a column for each track.
fn track_table(corner: Text, rows: [List<Text>]) -> Text {
  header: List<Text> = [corner] + Track.all.map(track => "{track.label}")
  unicode.format_table([header] + rows, [:left, :right, :right, :right])
}

fn opening_day(diary: Diary, position: Int) -> Text {
  opening = diary.openings.get(position) else return "-"
  if opening.is_too_early { "*{opening.day}" } else { "{opening.day}" }
}

fn story_table(stories: [Story], diaries: [Diary]) -> Text {
  rows = List.filled_by(stories.size, position => {
    [stories[position].title] + diaries.map(diary => opening_day(diary, position))
  })

  track_table("Day opened", rows)
    + "* Too early: the learner didn't really know enough of its sounds.\n"
}

fn drills_of(diary: Diary, sound: Str) -> Int {
  diary.sittings.sum(sitting => sitting.practice.count(practice => practice.sound == sound))
}

fn practice_table(stories: [Story], diaries: [Diary]) -> Text {
  sounds = Set.of(stories.flat_map(story => story.sounds.keys()))
  rows = sounds
    .filter(sound => diaries.any(diary => drills_of(diary, sound) > 0))
    .map(sound => [sound] + diaries.map(diary => "{drills_of(diary, sound)}"))
  track_table("Drills", rows)
}

fn with_blame(mistake: Mistake) -> Text {
  if mistake.blamed is some(sound) { "{mistake.word.text}({sound})" } else { mistake.word.text }
}

fn sitting_table(stories: [Story], sittings: [Sitting]) -> Text {
  var rows: List<List<Text>> = [["Day", "Practised", "Read", "Misread"]]
  for sitting in sittings {
    rows.push([
      "{sitting.day}",
      sitting.practice.map(practice => practice.sound).join(" "),
      if sitting.story is some(position) { stories[position].title } else { "-" },
      if sitting.mistakes.is_empty() { "-" } else { sitting.mistakes.map(with_blame).join(" ") },
    ])
  }

  unicode.format_table(rows, [:right])
}

pub fn describe(stories: [Story], plan: Plan, profile: Profile) -> Text {
  diaries = Track.all.map(track => trial.run(stories, plan, profile, track))
  switched = diaries[Int(Track.switched)]
  handover = switched.handover else panic("the switch is within the course")
  split = switched.sittings.partition_point(sitting => sitting.day <= plan.switch_day)
  [
    "{profile.name} {profile.about}.\n" + report_lines.heading(stories, plan),
    story_table(stories, diaries),
    practice_table(stories, diaries),
    "Before the switch\n" + sitting_table(stories, switched.sittings[..split]),
    report_lines.stories_kept([handover]),
    "After the switch, with the sound that probably caused each mistake\n"
      + sitting_table(stories, switched.sittings[split..]),
  ].join("\n")
}

// The switched track, in the form that `child` reads.
pub fn record(stories: [Story], plan: Plan, profile: Profile) -> Text {
  diary = trial.run(stories, plan, profile, :switched, keeps_record: true)
  diary.record?.text else panic("the record was asked for")
}
