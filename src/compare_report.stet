// Compares the stories and practice that each learner gets on each track.
import unicode
import ./course { Story }
import ./learner { Profile }
import ./report_lines
import ./trial { Diary, Mistake, Plan, Track }
import ./tutor { Handover }

const legend = """
  Too early: the learner didn't really know enough of the story's sounds when it opened.
  Drills: one sound practised in one sitting. It was needed if the learner didn't really know it.
  Misread: the share of all words read, with repeats.
  """

fn percent(part: F64, whole: Int) -> Text {
  if whole == 0 { "-" } else { "{(100.0 * part / F64(whole)).to_fixed(0)}%" }
}

fn figures(diary: Diary, switch_day: Int) -> List<Text> {
  drills = diary.sittings.sum(sitting => sitting.practice.size)
  needed = diary.sittings.sum(sitting => sitting.practice.count(practice => not practice.was_known))
  mistakes = diary.sittings.sum(sitting => sitting.mistakes.size)
  [
    "{diary.openings.count((_, opening) => opening.day <= switch_day)}",
    "{diary.openings.size}",
    "{diary.openings.count((_, opening) => opening.is_too_early)}",
    "{drills}",
    percent(F64(needed), drills),
    percent(F64(mistakes), diary.sittings.sum(sitting => sitting.words_read)),
  ]
}

// How well the new rules found the causes of mistakes. A careless slip has none to find.
data BlameScore { mistakes: Int = 0, found: Int = 0, found_by_chance: F64 = 0.0 }

fn BlameScore.add(edit self, mistake: Mistake) {
  blamed = mistake.blamed else return
  if mistake.causes.is_empty() { return }
  @mistakes += 1
  if mistake.causes.has(blamed) { @found += 1 }
  @found_by_chance += F64(mistake.causes.size) / F64(Set.of(mistake.word.sounds).size)
}

fn BlameScore.summary(self) -> Text {
  if @mistakes == 0 { return "No mistake was caused by a sound.\n" }
  "The new rules blamed a sound that was really misread in {percent(F64(@found), @mistakes)} "
    + "of {@mistakes.with_commas()} mistakes,\nleaving out careless slips. "
    + "Picking one of the word's sounds at random would score {percent(@found_by_chance, @mistakes)}.\n"
}

pub fn describe(stories: [Story], plan: Plan) -> Text {
  var rows: List<List<Text>> = [
    ["", "", "Stories", "Stories", "Too", "", "Drills"],
    ["Learner", "Rules", "at switch", "at end", "early", "Drills", "needed", "Misread"],
  ]

  var score = BlameScore {}, handovers = List<Handover>()
  for profile in Profile.all {
    rows.push([])
    for at, track in Track.all {
      diary = trial.run(stories, plan, profile, track)
      labels: List<Text> = [if at == 0 { profile.name } else { "" }, track.label]
      rows.push(labels + figures(diary, plan.switch_day))
      for sitting in diary.sittings {
        for mistake in sitting.mistakes { score.add(mistake) }
      }

      if diary.handover is some(handover) { handovers.push(handover) }
    }
  }

  [
    report_lines.heading(stories, plan),
    Profile.all.map(profile => "{profile.name} {profile.about}.\n").join(""),
    unicode.format_table(rows, [:left, :left, :right, :right, :right, :right, :right, :right]),
    report_lines.stories_kept(handovers) + score.summary(),
    "{legend}\n",
  ].join("\n")
}
