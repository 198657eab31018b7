// States the rules on waiting for a drill, for the prover. The program doesn't call these.
part of progress

// All that a try can do to a sound.
pub type Outcome = right(word: Text) | suspected(word_doubt: Int) | blamed

fn apply(outcome: Outcome, edit known: Skill, day: Day) {
  match outcome {
    :right(word) => known.read_right(word, day)
    :suspected(word_doubt) => known.suspect(word_doubt)
    :blamed => known.blame(day)
  }
}

// Rule 7 of NOTES.md: a try does the same to confidence and mastery, waiting or not.
pub fn waiting_changes_no_standing(edit one: Skill, edit other: Skill, outcome: Outcome, day: Day) {
  claim if (old one).has_standing_of(old other) { one.has_standing_of(other) }

  apply(outcome, edit one, day)
  apply(outcome, edit other, day)
}
