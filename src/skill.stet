// The new mastery and review rules, for one sound.
import ./old_tutor { Day, ExportedSound }

// The estimated chance that the child reads the sound correctly, in thousandths.
pub type Confidence = Int where 0 <= it <= 1000

pub const starting_confidence = 400

// Mastery takes more confidence to gain than to keep, so one slip doesn't undo it.
const confidence_to_master = 850
const confidence_to_keep = 700
const longest_gap = 16
const longest_carried_streak = 3

// The days from one review to the next.
pub type Gap = Int where 1 <= it <= longest_gap

// The words that the sound has been read correctly in.
pub type Words = no_word | one_word(Text) | several

pub type Skill {
  pub readonly confidence: Confidence = starting_confidence,
  pub readonly is_mastered: Bool = false,
  pub readonly words: Words = :no_word,
  pub readonly sittings: Size = 0,  // how many had a correct reading
  pub readonly last_right_day: Day = 0,
  pub readonly review_day: Size,
  pub readonly is_waiting: Bool = false,  // it has been blamed, and not drilled since
  pub readonly gap: Gap = 1,
  scheduled_on: Day = 0,
}
  // Mastery never rests on a single sitting.
  claim if @is_mastered { @sittings >= 2 }
  claim if @words is :no_word { @sittings <= 1 }

pub fn Skill.first_met(day: Day) -> Skill { Skill { review_day: day + 1 } }

fn raised(confidence: Confidence) -> Confidence { confidence + (1000 - confidence) / 4 }

// The streak may be one word repeated in one sitting, so it counts as one sitting, with no words.
pub fn Skill.carried_over(exported: ExportedSound, day: Day) -> Skill {
  claim result.words is :no_word and result.review_day == exported.review_day
  claim result.sittings == if exported.streak == 0 { 0 } else { 1 }

  var confidence: Confidence = starting_confidence
  for _ in 0..min(exported.streak, longest_carried_streak) { confidence = raised(confidence) }
  Skill {
    confidence,
    sittings: min(exported.streak, 1),
    last_right_day: day,
    review_day: exported.review_day,
    scheduled_on: day,
  }
}

// One word can be enough in the end, since a course may have only one with this sound in it.
fn Skill.has_earned_mastery(self) -> Bool {
  sittings_needed = if @words is :several { 2 } else { 4 }
  @confidence >= confidence_to_master and @sittings >= sittings_needed
}

fn Skill.schedule(edit self, day: Day, gap: Gap) {
  @scheduled_on = day
  @gap = gap
  @review_day = day + gap
}

pub fn Skill.read_right(edit self, word: Str, day: Day) {
  // No sitting is counted twice.
  claim @last_right_day == max(old @last_right_day, day)
  claim @sittings == old @sittings + if day > old @last_right_day { 1 } else { 0 }

  @confidence = raised(@confidence)
  match @words {
    :no_word => @words = :one_word(word)
    :one_word(first) => if first != word { @words = :several }
    :several => {}
  }

  if day > @last_right_day {
    @sittings += 1
    @last_right_day = day
  }

  if @has_earned_mastery() { @is_mastered = true }

  // The gap doubles at most once a day, and a waiting sound keeps its place in the queue.
  if day > @scheduled_on and not @is_waiting {
    @schedule(day, if @is_mastered { min(@gap * 2, longest_gap) } else { 1 })
  }
}

// The sound's weight as a suspect. It's never 0, because any sound can slip.
pub fn doubt(confidence: Confidence) -> Int { 1010 - confidence }

// Lowers the confidence by this sound's share of all the doubt in a misread word.
pub fn Skill.suspect(edit self, word_doubt: Int) {
  require word_doubt >= doubt(@confidence)

  claim @confidence <= old @confidence

  @confidence -= @confidence * doubt(@confidence) / word_doubt / 4
}

pub fn Skill.blame(edit self, day: Day) {
  if @confidence < confidence_to_keep { @is_mastered = false }
  if not @is_waiting { @schedule(day, 1) }
  @is_waiting = true
}

// A due sound goes to the back of the queue now, since the drill may have no right reading to move
// it. This doesn't call `schedule`, which would stop today's reading from doubling the gap.
pub fn Skill.start_drill(edit self, day: Day) {
  @is_waiting = false
  if @review_day <= day { @review_day = day + 1 }
}

// The two differ at most in their reviews, and in whether they're waiting.
pub spec fn Skill.has_standing_of(self, other: Skill) -> Bool {
  @confidence == other.confidence
    and @is_mastered == other.is_mastered
    and @words == other.words
    and @sittings == other.sittings
    and @last_right_day == other.last_right_day
}
