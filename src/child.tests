import ./plain_child { Line }
import ./samples

type Allowance = Int where 0 <= it <= 5

fn assess_text(text: Str, allowance: Size = 2) -> Assessment {
  stories = samples.stories()
  assess(stories, allowance, reading_record.parse(text, stories.size))
}

test "an assessment agrees with the plain version's" (seed: Int, allowance: Allowance) {
  set_time_limit(120s)
  lines = plain_child.made_up_record(samples.stories(), seed)
  expect assess_text(plain_child.text_of(lines), allowance)
    == plain_child.assess(samples.stories(), allowance, lines)
}

// A record that's cut before its switch is previewed, so this covers adding the switch too.
test "adding later days never locks a story, or changes the day that it opened" (
  seed: Int,
  allowance: Allowance,
) {
  set_time_limit(120s)
  lines = plain_child.made_up_record(samples.stories(), seed)
  later = assess_text(plain_child.text_of(lines), allowance)
  for day in 0..=(lines.last()?.day else 0) {
    earlier = assess_text(plain_child.text_of(lines.filter(line => line.day <= day)), allowance)
    for position, status in earlier.stories {
      if status.access is :open(_) { expect later.stories[position].access == status.access }
    }
  }
}

test "a streak that ends before the day does opens no story" {
  expect assess_text("1 right pat pat pat pat pat").stories[0].access == :open(1)
  expect assess_text("1 right pat pat pat pat pat\n1 wrong pat").stories[0].access == :locked(2)
}

test "the handover follows all of its day's reading" {
  assessment = assess_text("1 switch\n1 right pat pat pat pat pat\n1 wrong zip")
  expect assessment.stories[0].access == :open(1) and assessment.to_master_again == ["a", "t"]
  expect assessment.waiting == [] and assessment.blamed == []
}

test "repeating one word masters nothing, on either side of the handover" {
  repeats = "pat ".repeat(50)
  expect assess_text("1 right {repeats}\n1 switch\n2 right {repeats}").mastered == []
}

test "only a later day's drill ends a wait" {
  blamed = "0 switch\n1 wrong zip\n1 drill z\n2 right zip buzz\n900 story 2\n"
  expect assess_text(blamed).waiting == ["z"]
  expect assess_text(blamed + "901 drill z").waiting == []
}

test "only a misread first try is blamed" {
  assessment = assess_text("0 switch\n1 right a\n1 wrong a I I\n2 wrong I")
  expect assessment.blamed == [Blame { sound: "igh", count: 2 }]
}
