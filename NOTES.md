# Notes

## Open questions
1. Should look-alikes of the refused brackets and signs be refused too? Only those that README.md lists
   are. So `1 wrong ship （said sip）`, with fullwidth brackets, is three mistakes, and a small `﹠`
   (U+FE60) or a `§` is dropped as punctuation. Likewise `‛` (U+201B) isn't an apostrophe, and ends a word.

## Rules that must always hold
1. The handover never locks a story that my child had open, and nothing locks it later.
2. A newly offered story has no more unmastered sounds than are allowed on that day.
3. Repeating one word in a single sitting can't establish mastery by itself, even if the repeating
   was done under the old tutor.
4. A mistake is put down to one sound of the misread word, and costs no other sound its mastery.
5. A story that my child is ready for isn't held back.
6. Under the new rules, a sound that's blamed for a first try is drilled within my child's next ten
   sittings, whatever is read meanwhile, if they follow the advice. There are 39 sounds, and four
   reviews a sitting.
7. Waiting for a drill, or being chosen for one, never changes a sound's confidence or mastery by itself.
8. An invented learner's record, with the same stories and allowance, gives the opening days of their
   switched track, and the very sitting that they would have had next. After an absence, that takes `--on`.
9. Adding later days to my child's record never locks a story, or changes the day that it opened.
10. If my child's only `allow` line is `0 allow N`, I get the same report as with `--allow N` and no
    such line.
11. Changing the allowance never changes what my child has mastered, or which sounds are waiting for
    a drill.
12. While my child's first locked story has a sound that they've never met, every sitting drills at
    least one such sound.
13. Which of README.md's line breaks or apostrophes I type never changes what counts as read, or a
    story's words.

## Other rules
- The allowance is 2 unmastered sounds, or `--allow N`. A story that was already open stays open even
  if it has more, or if the allowance is lowered.
- A record's `allow` line takes one number from 0 to 39, which is the allowance from its day until the
  next such line, under either rules. `--allow` covers only the days before the first.
- Only a day's last `allow` line counts. Wherever it stands, it counts before that day's stories open,
  and so before its handover. `to go` counts by the latest allowance.
- A sitting is all of one day's reading, so reopening the app doesn't start another.
- Old reviews are daily until a streak of 5, then 2 days apart, 4 from a streak of 7, and 7 from 10.
- New confidence in a sound starts at 40%, and a right reading closes a quarter of the gap to 100%.
- In a mistake, each sound loses up to a quarter of its confidence, by its share of the doubt. A tie
  for the blame goes to the first sound. The blamed sound loses its mastery only if it's below 70%.
- Mastery doesn't lapse without blame (rule 4), however low the sound's confidence falls.
- A word's first try may finish a mastery that earlier reading nearly earned, even if it's then repeated.
- A mistake on a repeated word is given a likely cause in the report, but changes no progress.
- A sound that has only been read in one word needs four sittings for mastery, and not two.
- An old streak is a head start, and never mastery. It counts as up to three right readings, in one
  sitting, of no known word, even if it came from repeats. One that a mistake has ended counts as no sitting.
- The handover keeps old review dates, so a sound's first review can be up to 7 days off, though it
  isn't yet mastered.
- Due sounds are reviewed longest overdue first, and ties go in the order that the child met them.
  A sound is first due on the day after it's met, even in a misread word where it wasn't blamed.
- A sound that's blamed for a first try is due the next day, and then waits for a drill. While it waits,
  neither another blame nor a right reading changes its review date or the gap between its reviews. No
  sound is waiting at the handover.
- A sitting's drills are chosen before any word is read. Being chosen, for either reason below, ends a
  sound's wait, and if it was due, moves its review to the next day. The sitting's reading then sets its
  date as usual: a mastered sound that's read right doubles its gap, and blame starts a new wait.
- Under both rules, a sitting drills up to four due sounds and two for the first locked story, with up
  to three words each, taken from that story and the open ones. Then the child reads the open story
  that has waited longest. Stories open after the sitting, and may open out of order.
- That story's two drills are for its unmastered sounds that aren't among the sitting's reviews: first
  those that the child has never met, and then the others, each in the story's order. A try under
  either rules meets a word's sounds.
- Titles aren't sounded out. A `#` in a story's text is refused, since it may be a run-in title.
  A file of stories that isn't UTF-8 is refused as a whole, with no line number.
- The breakdown goes by spelling and a short list of tricky words, so "is" ends in s, and "snow" has
  the sound in "cow". It knows no contractions, so "he's" is h e s, and "we'll" is the same word as "well".
- The blame score pools the new track's mistakes with the switched track's after the switch.
- In a record, only a `drill` line ends a wait. It counts before its day's first word, wherever it
  stands, and does nothing under the old rules. A `story` line only dates a reading, even of a locked story.
- A record's handover follows all of the `switch` day's reading, or is previewed after the last day.
  Stories open on day 0 and at each day's end, by the rules in force. The last day counts as ended.
- A record's days run from 1 (0 for `switch` or `allow`) to 2,000,000, and never go back. A day, a story
  or an allowance is written in digits alone, and a line's kind and its sounds in lower case.
- A record is refused at its first bad line, which is named. Bytes that aren't UTF-8 make a line bad,
  unless it's a comment. A comment's `#` may be indented.
- `child` lists sounds in the order that the child met them. `Blamed` counts misread first tries since
  the handover, most first, with ties in that order. A sitting with no drills has no `Drill` line.
- A real child's next sitting is chosen as an invented learner's is, under the new rules. A due sound
  that's in neither the open stories nor the first locked one takes its words from the record, in the
  order first tried. `--on` runs from the day after the record's last, which is the default, to 2,000,001.
- `learner --record` gives each sitting's drills, then every try, with `story` just before the story's
  words. `switch` follows its day's other lines, even on a day with no sitting.
- The exit code is 2 for a wrong command line, and 1 for a word, a file or a record that can't be read,
  or output that can't be written.
