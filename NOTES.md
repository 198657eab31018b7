# Notes

## Rules that must always hold
1. A story that my child has open stays open, and keeps the day that it opened. Neither the handover,
   a lower allowance nor adding later days to their record changes that.
2. A locked story opens just when it has no more unmastered sounds than are allowed on that day. It's
   never offered sooner, and never held back.
3. Repeating one word in a single sitting can't establish mastery by itself, even if the repeating
   was done under the old tutor.
4. A mistake is put down to one sound of the misread word, and costs no other sound its mastery.
5. Waiting for a drill, being chosen for one or changing the allowance never changes a sound's
   confidence or mastery by itself. Nor does the allowance change which sounds are waiting.
6. Under the new rules, a sound that's blamed for a first try is drilled within my child's next ten
   sittings, whatever is read meanwhile, if they follow the advice. There are 39 sounds, and four
   reviews a sitting.
7. While my child's first locked story has a sound that they've never met, every sitting drills at
   least one such sound.
8. An invented learner's record, with the same stories and allowance, gives the opening days of their
   switched track, and the very sitting that they would have had next. After an absence, that takes `--on`.
9. If my child's only `allow` line is `0 allow N`, I get the same report as with `--allow N` and no
   such line.
10. Which of README.md's line breaks or apostrophes I type never changes what counts as read, or a
    story's words.

## Other rules

### Mastery and blame
- A sitting is all of one day's reading, so reopening the app doesn't start another.
- New confidence in a sound starts at 40%, and a right reading closes a quarter of the gap to 100%.
- In a mistake, each sound loses up to a quarter of its confidence, by its share of the doubt. A tie
  for the blame goes to the first sound.
- Mastery doesn't lapse without blame, however low the sound's confidence falls.
- A sound that has only been read in one word needs at least four sittings for mastery, and not two.
- An old streak counts as up to three right readings, of no known word. One that a mistake has ended
  counts as no sitting.

### Reviews and sittings
- Old reviews are daily until a streak of 5, then 2 days apart, 4 from a streak of 7, and 7 from 10.
- The handover keeps old review dates, so a sound's first review can be up to 7 days off, though it
  isn't yet mastered.
- A sound is first due on the day after it's met, even in a misread word where it wasn't blamed. Sounds
  that are equally overdue go in the order that the child met them.
- Being drilled for the first locked story ends a sound's wait, just as a review does. The sitting's
  reading then sets its date as usual: a mastered sound that's read right doubles its gap, and blame
  starts a new wait.
- Sittings are planned in the same way under both rules, and a try under either meets its word's sounds.
  A real child's next sitting is planned as an invented learner's is, under the new rules.
- Among the first locked story's unmet sounds, and then among its other unmastered ones, drills go in
  the story's order.
- A drill has up to three words, from the open stories and the first locked one. A real child's due sound
  that's in none of those takes its words from the record, in the order first tried.
- After the drills, the child reads the open story that has waited longest.
- Stories open on day 0 too, and may open out of order.

### Records and files of stories
- A `drill` line does nothing under the old rules. A `story` line dates a reading even of a locked story.
- A record's days run from 1 (0 for `switch` or `allow`) to 2,000,000. A day, a story or an allowance is
  written in digits alone, and a line's kind and its sounds in lower case.
- A record is refused at its first bad line. Bytes that aren't UTF-8 make a line bad, unless it's a
  comment. A file of stories that isn't UTF-8 is refused as a whole, with no line number.
- Titles aren't sounded out. A `#` in a story's text is refused, since it may be a run-in title.
- A title's `#` may be indented with any Unicode space, but a comment's only with spaces and tabs.
- A byte order mark at the start of either file is dropped. A file of stories may start with two.
- The breakdown knows a short list of tricky words, and no contractions. So "is" ends in s, "snow" has
  the sound in "cow", and "we'll" is the same word as "well".

### Reports and the command line
- `learner` gives a likely cause for a mistake on a repeated word, though it changes no progress.
- `compare`'s blame score pools the new track's mistakes with the switched track's after the switch.
- `child` lists sounds in the order that the child met them. `Blamed` has the most blamed first, with
  ties in that order. A sitting with no drills has no `Drill` line.
- `--on` runs from the day after the record's last to 2,000,001.
- `learner --record` gives each sitting's drills, then every try, with `story` just before the story's
  words. `switch` follows its day's other lines, even on a day with no sitting.
- The allowance is 2 unmastered sounds, or `--allow N`.
- The exit code is 2 for a wrong command line, and 1 for a word, a file or a record that can't be read,
  or output that can't be written.
