# Ready for the Next Story
A reading app unlocks stories as a child masters the letter sounds in their words. This command
replaces the progress rules of its older Python tutor, legacy/tutor.py, and still calls that to break
words into sounds. It runs six invented learners through a course three ways (under the old rules,
under the new ones, and switching midway), and compares the stories and practice that each gets. It
also advises a teacher on one real child, from a record of their reading.

| | Old rules, in Python | New rules |
|-|-|-|
| What counts | Every try | The first try at each word in a sitting |
| Mastery | Five right in a row | 85% confidence, over at least two sittings |
| A mistake | Ends the streak of every sound in the word | Is put down to the word's least trusted sound |
| Review | By the streak, up to 7 days apart | Due daily until mastered, then doubling up to 16 days. A blamed sound stays due until it's drilled |

## Running it
Build it with `stet build`, which needs Python 3.11 or later and a C compiler. Keep tmp/main.foreign
beside tmp/main.

    tmp/main compare                 # every learner, under each set of rules
    tmp/main compare --days 90 --switch-after 20 --allow 1 --seed 7
    tmp/main learner cleo            # one child's stories, drills and mistakes, day by day
    tmp/main child mia.txt           # advice on a real child, from the record below
    tmp/main sounds night cake       # night: n igh t, and cake: k ai k

Fourteen stories are built in. To use your own, start each with `#` and its title:

    printf '# Pat\nPat sat.\n# Ship\nPat is in a ship.\n' > tmp/mine.txt
    tmp/main compare --stories tmp/mine.txt

In a file of stories or a record, a line ends at LF, CR, CR LF, a vertical tab, a form feed, U+0085,
U+2028 or U+2029. Line numbers count them all.

Capitals make no difference to a word, and nor do the apostrophes `'`, `’`, `‘`, `＇` and `′`. Other
punctuation ends it, so each part of a hyphenated word is a word: "tip-top" is "tip" and "top".

A word with anything else but a to z is refused, and in a file, its line is named. That includes digits,
`&`, `@`, `%` and the fullwidth `＆`, `＠`, `％` and `＃`, so write "and" for `&`, and "three" for 3.
Titles and a record's comments may have any of them.

Only the brackets, signs and apostrophes that this page lists are special. Other punctuation just ends
a word, even if it looks like one of them. So `1 wrong ship （said sip）`, with fullwidth brackets, is
three mistakes, a small `﹠` or a `§` is dropped, and `‛` splits a word in two.

The word breakdown goes by spelling, so it gets words such as "he's", "we'll" and "house" wrong, and a
story can then open early or late. `sounds` shows how a word will be taken:

    tmp/main sounds "he's" "we'll" house   # hes: h e s, well: w e l, and house: h ow s e

Here is part of `compare`'s report. Cleo repeats every practice word, so the old rules give her
stories that she can't read yet. Eli makes careless slips, so they hold him back.

                         Stories  Stories    Too          Drills
    Learner  Rules     at switch   at end  early  Drills  needed  Misread
    cleo     old               6       11     11     326     61%      12%
             switched          6        8      7     331     55%      10%
             new               4        8      1     306     54%       8%
    eli      old               3        4      1     314     15%      21%
             switched          3        8      1     323     32%      26%
             new               6        8      1     328     34%      28%

The learners are a made-up model, so these figures show how the rules behave, and aren't evidence
about real children. The new rules can still open a story too early, as they do here for Cleo.

## Keeping a record for a child
Keep a text file for each child. Call their first day 1, and count every calendar day from there, even
those with no reading. Start each line with its day, and never go back to an earlier one.

| Write | When, on day 3 |
|-|-|
| `3 right Pat sat.` | The child read these words correctly, in this order |
| `3 wrong tap` | They misread this word. Write down every try, in order, with any repeats |
| `3 drill s a` | You drilled these sounds, named as `sounds` names them. Write the words that were tried too |
| `3 story 2` | They read the second story. This only dates it, so write its words too |
| `3 switch` | The new rules take over, after all of this day's reading. `0 switch` starts with them |
| `3 allow 4` | From this day on, a new story may have 4 unmastered sounds. Give one number, from 0 to 39 |

Words needn't be in the course. Blank lines are skipped, and so are comments, which start with `#`.
Three limits keep your remarks from counting as reading:

- A comment can't follow anything else on its line.
- Only a comment may have any of `( ) [ ] { }`. Stories may have them, so leave them out when you copy
  a story's words. For `3 wrong ship (said sip)`, write `3 wrong ship`, and `# said sip` below it.
- A `right` line may have the word "wrong", and a `wrong` line the word "right", only as its one word,
  whatever its capitals and punctuation. For `3 right Pat sat, wrong tap`, write `3 right Pat sat`, and
  `3 wrong tap` below it. If the child correctly read "wrong", give it the line `3 right wrong`.

If a line breaks these or any other rule, the command names it and prints no report. Here is mia.txt:

    # Mia, from Monday 4 January
    1 right pat pat pat pat pat
    1 switch
    2 drill s a
    2 right sat at
    2 wrong is
    2 story 1
    2 right Pat sat.

With the two stories above, `tmp/main child mia.txt --stories tmp/mine.txt` prints:

    Switched after day 1.
    Stories kept open at the handover: 1 of 1.
    Mastered: a t
    To master again: p
    Waiting for a drill: i
    Blamed: i 1

    1. Pat: open since day 1. Unmastered: p s
    2. Ship: locked, 3 to go. Unmastered: p i s n sh

    Next sitting: day 3
    Drill p: pat ship
    Drill a: pat sat a
    Drill t: pat sat
    Drill s: sat is
    Drill n: in
    Drill sh: ship
    Read: 1. Pat

- `To master again` were mastered under the old rules at the handover, and aren't now. `Blamed` counts
  the misread first tries that were put down to each sound since then.
- Ship opens once Mia masters any 3 more of its sounds. Use the same `--stories` and `--allow` each time.
- Up to four drills are reviews. Two more are for the first locked story's other unmastered sounds,
  starting with those that Mia has never met, which are n and sh. A sound is met once she has tried a
  word with it, right or wrong. A `drill` line alone doesn't meet it.
- At the next sitting, do the drills, read the story and add the lines. Only a `drill` line ends a
  sound's wait. If the sitting won't be on the day after the record's last, give its day, as in `--on 8`.
- Leave out `switch` to see what the handover would do after the last day. The report then says
  `Would switch`.
- Finish a day's lines before you ask. The last day counts as ended, so adding a mistake or a lower
  allowance to that same day can take back a story that it had opened. Adding later days never does.

If Mia is stuck, or her stories are too hard, add an `allow` line. Changing `--allow` would rewrite her
past, since it covers all the days before the first such line. With `3 allow 5` at the end of mia.txt,
her report says:

    2. Ship: open since day 3. Unmastered: p i s n sh

- The allowance holds until another `allow` line replaces it, under the old rules and the new, and
  `to go` counts by the latest. `0 allow 4` starts a child with 4, just as `--allow 4` does.
- Wherever the line stands in its day, it counts before that day's stories open, and so before a
  `switch`. If a day has several, only the last counts.
- A lower allowance makes the locked stories wait longer. A story that's already open stays open, and
  still takes its turn to be read.
- No allowance changes what the child has mastered, or which sounds are waiting for a drill.

For a longer example, `tmp/main learner cleo --record` prints the record of Cleo's switched track.

## What's proved
These are about the new rules, and hold whatever Python answers. They cover runs that finish, and
don't rule out a crash. Three jobs around them are only tested: all that Python does (finding words
and their sounds, and the old rules), splitting files into lines and reading a record's, and printing
the reports.

### Stories
- **No story is taken away.** The new rules start with exactly the stories that the old tutor hands
  over as open, and never lock one. That it hands over every open story is checked at each handover.
- **A story opens by the allowance.** At the end of each day under the new rules, a locked story
  opens exactly when its words have no more unmastered sounds than that day's allowance. The story
  that's chosen for a sitting is an open one.
- **A story keeps every word that Python finds in it,** however long it is. Each line below its title
  goes to Python whole. That a story gets no other words is only tested.

### Mastery
- **Repeating isn't enough,** in any sitting and after any earlier reading (src/repeating.stet).
  - Trying a word again in the same sitting changes no progress, whatever was tried in between.
  - If a sitting has a sound right in just one word, however often, that masters it only if the child
    had already read the sound correctly under the new rules, and reached 80% confidence.
  - No number of words masters a sound without a right reading in an earlier sitting. An old streak
    can count as that sitting, even if it came from repeating one word.
  - An old streak, however long, is never taken for mastery or for reading under the new rules. It
    counts as one sitting at most.
- **A mistake can cost only one sound its mastery,** the misread word's least trusted. If it was a first
  try, that sound waits for a drill, and loses its mastery if it's now below 70%. That no other sound
  starts to wait, and that the report names this same sound, are only tested.
- **Being chosen for a drill changes no confidence or mastery.** That waiting for one changes neither
  is partly proved: a right reading or a share of a mistake does the same to a sound, waiting or not.
  That a waiting sound is given its usual share is only tested.
- **The allowance changes no confidence, mastery or wait,** and nor does opening stories by it. Under
  the old rules and across the handover, that's only tested.

How far confidence rises and falls, the head start from an old streak (which repeats do add to), and
that mastery comes at 85% are only tested.

### Reviews and drills
- **Reviews are in order.** The due sounds are exactly those whose review date has come, longest
  overdue first, and a planned sitting's drills begin with the first four. Any date that a try sets is
  1 to 16 days ahead. The doubling, the order of ties and each drill's words are only tested.
- **A sound that's never been met gets a drill.** While the story that a child is working toward has
  such sounds, every planned sitting drills at least one. A first try, right or wrong, meets just its
  word's sounds, a drill meets none, and the handover keeps those that Python exports. That this story
  is the first locked one, and just which two of its sounds are drilled, are only tested.
- **A blamed sound keeps its place.** It's due on the day after its wait begins. No reading ends the
  wait, or changes its review date or the gap between its reviews. Drilling a sound ends its wait and
  no other, before any word is read. If it was due, its review moves to the next day. No sound is
  waiting at the handover.
- **A waiting sound is drilled within ten sittings,** if the child follows the advice, whatever is read
  in them and however far apart they are (src/waiting.stet). This relies on Python naming at most 39
  sounds.

### Invented learners and real children
- **The simulation follows the command line.** It runs each day once, and switches after the day that's
  asked for. Each try reaches the rules once, in that day's sitting, with a careless slip as a mistake.
- **A record's days count once each, in order,** with the new rules in force on just those after the
  switch. A day's drills come first, and then each try once. Its stories open before any handover.
- **A real child's story keeps its opening day.** Within a record, no later day, lower allowance or
  handover locks a story or changes its day. A handover opens none, even when it's only `Would switch`.
  That the earlier days come out the same when you add later ones and run it again is only tested.
- **Each day of a record goes by its own allowance:** the latest that the record has given, or else
  `--allow`. For days under the old rules, it's proved just that Python is told of each change before
  that day's stories open. That Python starts with `--allow`, and that a day's last `allow` line is the
  one that counts, are only tested.
- **The advice matches the child's progress.** It lists exactly the mastered and waiting sounds. It gives
  every story's opening day, or how many sounds it's over the latest allowance. `To master again`,
  `Blamed` and the order of the sounds in each list are only tested.

## What's only tested
- The Python tutor's streaks, review dates, unlocking and export, and the new rules' confidence figures
  and review dates, are compared with plain versions (src/plain_*.tests) on generated reading.
- A whole run is compared with a plain simulation: its drills, stories, mistakes, opening days and which
  were too early. The two share the invented learners and the lesson plan.
- A child's whole assessment, with the next sitting's words and story, is compared with a plain version
  on generated records. On those, a lone `0 allow N` gives the same assessment as `--allow N`.
- An invented learner's record gives their opening days and their next sitting, on generated runs. If
  they'd be away the next day, as Fay can be, that takes `--on`.
- Each sitting drills a sound of the first locked story that's never been met, if it has one, on
  generated runs of all three tracks, and for generated children who can't read some sounds.
- Generated records and stories read the same with any mix of line breaks, or of apostrophes.
- The invented learners, the lesson plan, the word breakdown, refusing a damaged file of stories or a
  bad record, and the reports are tested by examples.
- src/expected/ keeps whole reports, including the figures above. The owner gave all but
  learner_with_options.txt, which is the program's own output.
- In the default run the blame is right for 58% of the mistakes that a sound caused, where a random
  pick would get 36%.

## What's checked at run time
Python's answers are checked against their types, and the new rules refuse a try that's dated before
the latest one. If Python's export ever left out an open story, the command would stop with a panic
before it locked one.
