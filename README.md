# Ready for the Next Story
A children's reading app unlocks stories as a child masters the letter sounds in their words. This
program replaces the progress rules of the app's older Python tutor, legacy/tutor.py, without taking
away a story that a child has already earned. It still calls that tutor to break words into sounds.

It has two main jobs. It advises a teacher on one real child, from a record of their reading. It also
runs six invented learners through a course, to compare the old rules with the new.

| | Old rules, in Python | New rules |
|-|-|-|
| What counts | Every try counts. | Only the first try at each word in a day's sitting counts. |
| Mastery | It takes five right in a row. | It takes 85% confidence, over at least two sittings. |
| A mistake | It ends the streak of every sound in the word. | It's blamed on the word's least trusted sound. |
| Reviews | They go by the streak, up to 7 days apart. | They're daily until mastery, and then the gap doubles up to 16 days. A blamed sound stays due until it's drilled. |

Under both, a story opens once it has few enough unmastered sounds. That number is the *allowance*, and
is 2 unless you change it. A *drill* is a few words of practice for one sound.

## Building it
Run `stet build`, which needs Python 3.11 or later and a C compiler. It writes the program to tmp/main,
which needs tmp/main.foreign to stay beside it. Then run the examples below from this folder, in order.

## Getting advice on a child
Fourteen stories are built in, but this example has two of its own. Each starts with `#` and its title.

```sh
cat > tmp/stories.txt <<'END'
# Pat
Pat sat.
# Ship
Pat is in a ship.
END
```

Write down what the child reads, starting each line with its day, and then ask for advice. Mia has one
day under the old rules, switches to the new ones, and has a second day.

```sh
cat > tmp/mia.txt <<'END'
# Mia, from Monday 4 January
1 right pat pat pat pat pat
1 switch
2 drill s a
2 right sat at
2 wrong is
2 story 1
2 right Pat sat.
END
tmp/main child tmp/mia.txt --stories tmp/stories.txt
```

```text
Switched after day 1.
Stories kept open at the handover: 1 of 1.
Mastered: a t
To master again: p
Waiting for a drill: i
Blamed: i 1

1. Pat: open since day 1. Unmastered: p s
2. Ship: locked, 3 to go. Unmastered: p i s n sh

Next sitting: day 3
Drill p: pat ship
Drill a: pat sat a
Drill t: pat sat
Drill s: sat is
Drill n: in
Drill sh: ship
Read: 1. Pat
```

- The handover is the switch from the old rules to the new. `To master again` lists the sounds that the
  old rules called mastered then, and that aren't mastered now.
- `Blamed` counts the misread first tries that were put down to each sound since the handover. A blamed
  sound waits for a drill, and only a `drill` line ends its wait.
- Ship opens once Mia masters any 3 more of its sounds.
- Up to four drills are reviews. Two more are for the first locked story's other unmastered sounds,
  starting with those that Mia has never met, which are n and sh. A sound is met once she has tried a
  word with it, right or wrong. A `drill` line alone doesn't meet it.

At the next sitting, do the drills, read the story, add the lines and ask again. Use the same `--stories`
and `--allow` each time. If the sitting won't be on the day after the record's last, give its day, as in
`--on 8`.

Finish a day's lines before you ask. The last day counts as ended, so adding a mistake or a lower
allowance to that same day can take back a story that it had opened. Adding later days never does.

If the record has no `switch`, the report shows what the handover would do after the last day, and says
`Would switch`.

### Writing a record
Keep a text file for each child. Call their first day 1, and count every calendar day from there, even
those with no reading. Never go back to an earlier day.

| Write | When, on day 3 |
|-|-|
| `3 right Pat sat.` | The child read these words correctly, in this order. |
| `3 wrong tap` | They misread this word. Write down every try, in order, with any repeats. |
| `3 drill s a` | You drilled these sounds, named as `sounds` names them below. Write the words that were tried too. |
| `3 story 2` | They read the second story. This only dates it, so write its words too. |
| `3 switch` | The new rules take over, after all of this day's reading. `0 switch` starts with them. |
| `3 allow 4` | From this day on, a new story may have 4 unmastered sounds. Give one number, from 0 to 39. |

Words needn't be in the course. Blank lines are skipped, and so are comments, which start with `#`.
Three limits keep your remarks from counting as reading:

- A comment can't follow anything else on its line.
- Only a comment may have any of `( ) [ ] { }`. Stories may have them, so leave them out when you copy
  a story's words. For `3 wrong ship (said sip)`, write `3 wrong ship`, and `# said sip` below it.
- A `right` line may have the word "wrong", and a `wrong` line the word "right", only as its one word,
  whatever its capitals and punctuation. For `3 right Pat sat, wrong tap`, write `3 right Pat sat`, and
  `3 wrong tap` below it. If the child correctly read "wrong", give it the line `3 right wrong`.

If a line breaks these or any other rule, the program names it and prints no report.

### Changing the allowance
If Mia is stuck, or her stories are too hard, add an `allow` line. Changing `--allow` would rewrite her
past, since it covers all the days before the first such line.

```sh
echo '3 allow 5' >> tmp/mia.txt
tmp/main child tmp/mia.txt --stories tmp/stories.txt
```

Her report now has this line:

```text
2. Ship: open since day 3. Unmastered: p i s n sh
```

- The allowance holds until another `allow` line replaces it, under the old rules and the new, and
  `to go` counts by the latest. `0 allow 4` starts a child with 4, just as `--allow 4` does.
- Wherever the line stands in its day, it counts before that day's stories open, and so before a
  `switch`. If a day has several, only the last counts.
- A lower allowance makes the locked stories wait longer. A story that's already open stays open, and
  still takes its turn to be read.
- No allowance changes what the child has mastered, or which sounds are waiting for a drill.

## Comparing the old rules with the new
`compare` runs each invented learner on three tracks: under the old rules, switching midway, and under
the new rules.

```sh
tmp/main compare
tmp/main compare --days 90 --switch-after 20 --allow 1 --seed 7
tmp/main compare --stories tmp/stories.txt
```

Here is part of the first report. Cleo repeats every practice word, so the old rules give her stories
that she can't read yet. Eli makes careless slips, so they hold him back.

```text
                     Stories  Stories    Too          Drills
Learner  Rules     at switch   at end  early  Drills  needed  Misread
cleo     old               6       11     11     326     61%      12%
         switched          6        8      7     331     55%      10%
         new               4        8      1     306     54%       8%
eli      old               3        4      1     314     15%      21%
         switched          3        8      1     323     32%      26%
         new               6        8      1     328     34%      28%
```

The learners are a made-up model, so these figures show how the rules behave, and aren't evidence
about real children. The new rules can still open a story too early, as they do here for Cleo.

`learner` shows one learner's stories, drills and mistakes, day by day. With `--record`, it prints their
switched track as a teacher would write it down, which makes a longer example for `child`.

```sh
tmp/main learner cleo
tmp/main learner cleo --record > tmp/cleo.txt
tmp/main child tmp/cleo.txt
```

## How words and lines are read
`sounds` shows how a word will be taken. The breakdown goes by spelling, so it gets words such as "he's",
"we'll" and "house" wrong, and a story can then open early or late.

```sh
tmp/main sounds night cake "he's" "we'll" house
```

```text
night: n igh t
cake: k ai k
hes: h e s
well: w e l
house: h ow s e
```

Capitals make no difference to a word, and nor do the apostrophes `'`, `’`, `‘`, `＇` and `′`. Other
punctuation ends it, so each part of a hyphenated word is a word: "tip-top" is "tip" and "top".

A word with anything else but a to z is refused, and in a file, its line is named. That includes digits,
`&`, `@`, `%` and the fullwidth `＆`, `＠`, `％` and `＃`, so write "and" for `&`, and "three" for 3.
Titles and a record's comments may have any of them.

Only the brackets, signs and apostrophes that this page lists are special. Other punctuation just ends
a word, even if it looks like one of them. So `1 wrong ship （said sip）`, with fullwidth brackets, is
three mistakes, a small `﹠` or a `§` is dropped, and `‛` splits a word in two.

In a file of stories or a record, a line ends at LF, CR, CR LF, a vertical tab, a form feed, U+0085,
U+2028 or U+2029. Line numbers count them all.

## What's proved
`stet prove` proves these rules for every input. They're about the new rules, and hold whatever Python
answers. They cover runs that finish, and don't rule out a crash. They don't cover Python itself, reading
a record's lines or printing the reports. The next section says where else they stop.

### Stories
- **No story is taken away.** The new rules start with exactly the stories that the old tutor hands
  over as open, and never lock one.
- **A story opens by the allowance.** At the end of each day under the new rules, a locked story
  opens exactly when its words have no more unmastered sounds than that day's allowance. The story
  that's chosen for a sitting is an open one.
- **A story keeps every word that Python finds in it,** however long it is. Each line below its title
  goes to Python whole.

### Mastery
- **Repeating isn't enough,** in any sitting and after any earlier reading (src/repeating.stet).
  - Trying a word again in the same sitting changes no progress, whatever was tried in between.
  - If a sitting has a sound right in just one word, however often, that masters it only if the child
    had already read the sound correctly under the new rules, and reached 80% confidence.
  - No number of words masters a sound without a right reading in an earlier sitting. An old streak
    can count as that sitting, even if it came from repeating one word.
  - An old streak, however long, is never taken for mastery or for reading under the new rules. It
    counts as one sitting at most.
- **A mistake can cost only one sound its mastery,** the misread word's least trusted. If it was a first
  try, that sound waits for a drill, and loses its mastery if it's now below 70%.
- **Being chosen for a drill changes no confidence or mastery.** A right reading, or a given share of a
  mistake, does the same to both whether or not the sound is waiting for a drill.
- **Under the new rules, the allowance changes no confidence, mastery or wait,** and nor does opening
  stories by it.

### Reviews and drills
- **Reviews are in order.** The due sounds are exactly those whose review date has come, longest
  overdue first, and a planned sitting's drills begin with the first four. Any date that a try sets is
  1 to 16 days ahead.
- **A sound that's never been met gets a drill.** While the story that a child is working toward has
  such sounds, every planned sitting drills at least one. A first try, right or wrong, meets just its
  word's sounds, a drill meets none, and the handover keeps those that Python exports.
- **A blamed sound keeps its place.** It's due on the day after its wait begins. No reading ends the
  wait, or changes its review date or the gap between its reviews. Drilling a sound ends its wait and
  no other, before any word is read. If it was due, its review moves to the next day. No sound is
  waiting at the handover.
- **A waiting sound is drilled within ten sittings,** if the child follows the advice, whatever is read
  in them and however far apart they are (src/waiting.stet). This relies on Python naming at most 39
  sounds.

### Invented learners and real children
- **The simulation follows the command line.** It runs each day once, and switches after the day that's
  asked for. Each try reaches the rules once, in that day's sitting, with a careless slip as a mistake.
- **A record's days count once each, in order,** with the new rules in force on just those after the
  switch. A day's drills come first, and then each try once. Its stories open before any handover.
- **A real child's story keeps its opening day.** Within a record, no later day, lower allowance or
  handover locks a story or changes its day. A handover opens none, even when it's only `Would switch`.
- **Under the new rules, each day of a record goes by its own allowance,** which is the latest that the
  record has given, or else `--allow`. Under the old rules, Python is told of each change before that
  day's stories open.
- **The advice matches the child's progress.** It has exactly the mastered and waiting sounds. It gives
  every story's opening day, or how many sounds it's over the latest allowance.

## What's only tested
`stet test --thorough --scripts` runs the tests. Nothing in this list is proved.

- **Python, files and reports.** Tests alone cover all that Python does, which is finding words and their
  sounds, and the old rules. They also cover splitting files into lines, reading a record's lines,
  refusing a bad file, the invented learners and printing the reports.
- **Stories.** A story gets no words but its own. A record's earlier days come out the same when you add
  later ones and run it again.
- **Confidence.** It rises and falls by the amounts in NOTES.md, an old streak gives it a head start
  (which repeats do add to), and mastery comes at 85%. A waiting sound gets its usual share of a mistake.
- **Blame.** A mistake starts a wait for no sound but the blamed one, and the reports name that same sound.
- **Reviews and drills.** The gap between reviews doubles, and ties go in the order that the sounds were
  met. The story that a child works toward is the first locked one. Tests alone cover which two of its
  sounds are drilled, each drill's words, and which open story is read.
- **The allowance.** It changes no mastery or wait under the old rules or across the handover. Python
  starts with `--allow`, a day's last `allow` line is the one that counts, and a lone `0 allow N` gives
  the same advice as `--allow N`.
- **The advice.** Tests alone cover `To master again`, `Blamed` and the order of the sounds in each list.
  An invented learner's record gives their opening days and their next sitting. If they'd be away the next
  day, as Fay can be, that takes `--on`.

Besides examples, the tests work in these ways:

- Both sets of rules, a whole simulation and a child's whole assessment are compared with plain versions
  (src/plain_*.tests), on generated reading. The two simulations share the learners and the lesson plan.
- Generated runs of all three tracks, and generated children who can't read some sounds, check that each
  sitting drills a sound of the first locked story that's never been met, if it has one.
- Generated records and stories have to read the same with any mix of line breaks, or of apostrophes.
- The tests in src/end_to_end/ run each command, and src/expected/ keeps whole reports, including Mia's
  first one and the comparison above. The owner gave all but learner_with_options.txt, which is the
  program's own output. In that comparison, the blame is right for 58% of the mistakes that a sound
  caused, where a random pick would get 36%.

## What's checked at run time
Python's answers are checked against their types, and the new rules refuse a try that's dated before
the latest one. Each handover checks that Python hands over just the stories that were open. If it ever
didn't, the program would stop with a panic before it locked or opened one.
