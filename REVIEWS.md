# Reviews

## 2027-01-08, at 393da7f
Two bugs, both from files with unusual line breaks. None was found in the rules themselves.

### What was tried
- 1,500 random records and courses, with gaps, drills, switches and `allow` lines, against a separate
  model of the rules. Every report matched, and rules 10 and 11 of NOTES.md held.
- 90 invented learners' records, replayed by `child`. Each gave the same opening days, next drills and
  next story.
- Children who follow the advice for 200 days. One who makes no mistake opens every story, even with an
  allowance of 0. One who always misreads a sound, whichever of the 39, is drilled in it and doesn't
  end with it mastered.
- The edges of days, allowances and `--on`; CR LF, a byte order mark and UTF-16; the same content
  twice; a link, a folder, a missing file and a full disk.
- Large input, all without a crash: a record of 2,000,000 days (22 s), a line of a million words (19 s),
  and `compare` over 10,000 days (34 s) or 4,000 stories of 100 words (54 s).

Below, mia.txt and tmp/mine.txt are README.md's, and a record is run with `--stories tmp/mine.txt`.

### Bugs
1. **A record whose lines end in CR alone is taken as empty, if it starts with a comment.**

       tr '\n' '\r' < mia.txt > tmp/cr.txt
       tmp/main child tmp/cr.txt --stories tmp/mine.txt

   - Right: Mia's report as in README.md, or a refusal, which is what such a file gets without the
     comment. A child's reading mustn't be dropped without a word.
   - Seen: exit 0, no warning, and the report of a child who has never read: `Would switch after day 0`,
     `Mastered: -` and `1. Pat: locked, 2 to go`, though Mia has had Pat open since day 1.

2. **A story's first line goes uncounted if its title ends in CR, U+2028 or a vertical tab,** as text
   pasted from a word processor can. The story then opens far over the allowance.

       printf '# Ship\rThe king had fish and chips.\nPat sat.\n' > tmp/s.txt
       printf '1 right pat pat pat pat pat\n' > tmp/r.txt
       tmp/main child tmp/r.txt --stories tmp/s.txt

   - Right: `1. Ship: locked, 13 to go`, as with `\n`, or a refusal. SPEC.md says that a newly offered
     story stays within the allowance, which is 2.
   - Seen: exit 0, with the sentence as part of the title, and `open since day 1. Unmastered: p a t s`.
     Likewise `# Ship\rThe fish.\r# Tap\nTap.\n` becomes one story, whose only word is "tap".

### For the owner to decide
Each was seen, and could hurt a child or mislead a teacher, but may be wanted.

1. **Should a lower allowance spare a child the stories that are too hard?** Add `3 allow 5` and
   `4 allow 0` to mia.txt. The advice is `Read: 2. Ship`, with 5 unmastered sounds. The ticket says that
   stories over the allowance "have to wait", but rules 1 and 9 keep them open. This is NOTES.md's open
   question.
2. **Should a later line for the same day take back a story?** `1 right pat pat pat pat pat` and
   `1 switch` give `Pat: open since day 1`. Add `1 wrong pat`, and it's locked. README.md warns of this.
3. **Should a teacher's note in brackets count as reading?** After `0 switch`, `1 wrong ship (said sip)`
   is three mistakes, and gives `Blamed: s 2, sh 1`. A note after `#` is refused.
4. **Is a hyphenated word one word, for rule 3?** Each part counts by itself, though NOTES.md only says
   that punctuation is ignored. `1 right tip-top tip-top`, `1 switch` and `2 right tip-top` master t
   and p, where "tiptop" masters nothing.
5. **Is the head start from old repeats still wanted for real children?** It was settled before `child`
   existed. `1 right pat pat pat`, `1 switch` and `2 right sat at` master a and t, and open Pat. With
   one "pat" on day 1, they master nothing.

The breakdown's limit ("he's" is h e s) is as README.md says, and the owner has settled it.

### What's called proved
In a scratch copy, all 134 claims were still proved with these three slips. The tests caught each one.

- The old tutor starts a real child with an allowance of 2, whatever `--allow` says.
- A mistake also makes the word's first sound wait for a drill, if it's unmastered.
- A waiting sound loses no confidence in a mistake.

## 2027-01-08, second review, at d78aa33
One small bug, in how an apostrophe is read. What matters more is the first question below: the advice
can leave a struggling child stuck for good. The code hasn't changed, so the first review's findings stand.

### What was tried
- Children who follow the advice on the built-in stories but can't read 2 to 5 of the sounds: 44 runs of
  130 or 150 sittings, which were 1, 2 or 7 days apart. See question 1.
- A child who forgets a mastered sound on day 51, for each of the 39. That sound lost its mastery
  within 14 days, and no other did.
- 100 random sets of options. `compare`'s counts of stories and drills matched the six `learner` reports,
  and its switched drills and misreadings matched `--record`. A switch on day 0 gave the new track's
  figures, and one on the last day gave the old track's.
- The program piped into itself, the two files swapped, closed streams, repeated and extreme options,
  odd file names, and control characters and wide letters in titles.
- Python killed in mid-run (a panic that says so), paused for 70 s (the same report), or missing. A
  link to the program, an empty environment, a stray tutor.py on `PYTHONPATH`, and 30 runs at once.
- A word of 5,000,000 letters (3 s), and 20,000 stories through `child` (19 s) and `learner` (15 s).

As above, mia.txt and tmp/mine.txt are README.md's.

### Bugs
1. **An apostrophe that curls the other way (‘, U+2018) splits its word, so one mistake counts as two.**
   The fullwidth ＇ and the prime ′ split a word too.

       (cat mia.txt; echo "3 wrong isn‘t") > tmp/r.txt
       tmp/main child tmp/r.txt --stories tmp/mine.txt

   - Right: as with `isn’t`, which gives `Mastered: a t`, `Blamed: i 2` and `Ship: locked, 3 to go`, or
     a refusal, which is what ʼ and ´ get. NOTES.md says that apostrophes and punctuation are ignored,
     and its rule 4 that a mistake is put down to one sound, and costs no other its mastery.
   - Seen: exit 0, with `Mastered: a`, `Blamed: i 2, t 1` and `Ship: locked, 4 to go`. Mia loses t, and
     it waits for a drill. `tmp/main sounds "don‘t"` shows two words, "don" and "t".
   - The first review's question 4, on hyphens, is related. `1 wrong s-a-t` is three mistakes.

### For the owner to decide
Each was seen. None breaks a rule that's written down.

1. **Should the next story's two drills take turns among its unmastered sounds?** Take a child who
   misreads just the words with th, f, v, r or w. Start with `0 switch` and `0 allow 5`, use the built-in
   stories, and follow the advice every day, writing down each drill, story and word.
   - The tenth story has 1 to go on day 30, and still has on day 365, when the run ended:
     `10. Fish and Chips: locked, 1 to go. Unmastered: th w sh f or ch`.
   - They can read "chips" and "such", but **ch is never drilled, nor in any word that they're given.**
     The two drills go to sounds that come earlier in the story, which they keep misreading.
   - Three days of `drill ch` and `right chips such`, against the advice, open the story.
   - So an `allow` line may not free the stuck child that the ticket is about. Rule 6 doesn't help, since
     a sound that's never met is never blamed. No sound was left out like this in the runs with two or
     three hard sounds.
2. **Should `&` be dropped as punctuation?** A child reads it as "and". With `--allow 0`, and
   `1 right pat sat pat sat pat sat pat sat pat sat`, the story `Pat & Tat sat.` opens on day 1, though
   the child has never met n or d. With "and", it stays locked. Likewise a fullwidth `＃ Ship` isn't
   refused as `#` is in a story's text, and joins that story to the one before.
3. **Should a line with both `right` and `wrong` be refused?** After `0 switch`,
   `1 right Pat sat, wrong tap` counts "wrong" and "tap" as read correctly, and gives `Blamed: -`. The
   mistake is lost with no warning.
4. **Should mastery outlast any number of mistakes?** Add `wrong it` to mia.txt for each of days 3 to 62.
   She hasn't read a t correctly for 60 sittings, but i takes all the blame, and the report still has
   `Mastered: a t`. So does mia.txt with `--on 400`. NOTES.md says that mastery doesn't lapse without blame.
5. **Should a weekly child's drill words vary?** With the story `at an am as ap ad ag`, and `0 switch` and
   `1 wrong at`, the drill for a is `as ap ad` with `--on` 8, 15, 22 and 29, but `ag at an` with `--on 9`.

NOTES.md's "four sittings" for a sound that's read in one word is the least. With no old streak, it took five.
