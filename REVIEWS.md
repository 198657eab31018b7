# Reviews

## 2027-01-08, at 393da7f
Two bugs, both from files with unusual line breaks. None was found in the rules themselves.

### What was tried
- 1,500 random records and courses, with gaps, drills, switches and `allow` lines, against a separate
  model of the rules. Every report matched, and rules 10 and 11 of NOTES.md held.
- 90 invented learners' records, replayed by `child`. Each gave the same opening days, next drills and
  next story.
- Children who follow the advice for 200 days. One who makes no mistake opens every story, even with an
  allowance of 0. One who always misreads a sound, whichever of the 39, is drilled in it and doesn't
  end with it mastered.
- The edges of days, allowances and `--on`; CR LF, a byte order mark and UTF-16; the same content
  twice; a link, a folder, a missing file and a full disk.
- Large input, all without a crash: a record of 2,000,000 days (22 s), a line of a million words (19 s),
  and `compare` over 10,000 days (34 s) or 4,000 stories of 100 words (54 s).

Below, mia.txt and tmp/mine.txt are README.md's, and a record is run with `--stories tmp/mine.txt`.

### Bugs
1. **A record whose lines end in CR alone is taken as empty, if it starts with a comment.**

       tr '\n' '\r' < mia.txt > tmp/cr.txt
       tmp/main child tmp/cr.txt --stories tmp/mine.txt

   - Right: Mia's report as in README.md, or a refusal, which is what such a file gets without the
     comment. A child's reading mustn't be dropped without a word.
   - Seen: exit 0, no warning, and the report of a child who has never read: `Would switch after day 0`,
     `Mastered: -` and `1. Pat: locked, 2 to go`, though Mia has had Pat open since day 1.

2. **A story's first line goes uncounted if its title ends in CR, U+2028 or a vertical tab,** as text
   pasted from a word processor can. The story then opens far over the allowance.

       printf '# Ship\rThe king had fish and chips.\nPat sat.\n' > tmp/s.txt
       printf '1 right pat pat pat pat pat\n' > tmp/r.txt
       tmp/main child tmp/r.txt --stories tmp/s.txt

   - Right: `1. Ship: locked, 13 to go`, as with `\n`, or a refusal. SPEC.md says that a newly offered
     story stays within the allowance, which is 2.
   - Seen: exit 0, with the sentence as part of the title, and `open since day 1. Unmastered: p a t s`.
     Likewise `# Ship\rThe fish.\r# Tap\nTap.\n` becomes one story, whose only word is "tap".

### For the owner to decide
Each was seen, and could hurt a child or mislead a teacher, but may be wanted.

1. **Should a lower allowance spare a child the stories that are too hard?** Add `3 allow 5` and
   `4 allow 0` to mia.txt. The advice is `Read: 2. Ship`, with 5 unmastered sounds. The ticket says that
   stories over the allowance "have to wait", but rules 1 and 9 keep them open. This is NOTES.md's open
   question.
2. **Should a later line for the same day take back a story?** `1 right pat pat pat pat pat` and
   `1 switch` give `Pat: open since day 1`. Add `1 wrong pat`, and it's locked. README.md warns of this.
3. **Should a teacher's note in brackets count as reading?** After `0 switch`, `1 wrong ship (said sip)`
   is three mistakes, and gives `Blamed: s 2, sh 1`. A note after `#` is refused.
4. **Is a hyphenated word one word, for rule 3?** Each part counts by itself, though NOTES.md only says
   that punctuation is ignored. `1 right tip-top tip-top`, `1 switch` and `2 right tip-top` master t
   and p, where "tiptop" masters nothing.
5. **Is the head start from old repeats still wanted for real children?** It was settled before `child`
   existed. `1 right pat pat pat`, `1 switch` and `2 right sat at` master a and t, and open Pat. With
   one "pat" on day 1, they master nothing.

The breakdown's limit ("he's" is h e s) is as README.md says, and the owner has settled it.

### What's called proved
In a scratch copy, all 134 claims were still proved with these three slips. The tests caught each one.

- The old tutor starts a real child with an allowance of 2, whatever `--allow` says.
- A mistake also makes the word's first sound wait for a drill, if it's unmastered.
- A waiting sound loses no confidence in a mistake.
