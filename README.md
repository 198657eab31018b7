# Ready for the Next Story
A reading app unlocks stories as a child masters the letter sounds in their words. This command
replaces the progress rules of its older Python tutor, legacy/tutor.py, and still calls that to break
words into sounds. It runs six invented learners through a course three ways (under the old rules,
under the new ones, and switching midway), and compares the stories and practice that each gets.

| | Old rules, in Python | New rules |
|-|-|-|
| What counts | Every try | The first try at each word in a sitting |
| Mastery | Five right in a row | 85% confidence, over at least two sittings |
| A mistake | Ends the streak of every sound in the word | Is put down to the word's least trusted sound |
| Review | By the streak, up to 7 days apart | Daily until mastered or after blame, then doubling up to 16 days |

## Running it
Build it with `stet build`, which needs Python 3.11 or later and a C compiler. Keep tmp/main.foreign
beside tmp/main.

    tmp/main compare                 # every learner, under each set of rules
    tmp/main compare --days 90 --switch-after 20 --allow 1 --seed 7
    tmp/main learner cleo            # one child's stories, drills and mistakes, day by day
    tmp/main sounds night cake       # night: n igh t, and cake: k ai k

Fourteen stories are built in. To use your own, start each with `#` and its title:

    printf '# Pat\nPat sat.\n# Ship\nPat is in a ship.\n' > tmp/mine.txt
    tmp/main compare --stories tmp/mine.txt

Here is part of `compare`'s report. Cleo repeats every practice word, so the old rules give her
stories that she can't read yet. Eli makes careless slips, so they hold him back.

                         Stories  Stories    Too          Drills
    Learner  Rules     at switch   at end  early  Drills  needed  Misread
    cleo     old               8        9      9     327     54%      11%
             switched          8        8      8     330     56%      11%
             new               4        7      0     302     52%       8%
    eli      old               3        4      1     314     15%      21%
             switched          3        8      1     321     24%      26%
             new               5        8      0     325     30%      27%

The learners are a made-up model, so these figures show how the rules behave, and aren't evidence
about real children. The new rules can still open a story too early, as they do for Dev.

## What's proved
- The handover opens exactly the stories that the old tutor reports as open, and the new rules never
  lock one. Getting that list from Python is only tested.
- The new rules offer a locked story exactly when its words have no more unmastered sounds than are
  allowed.
- Trying a word again in the same sitting changes nothing. However often one word is tried in a
  sitting, that alone masters no sound, and no old streak is taken for mastery.
- A mistake is put down to the misread word's least trusted sound, and no other sound loses its mastery.

## What's only tested
The Python module, reading a file of stories, the confidence figures, review dates, lesson plans, the
simulation that calls the rules, and the reports. So is how often the blame is right: in the default
run that's 57% of the mistakes that a sound caused, where a random pick would get 36%. Python's answers
are checked against their types at run time.
