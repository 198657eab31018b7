14 stories over 60 days, switching after day 30. A new story may have 2 unmastered sounds.

ada learns quickly.
ben learns steadily.
cleo says each practice word six times.
dev struggles with b, d, e and th.
eli rushes and makes careless slips.
fay misses two weeks in five, and forgets.

                     Stories  Stories    Too          Drills
Learner  Rules     at switch   at end  early  Drills  needed  Misread

ada      old               7        9      2     306     27%      11%
         switched          7       14      2     313     32%      11%
         new               8       14      0     312     35%      13%

ben      old               3        6      2     292     33%      17%
         switched          3        8      4     302     43%      20%
         new               6        8      0     316     46%      20%

cleo     old               8        9      9     327     54%      11%
         switched          8        8      8     330     58%      11%
         new               4        8      2     310     55%       8%

dev      old               3        5      2     286     33%      19%
         switched          3        8      5     301     50%      24%
         new               5        8      4     318     54%      25%

eli      old               3        4      1     314     15%      21%
         switched          3        8      2     322     27%      25%
         new               5        8      0     327     28%      27%

fay      old               3        5      2     202     43%      23%
         switched          3        5      2     205     46%      25%
         new               4        7      2     223     49%      26%

Stories kept open at the handover: 27 of 27.
The new rules blamed a sound that was really misread in 57% of 2,663 mistakes,
leaving out careless slips. Picking one of the word's sounds at random would score 36%.

Too early: the learner didn't really know enough of the story's sounds when it opened.
Drills: one sound practised in one sitting. It was needed if the learner didn't really know it.
Misread: the share of all words read, with repeats.
