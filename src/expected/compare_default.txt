14 stories over 60 days, switching after day 30. A new story may have 2 unmastered sounds.

ada learns quickly.
ben learns steadily.
cleo says each practice word six times.
dev struggles with b, d, e and th.
eli rushes and makes careless slips.
fay misses two weeks in five, and forgets.

                     Stories  Stories    Too          Drills
Learner  Rules     at switch   at end  early  Drills  needed  Misread

ada      old               6        9      2     306     25%      10%
         switched          6       12      2     307     34%      12%
         new               8       14      0     316     36%      13%

ben      old               3        5      2     290     30%      17%
         switched          3        8      2     296     50%      20%
         new               6        8      2     322     50%      21%

cleo     old               6       11     11     326     61%      12%
         switched          6        8      7     331     55%      10%
         new               4        8      1     306     54%       8%

dev      old               3        6      2     291     34%      19%
         switched          3        8      5     301     50%      24%
         new               5        8      4     307     59%      24%

eli      old               3        4      1     314     15%      21%
         switched          3        8      1     323     32%      26%
         new               6        8      1     328     34%      28%

fay      old               3        5      2     202     43%      22%
         switched          3        6      2     212     49%      26%
         new               4        6      0     224     53%      27%

Stories kept open at the handover: 24 of 24.
The new rules blamed a sound that was really misread in 58% of 2,665 mistakes,
leaving out careless slips. Picking one of the word's sounds at random would score 36%.

Too early: the learner didn't really know enough of the story's sounds when it opened.
Drills: one sound practised in one sitting. It was needed if the learner didn't really know it.
Misread: the share of all words read, with repeats.
