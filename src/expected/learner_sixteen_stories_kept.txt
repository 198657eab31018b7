cleo says each practice word six times.
16 stories over 2 days, switching after day 2. A new story may have 2 unmastered sounds.

Day opened  old  switched  new
Pat 1        *1        *1    -
Pat 2        *1        *1    -
Pat 3        *1        *1    -
Pat 4        *1        *1    -
Pat 5        *1        *1    -
Pat 6        *1        *1    -
Pat 7        *1        *1    -
Pat 8        *1        *1    -
Pat 9        *1        *1    -
Pat 10       *1        *1    -
Pat 11       *1        *1    -
Pat 12       *1        *1    -
Pat 13       *1        *1    -
Pat 14       *1        *1    -
Pat 15       *1        *1    -
Pat 16       *1        *1    -
* Too early: the learner didn't really know enough of its sounds.

Drills  old  switched  new
p         1         1    2
a         1         1    2
t         0         0    1
s         0         0    1

Before the switch
Day  Practised  Read   Misread
  1  p a        -      pat sat
  2             Pat 1  pat sat

Stories kept open at the handover: 16 of 16.

After the switch, with the sound that probably caused each mistake
Day  Practised  Read  Misread
