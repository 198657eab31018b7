ada learns quickly.
1 story over 0 days, switching after day 0. A new story may have 4 unmastered sounds.

Day opened  old  switched  new
Long          -         -    -
* Too early: the learner didn't really know enough of its sounds.

Drills  old  switched  new

Before the switch
Day  Practised  Read  Misread

Stories kept open at the handover: 0 of 0.

After the switch, with the sound that probably caused each mistake
Day  Practised  Read  Misread
