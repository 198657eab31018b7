Switched after day 0.
Stories kept open at the handover: 0 of 0.
Mastered: -
To master again: -
Waiting for a drill: th f
Blamed: th 1, f 1

1. Fish & Chips: locked, 9 to go. Unmastered: th u f i sh h a d ch p s

Next sitting: day 2
Drill th: the
Drill u: the
Drill f: fish
Drill i: fish chips
Drill ch: chips
Drill p: chips
Read: -
