Switched after day 1.
Stories kept open at the handover: 0 of 0.
Mastered: -
To master again: -
Waiting for a drill: -
Blamed: -

1. Fish & Chips: locked, 9 to go. Unmastered: th u f i sh h a d ch p s

Next sitting: day 3
Drill th: the
Drill u: the
Drill f: fish
Drill i: fish chips
Drill ch: chips
Drill sh: fish
Read: -
