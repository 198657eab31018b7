Switched after day 1.
Stories kept open at the handover: 1 of 1.
Mastered: p a t
To master again: -
Waiting for a drill: i
Blamed: i 2

1. Pat: open since day 1. Unmastered: s
2. Ship: locked, 2 to go. Unmastered: i s n sh

Next sitting: day 4
Drill i: is in ship
Drill s: sat is
Drill n: in
Drill sh: ship
Read: 1. Pat
