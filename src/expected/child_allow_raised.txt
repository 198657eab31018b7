Switched after day 1.
Stories kept open at the handover: 1 of 1.
Mastered: p a t
To master again: -
Waiting for a drill: i
Blamed: i 1

1. Pat: open since day 1. Unmastered: s
2. Tin: open since day 5. Unmastered: i s n
3. Ship: locked, 1 to go. Unmastered: i s n sh

Next sitting: day 6
Drill s: sat is sits
Drill i: in ship it
Drill n: tin in
Drill sh: ship
Read: 2. Tin
