Switched after day 1.
Stories kept open at the handover: 1 of 1.
Mastered: p a t
To master again: -
Waiting for a drill: i n sh
Blamed: i 2, n 1, sh 1

1. Pat: open since day 1. Unmastered: s
2. Tin: locked, 1 to go. Unmastered: i s n
3. Ship: locked, 2 to go. Unmastered: i s n sh

Next sitting: day 5
Drill s: sat is sits
Drill i: in it is
Drill n: tin in
Drill sh: ship
Read: 1. Pat
