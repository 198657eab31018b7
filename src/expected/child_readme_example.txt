Switched after day 1.
Stories kept open at the handover: 1 of 1.
Mastered: a t
To master again: p
Waiting for a drill: i
Blamed: i 1

1. Pat: open since day 1. Unmastered: p s
2. Ship: locked, 3 to go. Unmastered: p i s n sh

Next sitting: day 3
Drill p: pat ship
Drill a: pat sat a
Drill t: pat sat
Drill s: sat is
Drill n: in
Drill sh: ship
Read: 1. Pat
