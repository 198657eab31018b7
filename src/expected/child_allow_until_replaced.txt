Switched after day 0.
Stories kept open at the handover: 0 of 0.
Mastered: a t
To master again: -
Waiting for a drill: -
Blamed: -

1. Pat: open since day 2. Unmastered: p s
2. Tin: open since day 4. Unmastered: i s n p
3. Ship: locked, 1 to go. Unmastered: p i s n sh

Next sitting: day 5
Drill p: pat tap ship
Drill a: a pat sat
Drill t: it pat sat
Drill i: in it is
Drill s: sat is sits
Read: 1. Pat
