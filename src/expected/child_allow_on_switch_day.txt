Switched after day 2.
Stories kept open at the handover: 2 of 2.
Mastered: -
To master again: p a t
Waiting for a drill: -
Blamed: -

1. Pat: open since day 1. Unmastered: p a t s
2. Tin: open since day 2. Unmastered: i t s a n p
3. Ship: locked, 4 to go. Unmastered: p a t i s n sh

Next sitting: day 3
Drill p: pat tap ship
Drill a: sat tap a
Drill t: tin pat sat
Drill i: it is in
Drill s: sat is sits
Read: 1. Pat
