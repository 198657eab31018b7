Would switch after day 2.
Stories kept open at the handover: 1 of 1.
Mastered: -
To master again: p a
Waiting for a drill: -
Blamed: -

1. Pat: open since day 1. Unmastered: p a t s
2. Tin: locked, 4 to go. Unmastered: i t s a n p
3. Ship: locked, 5 to go. Unmastered: p a t i s n sh

Next sitting: day 3
Drill p: pat tap
Drill a: sat tap a
Drill t: tin pat sat
Drill i: it is in
Drill s: sat is sits
Drill n: tin in
Read: 1. Pat
