Would switch after day 1.
Stories kept open at the handover: 1 of 1.
Mastered: -
To master again: -
Waiting for a drill: -
Blamed: -

1. Pat: open since day 0. Unmastered: p a t s
2. Tin: locked, 2 to go. Unmastered: i t s a n p
3. Ship: locked, 3 to go. Unmastered: p a t i s n sh

Next sitting: day 2
Drill p: pat tap
Drill a: tap a pat
Drill t: sat tap it
Drill s: sat is sits
Drill i: it is in
Drill n: tin in
Read: 1. Pat
