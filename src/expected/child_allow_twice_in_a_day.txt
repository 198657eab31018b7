Would switch after day 3.
Stories kept open at the handover: 2 of 2.
Mastered: -
To master again: -
Waiting for a drill: -
Blamed: -

1. Pat: open since day 0. Unmastered: p a t s
2. Tin: open since day 3. Unmastered: i t s a n p
3. Ship: locked, 1 to go. Unmastered: p a t i s n sh

Next sitting: day 4
Drill p: pat tap ship
Drill a: pat sat tap
Drill t: tap it tin
Drill s: sat is sits
Drill i: it is in
Drill n: tin in
Read: 2. Tin
