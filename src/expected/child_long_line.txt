Would switch after day 1.
Stories kept open at the handover: 3 of 3.
Mastered: -
To master again: p a t s i
Waiting for a drill: -
Blamed: -

1. Pat: open since day 1. Unmastered: p a t s
2. Tin: open since day 1. Unmastered: i t s a n p
3. Ship: open since day 1. Unmastered: p a t i s n sh

Next sitting: day 2
Drill n: tin in
Read: 1. Pat
