Switched after day 1.
Stories kept open at the handover: 1 of 1.
Mastered: -
To master again: -
Waiting for a drill: p s
Blamed: p 2, s 2

1. At: open since day 0. Unmastered: a t
2. Sat: locked, 2 to go. Unmastered: p a t s

Next sitting: day 4
Drill p: pat
Drill a: at pat sat
Drill t: at pat sat
Drill s: sat
Read: 1. At
