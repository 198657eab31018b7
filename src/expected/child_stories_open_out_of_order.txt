Switched after day 2.
Stories kept open at the handover: 2 of 2.
Mastered: -
To master again: t i n
Waiting for a drill: -
Blamed: a 2

1. Pat: locked, 4 to go. Unmastered: p a t s i n
2. Dad: locked, 3 to go. Unmastered: d a i s m
3. Tin: open since day 2. Unmastered: a t i n
4. Nit: open since day 2. Unmastered: i t s a n

Next sitting: day 5
Drill t: tin it nit
Drill i: in it is
Drill n: in tin nit
Drill p: pat pit
Drill s: sat is
Drill a: pat sat a
Read: 4. Nit
