Switched after day 0.
Stories kept open at the handover: 0 of 0.
Mastered: -
To master again: -
Waiting for a drill: sh i
Blamed: i 2, sh 1

1. Pat: locked, 2 to go. Unmastered: p a t s
2. Tin: locked, 4 to go. Unmastered: i t s a n p
3. Ship: locked, 5 to go. Unmastered: p a t i s n sh

Next sitting: day 366
Drill sh: ship
Drill p: pat tap
Drill a: pat sat tap
Drill t: pat sat tap
Drill s: sat
Read: -
