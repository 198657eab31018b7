Switched after day 0.
Stories kept open at the handover: 0 of 0.
Mastered: -
To master again: -
Waiting for a drill: b
Blamed: b 1, f 1

1. Pat: locked, 2 to go. Unmastered: p a t s
2. Tin: locked, 4 to go. Unmastered: i t s a n p
3. Ship: locked, 5 to go. Unmastered: p a t i s n sh

Next sitting: day 9
Drill u: buzz
Drill z: zip buzz fizz
Drill i: zip fizz
Drill p: pat tap
Drill a: pat sat tap
Drill t: pat sat tap
Read: -
