Would switch after day 1.
Stories kept open at the handover: 2 of 2.
Mastered: -
To master again: p a t
Waiting for a drill: -
Blamed: -

1. Ship: locked, 13 to go. Unmastered: th u k i ng h a d f sh n ch p s t
2. Tap: open since day 1. Unmastered: t a p
3. Tin: open since day 1. Unmastered: a t i n
4. Dog: locked, 2 to go. Unmastered: a d o g

Next sitting: day 2
Drill th: the
Drill u: the
Read: 2. Tap
