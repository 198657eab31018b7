dev struggles with b, d, e and th.
2 stories over 8 days, switching after day 0. A new story may have 39 unmastered sounds.

Day opened  old  switched  new
Mud           0         0    0
Chips         0         0    0
* Too early: the learner didn't really know enough of its sounds.

Drills  old  switched  new
a         1         2    2
b         3         2    2
i         1         2    2
g         3         2    2
r         3         2    2
e         3         2    2
d         0         2    2
o         0         2    2
f         0         1    1
l         1         1    1
n         0         1    1
th        1         1    1
m         0         1    1
s         3         1    1
x         3         1    1
k         0         1    1
h         3         1    1
sh        3         1    1
ch        0         1    1
p         0         1    1

Before the switch
Day  Practised  Read  Misread

Stories kept open at the handover: 2 of 2.

After the switch, with the sound that probably caused each mistake
Day  Practised  Read   Misread
  1             Mud    big(b) red(r) dog(d) fell(e) in(i) the(th) mud(d)
  2  a b i g    Chips  a(a) had(d) and(d) big(i) six(i) fish(i) dog(d) ducks(d) chips(i)
  3  r e d o    Mud    red(d) fell(e) and(d) dog(d) a(a) big(i) in(i) the(u) mud(d)
  4  f l n th   Chips  fell(e) fish(i) in(i) and(d) the(u) six(i) ducks(d) had(d) chips(i)
  5  m a b i    Mud    mud(d) a(a) had(d) and(d) big(i) fish(i) in(i) red(d) dog(d) the(u)
  6  g h s x    Chips  big(i) dog(d) had(d) six(i) ducks(d) chips(i) fish(i) and(d)
  7  sh k ch p  Mud    fish(i) ducks(d) big(g) red(d) dog(d) fell(f) the(u) mud(d)
  8  r e d o    Chips  red(d) fell(f) and(d) six(x) ducks(u) had(d) fish(sh) chips(s)
