eli rushes and makes careless slips.
2 stories over 20 days, switching after day 4. A new story may have 6 unmastered sounds.

Day opened  old  switched  new
Mud           -         -    -
Chips         -         -    -
* Too early: the learner didn't really know enough of its sounds.

Drills  old  switched  new
a        14        15   18
b        15        13   16
i        19        10    7
g        14         9    5
r        16        14   11
e        14        11    9
d         1         5    6
o         2         6    7
f         4         5    8
l         4         5    7
n         3         6    7
th        2         5    4
u         4         6    6
m         4         6    5

Before the switch
Day  Practised    Read  Misread
  1  a b          -     big
  2  a b i g r e  -     big in dog red fell
  3  a b i g r e  -     a big in dog red fell
  4  a b i g r e  -     big in dog red fell

Stories kept open at the handover: 0 of 0.

After the switch, with the sound that probably caused each mistake
Day  Practised     Read  Misread
  5  a b i g r e   -     big(g) in(n) dog(g) red(e) fell(e)
  6  d o f l a b   -     red(e) dog(g) mud(m)
  7  g n r e a b   -     big(g) dog(o)
  8  m u a b i g   -     mud(m) the(u) big(g) dog(o)
  9  d o r e b i   -     red(d) dog(o) mud(u) fell(f) big(g)
 10  l m u th b i  -     fell(f) mud(u) the(u) big(g) in(n)
 11  a g d o b i   -     red(d) mud(u)
 12  r e f n b i   -     red(d) red(d) fell(e) in(n) big(g)
 13  l m u th b i  -     fell(e) mud(u) the(u) the(u) in(n)
 14  d o n r g e   -     dog(o) mud(u)
 15  m u th a g r  -     the(th) a(a) dog(o) red(d)
 16  n o e f a r   -     red(r)
 17  d m u th a r  -     red(r) mud(u) a(a)
 18  n e f l a r   -     fell(f)
 19  o m u th a r  -     mud(m) a(a) red(r)
 20  n e f l a r   -     in(n) red(r) fell(e) fell(e)
