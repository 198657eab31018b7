eli rushes and makes careless slips.
2 stories over 20 days, switching after day 4. A new story may have 6 unmastered sounds.

Day opened  old  switched  new
Mud           -         -    -
Chips         -         -    -
* Too early: the learner didn't really know enough of its sounds.

Drills  old  switched  new
a        11        14   15
b        19        20   20
i        12        11   12
g         7        10    7
r        11         8    8
e        10         8    5
d         0         6    6
o         7         6    6
f         7         5    7
l         7         6    6
n         5         6    7
th        7         7    7
u         9         5    5
m         4         4    5

Before the switch
Day  Practised     Read  Misread
  1  a b           -     big
  2  a b i g r e   -     big in dog red fell
  3  a b i g th u  -     a big in dog the mud
  4  r e f l a b   -     red fell big

Stories kept open at the handover: 0 of 0.

After the switch, with the sound that probably caused each mistake
Day  Practised     Read  Misread
  5  n o th u a b  -     in(i) dog(o) mud(m) big(i)
  6  g d r e a b   -     big(i) dog(g) red(d) mud(m) fell(e)
  7  f l i n a b   -     fell(e) big(g)
  8  o th u m a b  -     mud(m) a(a) big(b)
  9  g d r e a b   -     big(b) dog(g) fell(f)
 10  i n l o a b   -     in(n) fell(f) dog(o)
 11  th m g d a b  -     mud(m) big(b) dog(o) red(e) dog(o)
 12  r f i n a b   -     red(e) fell(e) in(n)
 13  o l d e b i   -     dog(o) fell(e) red(e) mud(d) big(g)
 14  th u m n b i  -     the(u) big(g) in(n)
 15  r f a g b i   -     red(e) fell(e) big(b)
 16  d o e l b i   -     red(e) mud(m) big(b) big(b)
 17  th u r b i g  -     mud(m) red(r) dog(d)
 18  o e f l b g   -     dog(d) red(r) big(b)
 19  m d r th b g  -     red(r) red(r) big(b) big(b)
 20  a i n e b g   -     in(n) fell(e)
