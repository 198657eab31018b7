ada learns quickly.
14 stories over 14 days, switching after day 4. A new story may have 1 unmastered sound.

Day opened         old  switched  new
Pat Sat             *2        *2    6
Ants in a Tin        8         6   10
Sam and the Map     14         9    -
Dot Digs             -        14    -
The Sock             -         -    -
Red Truck            -         -    -
Hen Has a Hat        -         -    -
Frog on a Log        -         -    -
Fox in a Van         -         -    -
Fish and Chips       -         -    -
Snail at Night       -         -    -
Goat's Boat          -         -    -
Storm on the Farm    -         -    -
The Loud Owl         -         -    -
* Too early: the learner didn't really know enough of its sounds.

Drills  old  switched  new
p         5         7    7
a         4         4    6
t         3         3    5
s         8         7    9
i         8         6    7
n         9         5    5
m         6         5    4
d         6         7    4
o         0         5    0
g         0         5    0

Before the switch
Day  Practised  Read     Misread
  1  p a        -        pat tap sat
  2  p a t s    -        tap taps
  3  s i n      Pat Sat  sat pats nip it is ant pat
  4  s n i      Pat Sat  ants pants tin in nip

Stories kept open at the handover: 1 of 1.

After the switch, with the sound that probably caused each mistake
Day  Practised    Read             Misread
  5  s n i t a    Pat Sat          taps(p) tin(n) an(n) ant(n)
  6  p a t s i n  Pat Sat          tap(p) pat(p)
  7  p n i m d    Ants in a Tin    tap(p) pats(p) is(s) sams(m) map(m) dad(d) and(d)
  8  p s m d      Pat Sat          taps(s) and(d) stands(d) pat(p)
  9  s m d        Ants in a Tin    sad(d) tin(i)
 10  i d o g      Sam and the Map  sad(d) not(o) pots(o) stop(o) dog(o) sam(m) map(m) spins(p)
 11  p m d o g    Pat Sat          pants(p) damp(m) sand(d) not(o) stop(o) dig(g) pat(p)
 12  p m d o g    Ants in a Tin    dog(o) pots(o) digs(g)
 13  o g          Sam and the Map  dot(o) dog(o) sad(d)
 14  d o g        Pat Sat          dig(g)
