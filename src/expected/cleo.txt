cleo says each practice word six times.
14 stories over 60 days, switching after day 30. A new story may have 2 unmastered sounds.

Day opened         old  switched  new
Pat Sat             *1        *1   13
Ants in a Tin       *1        *1   14
Sam and the Map     *8        *8  *21
Dot Digs           *14       *14   27
The Sock           *18       *18   35
Red Truck          *23       *23   43
Hen Has a Hat      *28       *28   51
Frog on a Log      *30       *30  *51
Fox in a Van       *57         -    -
Fish and Chips       -         -    -
Snail at Night       -         -    -
Goat's Boat          -         -    -
Storm on the Farm    -         -    -
The Loud Owl         -         -    -
* Too early: the learner didn't really know enough of its sounds.

Drills  old  switched  new
p        31        24   22
a        33        23   17
t        33        25   16
s        32        23   29
i        22        17   22
n        17        16   18
m        12        10   19
d        18        12   17
o        13        13   13
g         6        10   19
k         8        12   17
e         9        14   11
u         9        13   16
r        11         9   17
th       12        12   16
h         7        13   12
b         4        14    8
f         6        15    9
l         5         5    3
x         5         6    9
v         4        13    0
j         7        15    0
z         6         9    0
w         7         7    0
qu        4         0    0
y         3         0    0
ng        1         0    0
sh        1         0    0
or        1         0    0

Before the switch
Day  Practised     Read             Misread
  1  p a           -                pat tap taps sat
  2  m i           Pat Sat          sam map spins it pat sat tap taps
  3  p a t s d     Ants in a Tin    nip pins it tin tin ant is pins pins damp dad an in ants pats pants
  4  p a t s i n   Pat Sat          nip map damp sat tap is sam sad in an in and taps
  5  p a t s i     Ants in a Tin    nip damp and a an it tin ant is sam sad is in ants pats pants
  6  p a t s i n   Pat Sat          map damp pat sam sad sat tap is it in and pat taps
  7  p a t s       Ants in a Tin    pins an dad and it tin ant sam sad an in ants pants
  8  p a t s i n   Pat Sat          damp an an sat is sad it in and
  9  i o g         Sam and the Map  is dot not dog digs dig sad sams damp dad pats and pins stands
 10  p a t s d i   Ants in a Tin    pat map and dot not sam sam dig it is ant ants pants
 11  p a t s n     Pat Sat          tap nip map dad and dads tin dot not digs not taps
 12  p a t s o n   Sam and the Map  nip map damp an sam it tin tin dot sad digs dog not dad and pins stands spins
 13  p a t s d i   Ants in a Tin    damp stop map an not is dog dig tin nip
 14  p i n         Pat Sat          map digs an an sat tap tap
 15  p s o k e     Dot Digs         pat digs dads cat sock sock kim gets second is and in stop
 16  p a t s i n   Sam and the Map  map damp pat cat a it dot sam sad kicks in sams dad pats
 17  p a t s m d   Ants in a Tin    spins and it tin not is sock kicks sam kim digs dig second nip pants
 18  p a t s i n   Pat Sat          stop pat map damp gets it dot is sam kim kim kicks second an tap
 19  m u r         The Sock         damp kim ducks tugs red truck grin sat sock kicks gets second
 20  a t s i e d   Dot Digs         sam sam sam sam damp pat mums red red ten get mud dog digs digs dig not pots stop
 21  k p t s d i   Sam and the Map  cat cat truck damp pat mums and red mud sam
 22  o g m th      Ants in a Tin    pots stop sock digs gets the ants
 23  a t s n u th  Pat Sat          map damp dad dot get digs sock kicks grin mud ducks mum the the
 24  u th h b      Red Truck        mums truck stuck the the hat hat hid hops big rabbit red the ten get on mum tugs grin
 25  t s m i e n   The Sock         kim red get on an spots gets second
 26  u th p t e n  Dot Digs         mum the it hat rabbit red hen grin dot dog digs sand dads stop
 27  k p a t n s   Sam and the Map  truck stuck ducks ducks damp map map hat mums mums has is sad and pins stands spins
 28  p a t s h n   Ants in a Tin    damp an gets truck is sock hen hen not it
 29  th e f l      Hen Has a Hat    bed bed second frog off log plop flip hen has hat rabbit it hops and
 30  p a t s r o   Pat Sat          flip sam truck stuck sock mums frog frog red got dog

Stories kept open at the handover: 8 of 8.

After the switch, with the sound that probably caused each mistake
Day  Practised     Read             Misread
 31  h b f o x     Frog on a Log    hid(h) buzz(z) bug(b) big(b) big(b) fell(f) off(f) fox(f) on(o) of(v) frog(f) log(o) plop(o) felt(f) fantastic(f) got(o) back(b) up(u) and(n) flip(f)
 32  a t s m f o   Red Truck        sams(m) sams(m) sit(t) six(x) sams(m) kim(k) fell(f) flip(f) on(o) mums(u) red(e) truck(u) the(u) mud(u) ten(e) ducks(u) get(e) tugs(g) grin(g)
 33  n u r h f o   The Sock         mums(u) stuck(u) stuck(u) the(u) red(e) red(e) grin(g) rabbit(b) his(h) of(v) sock(k) kim(m) it(i) kicks(k) gets(g) second(e)
 34  b z v t f o   Dot Digs         big(b) rabbit(b) back(b) buzz(b) of(v) fell(e) off(f) felt(e) stop(o) dot(d) is(i) dog(g) digs(g)
 35  m g k e f x   Sam and the Map  sams(m) tugs(g) tugs(g) log(g) got(g) stuck(u) stuck(u) back(b) gets(g) ten(e) get(g) frog(g) fell(e) fell(e) off(f) damp(m) stands(t) spins(i)
 36  i u r th f x  Ants in a Tin    the(u) mud(u) red(e) fantastic(k) flip(l) a(a) pats(a) pants(a)
 37  h d b z v j   Hen Has a Hat    hops(p) had(a) had(a) dads(a) dads(a) back(b) buzz(z) buzz(z) jam(j) hen(e) hat(h) hid(h) the(u) up(u) and(d) gets(e) bed(e)
 38  t m g e h d   Pat Sat          sam(m) map(m) get(e) tugs(u) grin(g) felt(e) went(e) has(h)
 39  a k u th h v  Frog on a Log    ant(t) ants(t) sock(k) fantastic(k) ducks(u) ducks(u) the(u) had(h) his(h) of(v) van(v) frog(g) off(f) plop(l) felt(l) got(g)
 40  l p r b h v   Red Truck        plop(l) spots(o) spots(o) red(e) grin(g) bed(e) hid(h) of(v) truck(u) stuck(u) mud(u) ducks(u) tugs(u)
 41  z x j g o h   The Sock         fox(o) six(x) six(x) grin(r) big(g) got(o) spots(o) spots(o) in(i) sock(o) kim(k) kicks(k) second(k)
 42  e w t k o v   Dot Digs         steps(e) said(e) went(w) cat(k) kim(k) dot(o) van(v) a(a) dig(g) dads(a)
 43  u f th l v j  Sam and the Map  up(u) fantastic(k) of(v) sam(a) is(i) damp(a) and(a)
 44  i g r h v j   Ants in a Tin    log(g) has(h) of(v) jam(j) ants(a)
 45  z x a o v j   Hen Has a Hat    buzz(z) buzz(z) hat(h) had(h) had(h) on(o) on(o) of(v) hen(h) big(b) rabbit(b) hid(h) up(u) bed(b)
 46  k e w u h v   Pat Sat          kim(k) red(e) ten(e) steps(e) went(w) hid(h) hid(h) van(v) van(v)
 47  l g r o h v   Frog on a Log    flip(l) lid(d) dig(d) rabbit(b) frog(r) off(f) off(f) fox(f) his(h) of(v) van(v) fell(e) fantastic(k) back(b)
 48  th b z j f h  Red Truck        the(th) big(b) bug(b) buzz(b) jam(j) frog(f) off(f) truck(k) stuck(k) mud(u) ducks(k) get(e) tugs(u) sit(i) and(d)
 49  k e x w f d   The Sock         cat(k) sock(k) steps(e) six(s) fox(f) frog(f) frog(f) stands(d) dog(g) gets(g)
 50  r l v i f d   Dot Digs         red(d) truck(u) grin(g) flip(f) log(g) sand(s) not(n)
 51  u th b z f j  Sam and the Map  mum(u) up(u) rabbit(b) bed(b) back(b) back(b) jam(j) jam(j) sam(m) sad(s) sams(s) damp(a) pats(s)
 52  s g k e j b   Ants in a Tin    ants(a) grin(r) frog(r) cat(k) kim(k) hen(e) big(b) bed(b) tin(n)
 53  w n d a j b   Hen Has a Hat    sand(d) dads(d) dad(d) stands(s) back(k) big(b) rabbit(b) hen(e) the(u) gets(g)
 54  m u th z j b  Pat Sat          mums(u) mums(u) jam(j) big(g) pat(t)
 55  v k e r j b   Frog on a Log    ducks(k) fantastic(k) fell(e) said(e) buzz(z) off(f) and(n)
 56  d g w u j b   Red Truck        dog(g) digs(g) up(u) rabbit(b) truck(k) mum(u)
 57  n k e f j z   The Sock         spins(p) kim(m) get(e) flip(f) fox(f) buzz(z) kim(m) spots(p)
 58  g u th b f p  Dot Digs         big(b) fell(f) pots(p)
 59  w m k e f j   Sam and the Map  went(w) sock(k) fantastic(k) jam(j) sad(s) and(a) stands(a)
 60  z p b v j w   Ants in a Tin    buzz(z) pat(a) jam(j) nip(p)
