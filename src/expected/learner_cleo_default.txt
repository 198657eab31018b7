cleo says each practice word six times.
14 stories over 60 days, switching after day 30. A new story may have 2 unmastered sounds.

Day opened         old  switched  new
Pat Sat             *1        *1   13
Ants in a Tin       *1        *1   14
Sam and the Map     *8        *8  *21
Dot Digs           *14       *14   27
The Sock           *18       *18   35
Red Truck          *26       *26   46
Hen Has a Hat      *35       *35   50
Frog on a Log      *35        50   59
Fox in a Van       *43         -    -
Fish and Chips     *48         -    -
Snail at Night     *53         -    -
Goat's Boat          -         -    -
Storm on the Farm    -         -    -
The Loud Owl         -         -    -
* Too early: the learner didn't really know enough of its sounds.

Drills  old  switched  new
p        28        31   20
a        35        27   22
t        29        26   18
s        31        27   26
i        19        21   21
n        15        18   17
m         9         7   21
d        16        11   16
o         7        11   14
g        10        13   19
k        10        14   14
e         6        14   17
u         8        11   12
r         9        14   14
th        9        13   13
h         8        13   12
b         6         5   12
f         3         9    8
l         5        14    8
x         6         8    1
v         5         8    1
j         5         4    0
z         6         3    0
w         6         3    0
qu        5         3    0
y         3         3    0
ng        4         0    0
sh        3         0    0
or        5         0    0
ch        4         0    0
ai        2         0    0
ee        4         0    0
igh       2         0    0
oa        1         0    0
oo        2         0    0

Before the switch
Day  Practised     Read             Misread
  1  p a           -                pat tap taps sat
  2  m i           Pat Sat          sam map spins it pat sat tap taps
  3  p a t s d     Ants in a Tin    nip pins it tin tin ant is pins pins damp dad an in ants pats pants
  4  p a t s i n   Pat Sat          nip map damp sat tap is sam sad in an in and taps
  5  p a t s i     Ants in a Tin    nip damp and a an it tin ant is sam sad is in ants pats pants
  6  p a t s i n   Pat Sat          map damp pat sam sad sat tap is it in and pat taps
  7  p a t s       Ants in a Tin    pins an dad and it tin ant sam sad an in ants pants
  8  p a t s i n   Pat Sat          damp an an sat is sad it in and
  9  i o g         Sam and the Map  is dot not dog digs dig sad sams damp dad pats and pins stands
 10  p a t s d i   Ants in a Tin    pat map and dot not sam sam dig it is ant ants pants
 11  p a t s n     Pat Sat          tap nip map dad and dads tin dot not digs not taps
 12  p a t s o n   Sam and the Map  nip map damp an sam it tin tin dot sad digs dog not dad and pins stands spins
 13  p a t s d i   Ants in a Tin    damp stop map an not is dog dig tin nip
 14  p i n         Pat Sat          map digs an an sat tap tap
 15  p s o k e     Dot Digs         pat digs dads cat sock sock kim gets second is and in stop
 16  p a t s i n   Sam and the Map  map damp pat cat a it dot sam sad kicks in sams dad pats
 17  p a t s m d   Ants in a Tin    spins and it tin not is sock kicks sam kim digs dig second nip pants
 18  p a t s i n   Pat Sat          stop pat map damp gets it dot is sam kim kim kicks second an tap
 19  m u r         The Sock         damp kim ducks tugs red truck grin sat sock kicks gets second
 20  a t s i th e  Dot Digs         sam sam sam sam damp pat mums the the red get dog digs dig in sand
 21  k a s i u d   Sam and the Map  truck cat tap pots mud mum mums red damp sams and
 22  g th a m d n  Ants in a Tin    gets get get tugs the taps kim mums mud red ducks it is in in pants
 23  p a t s i n   Pat Sat          stop cat truck mums ducks grin ten on pat pat
 24  p a t d u     The Sock         nip sam sam gets gets second red mums cat in kim spots
 25  p a t s m k   Dot Digs         nip dad and tugs ducks mud mum stuck stuck dog digs dig stop
 26  p t s i d g   Sam and the Map  pat truck ten sand sock red red mud dad
 27  d r h b       Red Truck        ducks truck rabbit has hops big rabbit bed red is the get mum tugs
 28  a t s m e i   Ants in a Tin    map map it sock has sam hen bed nip kim pants
 29  g u r th n a  Pat Sat          dog dig big mum up red truck on map taps
 30  p a t s       The Sock         dad a get ducks is digs cat spots gets second

Stories kept open at the handover: 6 of 6.

After the switch, with the sound that probably caused each mistake
Day  Practised     Read             Misread
 31  p a t s h e   Dot Digs         pat(t) it(t) sock(o) has(s) hen(e) bed(e) red(e) dog(g) dig(g) dads(d)
 32  r p a t e n   Sam and the Map  grin(g) hops(o) up(u) sam(m) sams(m) it(i) steps(e) gets(g) tin(t) an(n) ant(t) is(s) map(p) pins(p)
 33  d o g k e b   Red Truck        get(g) tugs(g) kicks(k) kicks(k) stuck(k) ten(e) rabbit(i) truck(k) the(u) mud(u) mum(u)
 34  h p t s e g   Ants in a Tin    hat(h) hid(h) pants(p) stands(t) sad(s) red(r) red(r) in(i) pants(p)
 35  m i u th p    Pat Sat          big(g) mum(u) the(u) taps(p)
 36  o k s r f l   Hen Has a Hat    dog(g) not(o) back(k) rabbit(b) rabbit(b) rabbit(b) frog(f) fell(f) fell(f) felt(l) felt(l) flip(l) hen(h) hat(h) hops(h) steps(e)
 37  h p g u f l   The Sock         hid(h) pat(p) digs(g) mum(u) tugs(g) felt(l) felt(l) fantastic(f) flip(l) plop(l) sock(k) spots(p) gets(g) second(e)
 38  o k e th f l  Dot Digs         sock(s) bed(e) gets(e) the(th) the(th) frog(f) fell(l) log(l) felt(l) dog(g) pots(p)
 39  p g u h f e   Sam and the Map  tap(p) got(o) tugs(u) has(h) hat(h) hid(h) frog(f) fantastic(f) damp(p) dad(a)
 40  s k th l f e  Red Truck        cat(k) sock(k) the(th) log(l) frog(f) gets(g) second(e) red(e) truck(k) stuck(k) ducks(k) get(e) on(o) tugs(g)
 41  p a u h f o   Ants in a Tin    pats(t) rabbit(r) mums(u) hat(h) hid(h) off(o) off(o) fantastic(k) flip(l) ant(t)
 42  g k e th f o  Pat Sat          grin(g) bed(e) the(th) the(th) flip(l) not(o) pots(o) tap(t)
 43  l t u r f g   Hen Has a Hat    log(l) plop(l) red(e) grin(r) off(f) fantastic(f) hen(h) has(h) hid(h) in(n) the(th) bed(e)
 44  h o e th r l  The Sock         hid(h) second(e) the(th) rabbit(r) plop(l) flip(l) sock(k) kicks(k)
 45  n f k e r l   Dot Digs         an(n) an(n) flip(l) frog(r) cat(k) sock(k) bed(d) truck(k) grin(r) is(i) dig(i) stop(s)
 46  th h s i r l  Sam and the Map  hops(h) hen(h) stop(s) digs(i) dig(i) frog(r) red(r) fell(l) sad(d) map(p) and(d)
 47  n d k p r l   Red Truck        not(o) stuck(k) back(k) back(k) taps(p) rabbit(r) rabbit(r) log(l) plop(l) mums(u) on(o)
 48  s i h p r l   Ants in a Tin    tin(i) spins(p) stop(o) red(r) red(r) grin(r) ant(n) nip(n)
 49  o k u th r n  Pat Sat          stuck(k) back(k) tugs(g) rabbit(r) rabbit(r) ten(n) sat(t)
 50  p i h l r n   Hen Has a Hat    stop(t) hops(h) log(l) plop(l) rabbit(b) a(a) hid(h) in(n) the(th)
 51  t g k a x v   Frog on a Log    gets(g) tugs(g) sock(k) fox(x) six(x) of(v) van(v) frog(o) felt(l) fell(l) flip(l)
 52  n r th b j z  The Sock         ten(e) rabbit(b) big(b) back(b) buzz(z) in(i) gets(g) sock(s)
 53  h l o g w qu  Dot Digs         hen(h) dot(t) not(t) went(w) quick(qu) digs(g) and(n) dig(g) stop(t)
 54  k x v i y j   Sam and the Map  sock(o) six(x) of(v) van(v) jam(j) sam(s)
 55  th b z t x v  Red Truck        rabbit(b) rabbit(b) bed(b) buzz(z) six(x) of(v) mums(u) red(e) truck(u) ducks(u) mum(u)
 56  n g h l x v   Ants in a Tin    fantastic(k) hat(h) hat(h) log(l) of(v) van(v)
 57  w qu j y x v  Pat Sat          went(w) quick(qu) jam(j) yum(y) six(x)
 58  e u th b x v  Hen Has a Hat    the(th) fox(x) six(x) van(v) a(a) gets(e)
 59  z k h l x v   Frog on a Log    buzz(z) ducks(u) hid(h) felt(l) fox(x) of(v) van(v) fell(e)
 60  j w qu y x v  The Sock         jam(j) went(w) quick(qu) yum(y) fox(x) cat(k) second(e)
