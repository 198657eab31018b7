Would switch after day 0.
Stories kept open at the handover: 0 of 0.
Mastered: -
To master again: -
Waiting for a drill: -
Blamed: -

1. Pat Sat: locked, 2 to go. Unmastered: p a t s
2. Ants in a Tin: locked, 4 to go. Unmastered: i t s a n p
3. Sam and the Map: locked, 6 to go. Unmastered: s a m i d p t n
4. Dot Digs: locked, 7 to go. Unmastered: d o t i s a g n p
5. The Sock: locked, 10 to go. Unmastered: a k t s i n o m p g e d
6. Red Truck: locked, 12 to go. Unmastered: m u s r e d t k i n th g o a
7. Hen Has a Hat: locked, 13 to go. Unmastered: h e n a s b i g t r d th u o p
8. Frog on a Log: locked, 14 to go. Unmastered: a f r o g e l p i t n s k b u d
9. Fox in a Van: locked, 23 to go. Unmastered: f o x h a d s i p t v j m n b u z g w e qu k th l y
10. Fish and Chips: locked, 19 to go. Unmastered: th u k i ng h a d w sh f or n ch p s m l o t j
11. Snail at Night: locked, 19 to go. Unmastered: s n ai l ee a b r igh t h i th u d m p sh e o w
12. Goat's Boat: locked, 21 to go. Unmastered: g oa t m ai d a b f r o oo n s p i l h th u or ch w
13. Storm on the Farm: locked, 20 to go. Unmastered: i t s d ar k o n th u f m a or ur g l p b w h ng
14. The Loud Owl: locked, 19 to go. Unmastered: a b oi f ow n d l i t w s e th ai j u k r sh or

Next sitting: day 1
Drill p: pat tap taps
Drill a: pat sat tap
Read: -
