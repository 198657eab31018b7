1 drill a
1 wrong a
2 drill a
2 right a
3 drill a
3 right a
4 drill a
4 right a
5 drill a
5 right a
6 drill a
6 right a
7 story 1
7 right a
8 story 1
8 right a
9 story 1
9 right a
10 story 1
10 wrong a
11 drill a
11 right a
11 story 1
11 right a
12 drill a
12 right a
12 story 1
12 right a
13 drill a
13 right a
13 story 1
13 right a
14 story 1
14 wrong a
15 drill a
15 right a
15 story 1
15 right a
16 drill a
16 right a
16 story 1
16 right a
17 drill a
17 right a
17 story 1
17 right a
18 story 1
18 right a
19 story 1
19 wrong a
20 drill a
20 right a
20 story 1
20 right a
21 drill a
21 right a
21 story 1
21 right a
25 switch
36 drill a
36 right a
36 story 1
36 right a
