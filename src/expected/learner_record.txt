1 drill p a
1 wrong pat
1 right at
1 right pat
1 wrong sat
1 story 1
1 right at
1 switch
2 drill p a t s
2 wrong pat
2 right at
2 right pat
2 wrong sat
2 right at
2 right pat
2 wrong sat
2 right sat
2 story 1
2 right at
3 drill p a t s
3 wrong pat
3 right at
3 right pat
3 wrong sat
3 right at
3 right pat
3 right sat
3 wrong sat
3 story 1
3 right at
