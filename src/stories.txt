# Pat Sat
Pat sat. Tap, tap, tap! Pat taps. Pat sat.

# Ants in a Tin
It is a tin. An ant is in it. Nip! Ants in Pat's pants!

# Sam and the Map
Sam is sad. Sam's map is damp. Dad pats it and pins it. Sam stands and spins.

# Dot Digs
Dot is a dog. Dot digs and digs. Dig in sand, Dot, not in Dad's pots! Stop, Dot, stop!

# The Sock
A cat sat in a sock. Kim spots it. It kicks! Kim gets a second sock.

# Red Truck
Mum's red truck is stuck in the mud. Ten ducks get on. Mum tugs. The ducks sit and grin.

# Hen Has a Hat
Hen has a big hat. A rabbit hid in it. The hat hops up the steps and gets in bed.

# Frog on a Log
A frog fell off a log. Plop! It felt fantastic. Frog got back up and fell off in a flip.

# Fox in a Van
Fox had six pots of jam in his van. Buzz! A bug went in. Quick, Fox, the lid! Yum, said the bug.

# Fish and Chips
The king had a wish for fish and chips. The fish sang him such a long song that the king just had chips.

# Snail at Night
Snail sees a bright light high in the tree. I need that lamp, she said. She is still on the way.

# Goat's Boat
Goat made a boat from a boot and a spoon. It floats! Goat has the boot for lunch. Goat swims home.

# Storm on the Farm
It is dark on the farm. A storm stirs the corn. The girl curls up in the barn with her bird till morning.

# The Loud Owl
A boy found an owl in town. What a loud noise! Now they join the band, and the crowd shouts for joy.
