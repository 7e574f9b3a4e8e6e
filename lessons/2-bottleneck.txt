title The bottleneck in the middle
note S can send 17 and T can take 17. Before you push, guess the total, and which pipes will limit it.

source S
sink T
junctions A B C D

S -> A 9
S -> B 8
A -> C 4
A -> D 8
B -> D 5
C -> B 3
C -> T 9
D -> T 8
