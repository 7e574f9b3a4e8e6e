title The waterworks
note A larger network, with a loop in it. Try to finish in as few pushes as you can.

source S
sink T
junctions A B C D E

S -> A 9
S -> B 6
S -> C 4
A -> B 8
A -> D 5
B -> E 9
C -> E 3
D -> A 2
B -> C 2
D -> T 9
E -> T 9
B -> D 2
