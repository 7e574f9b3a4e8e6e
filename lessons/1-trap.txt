title The greedy trap
note Press g for the greediest route, the widest one, and Enter to push along it. Is that the most that this network can carry?

source S
sink T
junctions A B

S -> A 3
S -> B 2
A -> B 3
A -> T 2
B -> T 3
