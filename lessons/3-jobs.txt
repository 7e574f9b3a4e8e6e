title Three people, three jobs
note Each unit of flow gives one person one job. Taking flow back moves someone to another job. Can they all have one?

source S
sink T
junctions Ann Bo Cy Cook Wash Dry

S -> Ann 1
S -> Bo 1
S -> Cy 1
Ann -> Wash 1
Ann -> Cook 1
Bo -> Dry 1
Bo -> Wash 1
Cy -> Dry 1
Dry -> T 1
Wash -> T 1
Cook -> T 1
