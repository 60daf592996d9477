line,habitat,length_km
P1,Peat swamp,1.8
P2,Peat swamp,1.8
P3,Peat swamp,2
P4,Peat swamp,1
P5,Peat swamp,1.8
P6,Peat swamp,2
P7,Peat swamp,1
P8,Peat swamp,1.2
L1,Lowland,1.8
L2,Lowland,1.2
L3,Lowland,2
L4,Lowland,1.2
L5,Lowland,2
L6,Lowland,1.8
L7,Lowland,1.8
L8,Lowland,1
H1,Logged hill,1.5
H2,Logged hill,2
H3,Logged hill,1
H4,Logged hill,2
H5,Logged hill,1
