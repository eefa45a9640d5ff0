kind,id,height,horizontal,zenith,distance,east,north,elevation,time
marker,S1,,,,,500.000,300.000,1012.400,
marker,S2,,,,,512.250,291.800,1011.620,
marker,M1,,,,,503.150,318.420,1013.105,
marker,M2,,,,,517.600,302.350,1011.940,
setup,S1,1.562,,,,,,,07:14
backsight,M1,1.500,359.9983,88.0304,18.699,,,,07:20
find,obsidian-101,1.500,29.1011,100.8343,8.465,,,,07:38
check,M1,1.500,0.0007,88.0313,18.698,,,,07:56
find,bone-102,1.500,35.8713,101.0867,8.589,,,,08:05
find,bead-103,1.500,33.3788,99.6636,9.963,,,,08:15
check,M1,1.500,359.5880,88.0285,18.707,,,,08:31
check,M2,1.500,72.2990,91.6841,17.749,,,,08:50
find,figurine-104,1.500,39.2808,100.0387,9.883,,,,09:04
check,M1,1.500,359.5891,88.0313,18.708,,,,09:23
setup,S2,1.488,,,,,,,09:42
backsight,M2,1.500,0.0044,88.3949,11.836,,,,09:48
find,sherd-105,1.300,304.9133,105.1930,6.819,,,,10:02
check,M2,1.300,359.9955,86.9383,11.846,,,,10:12
find,quern-106,1.300,303.8566,104.0483,7.574,,,,10:18
find,awl-107,1.500,310.2024,106.6766,5.951,,,,10:28
check,M2,1.500,359.9959,88.3928,11.833,,,,10:44
find,seed-108,1.500,312.5000,108.1903,5.533,,,,10:53
