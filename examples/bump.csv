kind,id,height,horizontal,zenith,distance,east,north,elevation
marker,S1,,,,,500,300,1012.4
marker,M1,,,,,500,320,1012.4
marker,M2,,,,,515,300,1012.4
setup,S1,1.5,,,,,,
backsight,M1,1.5,0,90,20,,,
find,awl,1.5,45,100,6,,,
check,M1,1.5,0,90,20,,,
find,bead,1.5,90.3,100,8,,,
check,M1,1.5,0.3,90,20,,,
check,M2,1.5,90.3,90,15,,,
find,sherd,1.5,180.3,100,7,,,
check,M1,1.5,0.3,90,20,,,
