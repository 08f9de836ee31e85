tube,variant,volume_ul,temperature_c,repeats
T-101,WILD-TYPE,200,20,3
T-101,WILD-TYPE,200,40,3
T-102,S99D,200,20,3
T-103,N76D+S103A,200,20,3
T-104,V104I,40,20,3
