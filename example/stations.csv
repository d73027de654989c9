station,km,receiver
Estuary,0,R1
Bridge,4,R2
Weir,4.5,R3
Lake,60,R4
