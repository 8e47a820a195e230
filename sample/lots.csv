lot,stage,kg,customer,mark,note
Y-101,yarn,400,,,"Ground warp, Aydin Spinning"
Y-102,yarn,150,,,"Pile yarn, Aydin Spinning"
Y-103,yarn,120,,,"Pile yarn, Delta Cotton"
Y-104,yarn,100,,,"Pile yarn, Delta Cotton"
R-201,roll,98,,,Loom 1
R-202,roll,97.5,,,Loom 2
R-203,roll,98,,,Loom 2
R-204,roll,98,,,Loom 3
R-205,roll,103.5,,,Loom 1
D-301,batch,143,,,Navy
D-302,batch,114,,,Teal
D-303,batch,95,,,White
D-304,batch,127,,,Sand
C-401,carton,46,Harbor Hotels,,Bath towels
C-402,carton,46.5,Linen & Co,,Bath towels
C-403,carton,46,Harbor Hotels,,Mixed hand towels
C-404,carton,45.5,Harbor Hotels,,Bath sheets
C-405,carton,38,,,Bath sheets
C-406,carton,46,Alpine Spa,good,Bath towels
C-407,carton,46,Linen & Co,,Bath towels
C-408,carton,46,Alpine Spa,good,Hand towels
C-409,carton,46.5,Linen & Co,,Hand towels
