from,to,kg
Y-101,R-201,30
Y-102,R-201,70
Y-101,R-202,30
Y-103,R-202,70
Y-101,R-203,30
Y-103,R-203,40
Y-104,R-203,30
Y-101,R-204,30
Y-104,R-204,70
Y-101,R-205,30
Y-102,R-205,70
R-201,D-301,98
R-202,D-301,50
R-202,D-302,47.5
R-203,D-302,70
R-204,D-303,98
R-203,D-304,28
R-205,D-304,103.5
D-301,C-401,48
D-301,C-402,48
D-301,C-403,24
D-302,C-403,24
D-302,C-404,48
D-302,C-405,40
D-303,C-406,48
D-303,C-407,48
D-304,C-408,48
D-304,C-409,48
