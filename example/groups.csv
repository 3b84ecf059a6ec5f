passengers,journey
210,Norhaven > IC 204 > Eastcliff
30,Norhaven > IC 204 > Alder Junction > RB 31 > Kelby
8,Stowe > IC 204 > Alder Junction > RB 31 > Millford
12,Norhaven > IC 204 > Alder Junction > RE 7 > Southport
9,Stowe > IC 204 > Alder Junction > RB 58 > Port Sill
14,Brook > RE 12 > Alder Junction > RB 31 > Kelby
55,Alder Junction > RB 31 > Millford
40,Alder Junction > RB 31 > Kelby
190,Alder Junction > RE 7 > Southport
45,Alder Junction > RE 7 > Fenby > S 2 > Lakeside
120,Alder Junction > RE 9 > Southport
35,Alder Junction > RB 58 > Dunmoor
20,Alder Junction > RB 58 > Port Sill
17,Norhaven > IC 206 > Alder Junction > RB 33 > Kelby
25,Alder Junction > RB 33 > Kelby
