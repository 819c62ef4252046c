concentration,drop
0,0
2,1.2
5,2.9
10,6
