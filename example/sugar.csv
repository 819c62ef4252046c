concentration,drop
0,0
25,1.5
50,3.2
75,5.1
100,7.2
150,11.4
200,15.6
