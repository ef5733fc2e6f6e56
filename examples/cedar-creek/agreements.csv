id,from,to,owner,rate
A-1,0+00,20+00,Alvarez,$12.50
A-2,22+00,41+00@2,Birch Farms,$14.00
A-3,41+00@2,55+00,"Chen, Mei",$9.75
A-4,52+00,66+25,"Chen, Mei",$9.75
A-5,66+25,78+00,Alvarez,$8.00
