id,from,to,owner,use
P-1,0+00,18+40,Alvarez,crop
P-2,18+40,41+00@2,Birch Farms,crop
P-3,41+00@2,66+25,"Chen, Mei",timber
P-4,66+25,97+00,Alvarez,pasture
P-5,97+00,120+00,Birch Farms,crop
