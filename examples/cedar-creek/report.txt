Permission by owner

owner          Land  Signed   Gaps     Payment
Alvarez       4,415   3,015  1,400  $34,640.00
Birch Farms   4,760   2,100  2,660  $33,535.00
Chen, Mei     2,525   2,525      0  $25,228.13
Total        11,700   7,640  4,060  $93,403.13

Alvarez
  Land                           4,415  parcels P-1, P-4
  Signed                         3,015  parcels P-1, P-4; agreements A-1, A-5
  Gaps     78+00 to 97+00        1,400  parcels P-4
  Payment                   $34,640.00  parcels P-1, P-4; agreements A-1, A-5

Birch Farms
  Land                           4,760  parcels P-2, P-5
  Signed                         2,100  parcels P-2; agreements A-2
  Gaps     18+40 to 22+00          360  parcels P-2
           97+00 to 120+00       2,300  parcels P-5
  Payment                   $33,535.00  parcels P-2; agreements A-2; wetlands W-1

Chen, Mei
  Land                           2,525  parcels P-3
  Signed                         2,525  parcels P-3; agreements A-3, A-4
  Gaps     none                      0
  Payment                   $25,228.13  parcels P-3; agreements A-3, A-4; wetlands W-1
