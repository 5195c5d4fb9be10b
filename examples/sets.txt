ISS (ZARYA)
1 25544U 98067A   27006.50000000  .00016650  00000+0  29000-3 0  9991
2 25544  51.6391 305.2000 0005000  40.1000 320.0000 15.50103472100001
1 25544U 98067A   26362.25000000  .00016650  00000+0  29000-3 0  9997
2 25544  51.6388 351.1000 0005000   5.3000 100.0000 15.49795000100008
0 ENVISAT
1 27386U 02009A   27001.25000000 -.00000154  00000+0 -50000-4 0  9994
2 27386  98.3000  40.0000 0001300  90.0000 270.0000 14.39000000100002
MERIDIAN 7
1 40296U 14069A   27005.00000000  .00000000  00000+0  00000+0 0  9993
2 40296  62.8000 120.0000 7000000 270.0000  10.0000  2.00600000100008
