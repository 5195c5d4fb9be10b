# A yard in Boulder, Colorado, which looks south between a garage and two trees.
location 40.015 -105.270
zone America/Denver
dark 6

# A direction, the height there in degrees, and perhaps a name. Two heights in one direction make a wall.
skyline N    40  house
skyline 40   28
skyline 40   9
skyline 62   9
skyline 66   30
skyline 76   43
skyline E    47  maple
skyline 104  42
skyline 114  28
skyline 118  12
skyline SE   52  spruce
skyline 152  7
skyline 232  7
skyline 232  24
skyline 262  35  garage
skyline 292  24
skyline 292  10
skyline 320  10
skyline 320  28

# These orbits are like those of the real satellites, but their nodes and phases are made up.
satellite ISS      altitude=420 inclination=51.6 node=330 phase=40  epoch=2027-01-01T00:00:00Z
satellite Tiangong altitude=385 inclination=41.5 node=150 phase=200 epoch=2027-01-01T00:00:00Z
satellite Envisat  altitude=765 inclination=98.3 node=40  phase=110 epoch=2027-01-01T00:00:00Z
