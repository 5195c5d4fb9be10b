# A yard in Boulder, Colorado, which looks south between a garage and two trees.
location 40.015 -105.270
zone America/Denver
dark 6

# A direction, the height there in degrees, and perhaps a name. Two heights in one direction make a wall.
skyline N    40  house
skyline 40   28
skyline 40   9
skyline 62   9
skyline 66   30
skyline 76   43
skyline E    47  maple
skyline 104  42
skyline 114  28
skyline 118  12
skyline SE   52  spruce
skyline 152  7
skyline 232  7
skyline 232  24
skyline 262  35  garage
skyline 292  24
skyline 292  10
skyline 320  10
skyline 320  28

# These follow the sets in sets.txt, whose orbits are made up.
satellite ISS     catalog=25544
satellite Envisat catalog=27386
