# Backyard Satellite Pass Strip

A full-screen terminal program that shows a month of satellite passes over one yard. Each night is a row, and each pass is colored by whether it's visible (▇), lost in twilight (▅), in the Earth's shadow (▃) or blocked by the skyline (▁). Zoom into a pass to see its arc over the skyline, and the seconds at which it appears and fades.

    stet build
    tmp/main examples/backyard.txt                      # 31 nights from tonight
    tmp/main examples/backyard.txt --from 2027-01-24

| Key | On the strip | On an arc |
|-|-|-|
| ← → | previous or next pass | the same |
| ↑ ↓, Page Up, Page Down, Home, End | scroll through the nights | mark another moment |
| + | zoom in, and finally open the arc | |
| - | zoom out | go back |
| Enter | open the arc | go back, as does Esc |
| v | show only the visible parts, or all | |
| s | show each satellite alone, then all | |
| q | quit | quit |

## Your yard

    location 40.015 -105.270    # degrees north and east
    zone America/Denver
    dark 6                      # optional: how many degrees down the Sun has to be
    skyline E   47 maple        # a direction, a height in degrees, and perhaps a name
    skyline 232 7
    skyline 232 24 garage       # two heights in one direction make a wall
    satellite ISS altitude=420 inclination=51.6 node=330 phase=40 epoch=2027-01-01T00:00:00Z

Straight lines join the skyline's points, clockwise all the way around. An orbit's `altitude` is in kilometers and its angles are in degrees. At the time `epoch`, `node` is the right ascension of its ascending node, and `phase` is how far the satellite is past that node.

Times are exact for these circular orbits, which drift with the Earth's bulge. Drag and refraction are left out, so a real satellite will stray from them over a month.

## What's proved

- A second is judged visible exactly when the satellite is sunlit, above the skyline and in a dark sky, and any other color gives a true reason. The astronomy behind those three is only tested.
- The search records every second of each pass as it was judged. It never splits a pass, at midnight or elsewhere, or finds one twice.
- The search misses no second, provided that its leaps over the time below the horizon are safe. That's only tested.
- The moments worked out for a pass are exactly the seconds at which its look changes.
- Given a night's hours, each pass that's up in them is listed once. Finding those hours, and merging the satellites' passes, are only tested.
- At any zoom, a column is colored visible exactly if one of the passes that it's given is visible during it. Choosing those passes and drawing them are only tested.
- No zoom, scroll or filter changes the month's passes.

Reading the file, the arc's picture, the wording, the local times and the keys are only tested. The tests compare the Sun and the orbits with published values, and the search and the drawn strip with a look at every second.
