# Backyard Satellite Pass Strip

A full-screen terminal program that shows a month of satellite passes over one yard. Each night is a row, and each pass is colored by whether it's visible (▇), lost in twilight (▅), in the Earth's shadow (▃) or blocked by the skyline (▁). Zoom into a pass to see its arc over the skyline, and the seconds at which it appears and fades.

    stet build
    tmp/main examples/backyard.txt                      # 31 nights from tonight
    tmp/main examples/backyard.txt --from 2027-01-24

| Key | On the strip | On an arc |
|-|-|-|
| ← → | previous or next pass | the same |
| ↑ ↓, Page Up, Page Down, Home, End | scroll through the nights | mark another moment |
| + | zoom in, and finally open the arc | |
| - | zoom out | go back |
| Enter | open the arc | go back, as does Esc |
| v | show only the visible parts, or all | |
| s | show each satellite alone, then all | |
| q | quit | quit |

The rows line up by the Sun, and the ruler gives the selected night's clock times. Across a clock change, a row is marked with what to add to the ruler, such as `+1h`, or with `*` if that changes along the row. A pass whose times could be misread names the zone of each, as in `01:51:28 BST–01:05:37 GMT`.

Many satellites take some seconds to work out. A line counts them meanwhile, and Ctrl-C or q stops the wait.

## Your yard

    location 40.015 -105.270    # degrees north and east
    zone America/Denver
    dark 6                      # optional: how many degrees down the Sun has to be
    skyline E   47 maple        # a direction, a height in degrees, and perhaps a name
    skyline 232 7
    skyline 232 24 garage       # two heights in one direction make a wall
    satellite ISS altitude=420 inclination=51.6 node=330 phase=40 epoch=2027-01-01T00:00:00Z

Straight lines join the skyline's points, clockwise all the way around. Give a wall's two heights on neighboring lines, in the order that you meet them as you turn clockwise. An orbit's `altitude` is in kilometers and its angles are in degrees. At the time `epoch`, `node` is the right ascension of its ascending node, and `phase` is how far the satellite is past that node.

Times are worked out to the second for these circular orbits, which drift with the Earth's bulge. Drag and refraction are left out, so a real satellite will stray from them over a month. The shadow is that of a round Earth with no air, which usually moves a fade by a few seconds, and by minutes if the satellite only grazes it. The Sun's place is good to 0.01° from 1950 to 2050, and is less sure outside those years.

## What's proved

- **Sights.** A second is judged visible exactly when the satellite is sunlit, above the skyline and in a dark sky. Any other color gives a true reason: the skyline first, then the shadow, and then twilight.
- **The month.** Each pass is given to the satellite that flies it, with every second as it was judged. None is split, at midnight or elsewhere, or found twice. None is missed or starts late.†
- **Nights.** The 31 nights follow each other with no gap. Each lists the passes that are up in its hours, once each and in the order that they rise.‡
- **The strip.** At any zoom and with either filter, a column's color is how one of the shown satellites looks at one of its seconds. No second of the night's hours that the filters let through looks better than its column, so a visible one in those hours is never hidden.†‡ Zoomed out, a row spans all of its night's hours.
- **A pass's times.** The summary and the arc are given the selected pass's own satellite, rise, set and highest second. Its moments are exactly the seconds at which its look changes, and its visible times exactly those at which it can be seen.† A pass of more than a day is cut to the selected night.
- **The summary** names that satellite, gives the rise and set of a pass of up to a day, and says "Visible" exactly if the pass can be seen.
- **Zooming** leaves the selected pass and its times as they were, and no zoom, scroll or filter changes the month's passes. If the selected pass can be seen in its night's hours, its row spans one of those seconds at any zoom.‡ That the view is centered on the longest visible part is only tested.
- **A row's mark.** If a row is given an amount, or no mark, then the ruler's time of day plus that amount is the row's at every second. It's given `*` only if the amount changes. Looking up the zone's offsets, asking this of the right row and hours, and writing the mark, are only tested.

† Provided that the search's leaps over the time below the horizon are safe, which is only tested.

‡ That a night's hours run from sunset to sunrise is only tested, as are its date and which date the month starts on.

The proofs are about calls that return. They don't rule out a panic: indexes and overflow are checked at run time.

## What's only tested

| Where the proofs stop | How it's tested |
|-|-|
| The astronomy: where the Sun, the shadow and a satellite are, and the skyline's height | Against published values, and against a second set of formulas for 400 yards and orbits, from about 1990 to 2047 |
| The search's leaps | From every second of a day, for yards, orbits and dates from all over the ranges that a file may give |
| A night's hours and its date | The hours against every second of the Sun, from the equator to the pole, and the date against the yard's calendar, in zones that skip or repeat one |
| Putting the columns on the screen | Every row and color against a look at each second, at each zoom and with each filter, in three yards |
| Writing out the local times, the visible times and their total, and the highest point, and putting them on the screen | Each pass of three nights against a look at each second, at each zoom, a pass during a clock change, and long passes' times read back from the screen |
| Which times name their zones | Every time of three nights read back as all that it could mean, around clock changes in eight yards, and the arc's labels by an example |
| The marks on the screen, and the ruler | Each column's clock time against the ruler's labels and its row's mark, at each zoom, in zones that change by odd amounts or twice in a month |
| Where a zoom is centered | 500 selections in five yards, against a look at each second |
| The arc's picture | The path of 100 passes against each second, each column of 200 skylines, and the labels by examples |
| The colors | Nothing on either screen has the color of its background, on terminals with 16, 256 and all colors |
| Reading the file | Examples, the ends of each range, generated lines, and skylines written in different orders |
| The keys, which pass is selected, and the rest of the wording | Examples, and random keys at random sizes |
| The wait at the start | In simulated time, and by test/long_start.stet, which times the built program's line and Ctrl-C with 1,000 satellites |
| A large file | test/large.stet runs the built program on 200 satellites and 3,600 skyline points. Memory isn't tested |
