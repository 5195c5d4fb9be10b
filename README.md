# Backyard Satellite Pass Strip

A full-screen terminal program that shows a month of satellite passes over one yard. Each night is a row, and each pass is colored by whether it's visible (▇), lost in twilight (▅), in the Earth's shadow (▃) or blocked by the skyline (▁). Zoom into a pass to see its arc over the skyline, and the seconds at which it appears and fades.

    stet build
    tmp/main examples/backyard.txt                      # 31 nights from tonight
    tmp/main examples/backyard.txt --from 2027-01-24
    tmp/main examples/followed.txt --elements examples/sets.txt --from 2027-01-06
    tmp/main examples/backyard.txt --list 3             # print three nights, and exit

| Key | On the strip | On an arc |
|-|-|-|
| ← → | previous or next pass | the same |
| ↑ ↓, Page Up, Page Down, Home, End | scroll through the nights | mark another moment |
| + | zoom in, and finally open the arc | |
| - | zoom out | go back |
| Enter | open the arc | go back, as does Esc |
| v | show only the visible parts, or all | |
| s | show each satellite alone, then all | |
| q | quit | quit |

The rows line up by the Sun, and the ruler gives the selected night's clock times. Across a clock change, a row is marked with what to add to the ruler, such as `+1h`, or with `*` if that changes along the row. A pass whose times could be misread names the zone of each, as in `01:51:28 BST–01:05:37 GMT`.

Many satellites take some seconds to work out. A line counts them meanwhile, and Ctrl-C or q stops the wait.

## A list to take outside

`--list N` prints the month's first N nights, from 1 to 31, as plain text in place of the screen. It needs no terminal, so you can send it to a file or a printer, and it works with `--from` and `--elements`.

    $ tmp/main examples/backyard.txt --from 2027-01-15 --list 1
    Night of Fri 15 Jan
      18:02:43–18:03:22  NW  10° to NW  15°  ISS
      18:05:04–18:06:47  NNW 35° to ENE 39°  ISS
      05:40:14–05:41:35  SSW 11° to S    7°  Tiangong

Each line is a visible part of a pass: when the satellite appears and fades, and where it is at those times. The lines are in the order that the parts appear, and on a tie, in that of your yard's file. A night with none says `Nothing visible`.

As on the arc, times that could be misread name their day or zone, and a rough pass's lines end with its warning. A night runs from noon to noon by the Sun, so in a polar winter, a part that's visible across noon is cut there. One that lasts from noon to noon names both weekdays, as in `Thu 11:57:36–Fri 11:57:36`. The whole month is searched whatever N is, so many satellites take as long as they do for the screen.

## Your yard

    location 40.015 -105.270    # degrees north and east
    zone America/Denver
    dark 6                      # optional: how many degrees down the Sun has to be
    skyline E   47 maple        # a direction, a height in degrees, and perhaps a name
    skyline 232 7
    skyline 232 24 garage       # two heights in one direction make a wall
    satellite ISS altitude=420 inclination=51.6 node=330 phase=40 epoch=2027-01-01T00:00:00Z

Straight lines join the skyline's points, clockwise all the way around. Give a wall's two heights on neighboring lines, in the order that you meet them as you turn clockwise. An orbit's `altitude` is in kilometers and its angles are in degrees. At the time `epoch`, `node` is the right ascension of its ascending node, and `phase` is how far the satellite is past that node.

A mistake in the file stops the program, which names the line and exits with 1. These slips would give believable times, so they count as mistakes too:

| The rule | What it can't catch |
|-|-|
| **The zone has to suit the location.** When the first night starts, its clocks can't be more than four hours from the yard's mean solar time, leaving out whole days. West longitudes are negative. `zone UTC` suits any yard, and any zone suits a yard at 80° or more, north or south | A longitude with the wrong sign near Greenwich or the date line, or a latitude with the wrong sign |
| **A height is in degrees.** A skyline name's first run of letters, in any case, can't be a unit: mm, cm, m, in, ft, yd or yds, or millimeter, centimeter, meter, inch, foot or yard, singular or plural, in American or British spelling. So write "hill foot" for "foot of the hill" | A unit that isn't listed, or a length with no unit |
| **A skyline with a wall is listed clockwise, once around,** starting anywhere, with each wall's two lines together. The first line that takes it past a full turn is named. One with no wall, or only one that's written as 0 and 360, may come in any order, and 360 is then the wall's west side | A lone house that's listed counterclockwise. With just two directions, a skyline is taken as clockwise, so the house is read as the only gap in the sky |
| **A skyline's name has no digit from 0 to 9,** so it can't swallow a corner or a satellite. A note can go after `#`, and a satellite's name may have digits | A line that runs on from a note, which is taken for part of the note |

The zones' rules are those of the build. If your country changes its clocks' rules, the times will be off, with no warning, until you build again with a Stet that has the new ones.

Times are worked out to the second for these circular orbits, which drift with the Earth's bulge. Refraction is left out, and so is drag for a hand-written orbit, so a real satellite will stray from them over a month. The shadow is that of a round Earth with no air, which usually moves a fade by a few seconds, and by minutes if the satellite only grazes it. The Sun's place is good to 0.01° from 1950 to 2050, and is less sure outside those years.

## Following real satellites

Download two-line element sets, and name each file with `--elements`. In your yard's file, give a satellite its catalog number in place of an orbit, beside any hand-written ones:

    satellite ISS catalog=25544

Its set with the latest epoch serves for the whole month. The orbit is still a circle that drifts with the bulge, and the set's drag figure moves the satellite along it. The example at the top runs on made-up sets.

A pass that's more than 7 days from that epoch, before or after, says so, as in `Rough: 21 days from the orbit's epoch`. A night's date is followed by `~` if the filters let such a pass through.

The program won't start, and names the file and the line, if:
- any set in a download has a wrong checksum or length, a line without its partner, or two different numbers
- a number that you follow is in no download, or has two different orbits at its latest epoch
- the chosen set has a field that can't be read or is out of range, an altitude outside 100 to 1,500,000 km, an eccentricity over 0.01, or a drag figure beyond ±0.005
- the first night is more than 30 days from the chosen set's date in UTC

**How far real passes stray.** For a low satellite, allow about a minute within a week of the epoch. A rough pass can be several minutes off, and ten or more after a month or two. One that only grazes the skyline or the shadow may not be seen at all. These figures are worked out from the causes below, and haven't been checked against the sky.

| What's left out | What it does to an orbit like the ISS's |
|-|-|
| The orbit isn't quite round | Some seconds at the ISS's own eccentricity, and up to about a minute at 0.01. A higher orbit strays by more |
| Drag changes with the Sun's activity | If the figure is off by a fifth, 10 seconds after a week, 3 minutes after 30 days and 11 after 60. A satellite that's about to fall strays by far more |
| An engine burn after the epoch | Half a minute more each day for each meter a second, even in a pass that has no warning |

## What's proved

The proofs cover the answers that the program works out. For every rule below, the steps before and after that are only tested:
- reading your yard's file and a download's figures, and the astronomy that places the Sun, the shadow, the skyline and each satellite
- writing a second as a time on your clocks, and putting the answers on the screen or the page

A night runs from noon to noon by the Sun, and its *hours* from sunset to sunrise. A pass of more than a day is described, and judged rough, a night at a time.

- **What counts as visible.** A satellite is called visible exactly when it's sunlit, above the skyline and in a dark sky. Otherwise it's given a true reason: the skyline first, then the shadow, and then twilight.
- **Walls.** If a skyline has a wall and passes the check of its order, no three of its lines run counterclockwise. A wall that's written as 0 and 360 doesn't count. Accepting a good skyline, refusing a wall whose lines are apart, and naming the right line are only tested.
- **Passes.** Each belongs to the right satellite, and is right at every second. None is split, at midnight or elsewhere, or found twice. None is missed or starts late.†
- **Nights.** The 31 nights follow each other with no gap. Each has the passes that are up in its hours, once each and in the order that they rise.‡
- **The strip.** At any zoom and with either filter, a column's color is how one of the shown satellites really looks at one of its seconds. No second in the night's hours that the filters let through looks better than its column, so a visible one is never hidden.†‡ Zoomed out, a row spans all of its night's hours.
- **A pass's times.** The summary and the arc get the selected pass's own rise, set and highest second.† They get exactly the seconds at which its look changes, and those at which it can be seen.
- **The summary** names the right satellite, gives the rise and set of a pass of up to a day, and says "Visible" exactly if the pass can be seen.
- **Zooming** keeps the selected pass and its times, and no zoom, scroll or filter changes any pass. If the selected pass can be seen in its night's hours, some of that is in view at any zoom.‡ That the view is centered on the longest visible part is only tested.
- **A row's mark.** Adding a row's amount to the ruler gives that row's time of day at every second, and a row with no mark needs nothing added. A row gets `*` only if no one amount would do. Looking up the zone's offsets, and matching each mark to its row and the hours in view, are only tested.
- **Rough passes.** A followed satellite's pass gets the warning exactly if any of it is more than 7 days from the epoch, and the warning's count of days is right. A hand-written orbit never gets it. A night counts as rough exactly if the filters let one of its rough passes through.
- **The list.** The parts found for a night have every visible second of its hours.†‡ They have no second that isn't visible, or isn't that night's. They're in the order that they appear, and on a tie, in that of your satellites. The line for one that lasts from noon to noon names both weekdays. That each is whole, and is printed once under the right night with its own times, places, name and warning, is only tested.
- **Element sets.** A set is used only if its two lines have 69 columns, right checksums and the same catalog number. The chosen set has the latest epoch of those found for its number, and its eccentricity, drag figure and altitude are within the limits. The check of its date allows exactly 30 days either way. Finding every set, reporting a damaged one, refusing a tie, accepting a good one and checking the date at the start are only tested.

† To save time, the search leaps ahead while a satellite is below the horizon. That it never leaps past a rise is only tested.

‡ Finding each night's sunset and sunrise is only tested, as are its date and which night the month starts on.

The proofs don't rule out a crash: indexes and overflow are checked as the program runs.

## What's only tested

| Where the proofs stop | How it's tested |
|-|-|
| The astronomy: where the Sun, the shadow and a satellite are, and the skyline's height | Against published values, and against a second set of formulas for 400 yards and orbits, from about 1990 to 2047 |
| The search's leaps | From every second of a day, for yards, orbits and dates from all over the ranges that a file may give. Under the strongest drag, the same, and four whole months against a look at each second |
| A night's hours and its date | The hours against every second of the Sun, from the equator to the pole, and the date against the yard's calendar, in zones that skip or repeat one |
| Putting the columns on the screen | Every row and color against a look at each second, at each zoom and with each filter, in three yards |
| Writing out the local times, the visible times and their total, and the highest point, and putting them on the screen | Each pass of three nights against a look at each second, at each zoom, a pass during a clock change, and long passes' times read back from the screen |
| Which times name their zones | Every time of three nights read back as all that it could mean, around clock changes in eight yards, and the arc's labels by an example |
| The marks on the screen, and the ruler | Each column's clock time against the ruler's labels and its row's mark, at each zoom, in zones that change by odd amounts or twice in a month |
| Where a zoom is centered | 500 selections in five yards, against a look at each second |
| The arc's picture | The path of 100 passes against each second, each column of 200 skylines, and the labels by examples |
| The colors | Nothing on either screen has the color of its background, on terminals with 16, 256 and all colors |
| Reading the file | Examples, the ends of each range, generated lines, each unit in drawn cases and punctuation, lines that run on from a skyline's name, skylines written in different orders, and every skyline of up to five lines in four directions and two heights |
| Whether the zone suits the location | The ends of the limit, and 300 drawn places, zones and dates against what the clocks show at solar noon |
| Reading a download, and the orbit that a set gives | Known passes to the second, the ends of each range, every wrong digit, a letter in each column, a cut at each byte of a set, and the altitude against its formula |
| The warning and `~` on the screen | Examples, each height up to 24 rows at four widths, screens against those of a hand-written twin, and each date's `~` against stepping through its passes with each filter |
| The list as it's printed | Two nights' lines read back against a look at each second, in eight yards with clock changes, polar nights or a midnight sun. The headings, directions, heights, warnings and `--list` itself by examples |
| The keys, which pass is selected, and the rest of the wording | Examples, and random keys at random sizes |
| The wait at the start | In simulated time, and by test/long_start.stet, which times the built program's line and Ctrl-C with 1,000 satellites |
| A large file | test/large.stet runs the built program on 200 satellites and 3,600 skyline points, on the screen and as a list, and test/many_sets.stet times it on 30,000 sets. Memory isn't tested |
