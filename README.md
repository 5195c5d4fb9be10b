# Backyard Satellite Pass Strip

This program tells you when you can see a satellite from your own yard. You give it your location, the rooftops and trees around you, and some orbits. It then shows a month of passes in your terminal, and picks out the parts in which a satellite is sunlit, above your skyline and in a dark enough sky.

## A first look

Build the program, and run it on the example yard, which is in Boulder, Colorado:

    stet build
    tmp/main examples/backyard.txt --from 2027-01-15

Press → once to select the night's second pass. A terminal with 80 columns and 12 rows then shows this strip, and a taller one shows more nights:

    Passes over the yard                   ▇ visible ▅ twilight ▃ shadowed ▁ blocked
                      ▏18:00   ▏20:00   ▏22:00   ▏00:00   ▏02:00    ▏04:00   ▏06:00
                 ─────▾─────────────────────────────────────────────────────────────
    ▸ Fri 15 Jan    ▁ ▇    ▃▃▃▃    ▃▁ ▁      ▃▃      ▃      ▃▁     ▁▃      ▇       ▅
      Sat 16 Jan ▁▅▁    ▃▃▇     ▇▇       ▃      ▃▁     ▁▃      ▃▁     ▃▃      ▁ ▁▁
      Sun 17 Jan     ▁▇▁     ▃▇     ▃▁     ▃▃      ▃▁     ▃▃      ▃      ▁▁   ▁
      Mon 18 Jan  ▅▅▁     ▇▇    ▁ ▃▇   ▃      ▃▃      ▃      ▃▁     ▁▃            ▅▅
      Tue 19 Jan      ▇▇▇▁     ▃▇ ▃▁   ▁ ▁▃      ▃▁     ▁▃      ▃      ▁▁      ▁▁
    ────────────────────────────────────────────────────────────────────────────────
    ISS is up 18:00:33–18:11:28 MST, and reaches 48° in the NNE
    Visible for 2m 22s: 18:02:43–18:03:22, 18:05:04–18:06:47
    ↑↓ night  ←→ pass  +/- zoom  Enter arc  s satellite  v visible only  q quit

Each row is a night, and time runs from left to right. A bar's height and color say whether a satellite is visible (▇), lost in twilight (▅), in the Earth's shadow (▃) or blocked by the skyline (▁). The `▾` points at the selected pass, and the lines under the strip sum it up. Here the ISS can be seen twice, since it goes behind the house in between. Press Enter to see its arc over the skyline, with the seconds at which it appears and fades, and press q to quit.

The month has 31 nights, and starts tonight if you leave out `--from`. To use it for your own sky, copy examples/backyard.txt and change it as [Your yard](#your-yard) describes.

| Key | On the strip | On an arc |
|-|-|-|
| ← → | previous or next pass | the same |
| ↑ ↓, Page Up, Page Down, Home, End | scroll through the nights | mark another moment |
| + or = | zoom in, and finally open the arc | |
| - | zoom out | go back |
| Enter | open the arc | go back, as does Esc |
| v | show only the visible parts, or all | |
| s | show each satellite alone, then all | |
| q | quit | quit |

The `=` key works as `+` does, so you don't need Shift to zoom in.

The rows line up by the Sun, and the ruler gives the selected night's clock times. Across a clock change, a row is marked with what to add to the ruler, such as `+1h`, or with `*` if that changes along the row. A pass whose times could be misread names the zone of each, as in `01:51:28 BST–01:05:37 GMT`.

Many satellites take some seconds to work out. A line counts them meanwhile, and Ctrl-C or q stops the wait.

## A list to take outside

`--list N` prints the month's first N nights, from 1 to 31, as plain text in place of the screen. It needs no terminal, so you can send it to a file or a printer, and it works with `--from` and `--elements`.

    $ tmp/main examples/backyard.txt --from 2027-01-15 --list 1
    Night of Fri 15 Jan
      18:02:43–18:03:22  NW  10° to NW  15°  ISS
      18:05:04–18:06:47  NNW 35° to ENE 39°  ISS
      05:40:14–05:41:35  SSW 11° to S    7°  Tiangong

Each line is a visible part of a pass: when the satellite appears and fades, and where it is at those times. The lines are in the order that the parts appear, and on a tie, in that of your yard's file. A night with none says `Nothing visible`.

As on the arc, times that could be misread name their day or zone, and a rough pass's lines end with its warning. A night runs from noon to noon by the Sun, so in a polar winter, a part that's visible across noon is cut there. One that lasts from noon to noon names both weekdays, as in `Thu 11:57:36–Fri 11:57:36`. The whole month is searched whatever N is, so many satellites take as long as they do for the screen.

## Your yard

Your yard is a text file like this one. It needs a location, a time zone and at least one satellite.

    location 40.015 -105.270    # degrees north and east
    zone America/Denver
    dark 6                      # how many degrees down the Sun has to be (6 if left out)
    skyline E   47 maple        # a direction, a height in degrees, and perhaps a name
    skyline 232 7
    skyline 232 24 garage       # two heights in one direction make a wall
    satellite ISS altitude=420 inclination=51.6 node=330 phase=40 epoch=2027-01-01T00:00:00Z

Straight lines join the skyline's points, clockwise all the way around. Give a wall's two heights on neighboring lines, in the order that you meet them as you turn clockwise. An orbit's `altitude` is in kilometers and its angles are in degrees. At the time `epoch`, `node` is the right ascension of its ascending node, and `phase` is how far the satellite is past that node.

A mistake in the file stops the program, which names the line and exits with 1. These slips would give believable times, so they count as mistakes too:

| The rule | What it can't catch |
|-|-|
| **The zone has to suit the location.** When the first night starts, its clocks can't be more than four hours from the yard's mean solar time, leaving out whole days. West longitudes are negative. `zone UTC` suits any yard, and any zone suits a yard at 80° or more, north or south | A longitude with the wrong sign near Greenwich or the date line, or a latitude with the wrong sign |
| **A height is in degrees.** A skyline name's first run of letters, in any case, can't be a unit: mm, cm, m, in, ft, yd or yds, or millimeter, centimeter, meter, inch, foot or yard, singular or plural, in American or British spelling. So write "hill foot" for "foot of the hill" | A unit that isn't listed, or a length with no unit |
| **A skyline with a wall is listed clockwise, once around,** starting anywhere, with each wall's two lines together. The first line that takes it past a full turn is named. One with no wall, or only one that's written as 0 and 360, may come in any order, and 360 is then the wall's west side | A lone house that's listed counterclockwise. With just two directions, a skyline is taken as clockwise, so the house is read as the only gap in the sky |
| **A skyline's name has no digit from 0 to 9,** so it can't swallow a corner or a satellite. A note can go after `#`, and a satellite's name may have digits | A line that runs on from a note, which is taken for part of the note |

A hand-written epoch gets no warning, however far it is from the month that you ask for. So check its date, since a slip in the year gives believable times that are wrong.

The zones' rules are those of the build. If your country changes its clocks' rules, the times will be off, with no warning, until you build again with a Stet that has the new ones.

Times are worked out to the second for these circular orbits, which drift with the Earth's bulge. Refraction is left out, and so is drag for a hand-written orbit, so a real satellite will stray from them over a month. The shadow is that of a round Earth with no air, which usually moves a fade by a few seconds, and by minutes if the satellite only grazes it. The Sun's place is good to 0.01° from 1950 to 2050, and is less sure outside those years.

## Following real satellites

Download two-line element sets, and name each file with `--elements`. In your yard's file, give a satellite its catalog number in place of an orbit, beside any hand-written ones:

    satellite ISS catalog=25544

The example follows two satellites, on sets that are made up:

    tmp/main examples/followed.txt --elements examples/sets.txt --from 2027-01-06

A satellite's set with the latest epoch serves for the whole month. The orbit is still a circle that drifts with the bulge, and the set's drag figure moves the satellite along it.

A pass that's more than 7 days from that epoch, before or after, says so, as in `Rough: 21 days from the orbit's epoch`. A night's date is followed by `~` if the filters let such a pass through.

The program won't start, and names the file and the line, if:
- any set in a download has a wrong checksum or length, a line without its partner, or two different numbers
- a number that you follow is in no download, or has two different orbits at its latest epoch
- the chosen set has a field that can't be read or is out of range, an altitude outside 100 to 1,500,000 km, an eccentricity over 0.01, or a drag figure beyond ±0.005
- the first night is more than 30 days from the chosen set's date in UTC

A download that's cut off between two sets goes unnoticed, since each set that's left is whole. If the cut takes a satellite's latest set and leaves an older one, the older one is used.

**How far real passes stray.** For a low satellite, allow about a minute within a week of the epoch. A rough pass can be several minutes off, and ten or more after a month or two. One that only grazes the skyline or the shadow may not be seen at all. These figures are worked out from the causes below, and haven't been checked against the sky.

| What's left out | What it does to an orbit like the ISS's |
|-|-|
| The orbit isn't quite round | Some seconds at the ISS's own eccentricity, and up to about a minute at 0.01. A higher orbit strays by more |
| Drag changes with the Sun's activity | If the figure is off by a fifth, 10 seconds after a week, 3 minutes after 30 days and 11 after 60. A satellite that's about to fall strays by far more |
| An engine burn after the epoch | Half a minute more each day for each meter a second, even in a pass that has no warning |

## What's proved

A proved rule holds for every input, and a tested one has been tried on many. The proofs cover the middle of the program's work, in which it turns the places of the Sun and the satellites into passes, nights and columns. The steps before that are only tested: reading your files, the astronomy, and finding each night's date, sunset and sunrise. So are the steps after it: writing a second as a time on your clocks, and putting the answers on the screen or the page.

To save time, the search leaps ahead while a satellite is below the horizon. That it never leaps past a rise is only tested too. Wherever a rule below says that nothing is missed or hidden, or that a rise is right, its proof assumes that. The proofs also don't rule out a crash, since indexes and overflow are checked as the program runs.

Here a night runs from noon to noon by the Sun, and its *hours* run from sunset to sunrise. A pass of more than a day is described, and judged rough, a night at a time.

- **What counts as visible.** A satellite is called visible exactly when it's sunlit, above the skyline and in a dark sky. Otherwise it's given a true reason: the skyline first, then the shadow, and then twilight.
- **Passes.** Each pass belongs to the right satellite, and is right at every second. None is missed, starts late, is found twice or is split, at midnight or elsewhere.
- **Nights.** The 31 nights follow each other with no gap. Each has the passes that are up in its hours, once each and in the order that they rise.
- **The strip.** At any zoom and with either filter, a column's color is how one of the shown satellites really looks at one of its seconds. No second of the night's hours that the filters let through looks better than its column, so a visible one is never hidden. Zoomed out, a row spans all of its night's hours.
- **A pass's times.** The summary and the arc get the selected pass's own rise, set and highest second, and exactly the seconds at which its look changes and at which it can be seen. The summary names the right satellite, gives the rise and set of a pass of up to a day, and says "Visible" exactly if the pass can be seen.
- **Zooming.** A zoom keeps the selected pass and its times, and no zoom, scroll or filter changes any pass. If the selected pass can be seen in its night's hours, some of that is in view at any zoom.
- **A row's mark.** Adding a row's amount to the ruler gives that row's time of day at every second, and a row with no mark needs nothing added. A row gets `*` only if no one amount would do.
- **Rough passes.** A followed satellite's pass gets the warning exactly if any of it is more than 7 days from the epoch, and the warning's count of days is right. A hand-written orbit never gets it. A night counts as rough exactly if the filters let one of its rough passes through.
- **The list.** The parts that are found for a night have every visible second of its hours, and no second that isn't visible or isn't that night's. They're in the order that they appear, and on a tie, in that of your satellites. The line for one that lasts from noon to noon names both weekdays.
- **Walls.** If a skyline has a wall and passes the check of its order, no three of its lines run counterclockwise. A wall that's written as 0 and 360 doesn't count.
- **Element sets.** A set is used only if its two lines have 69 columns, right checksums and the same catalog number. The chosen set has the latest epoch of those found for its number, and its eccentricity, drag figure and altitude are within the limits. The check of its date allows exactly 30 days either way.

## What's only tested

Everything else is only tested. Many of the tests compare the program with a slow model that looks at every second.

- **The astronomy** is compared with published values, and with a second set of formulas for 400 yards and orbits from about 1990 to 2047. The search's leaps are tried from every second of a day, for all sorts of yards, orbits and drag.
- **The calendar** is tested from the equator to the pole, and in zones that skip or repeat a date. That covers each night's date and hours, and which night the month starts on.
- **Reading your yard's file** is tested on examples, generated lines and every short skyline in four directions. That covers accepting a good skyline, refusing a wall whose lines are apart, naming the right line, and whether the zone suits the location.
- **Reading a download** is tested on known passes, and on sets with each digit changed or cut off. That covers finding every set, reporting a damaged one, refusing a tie, accepting a good one and checking its date at the start.
- **The screen** is read back and compared with the slow model. That covers the strip's rows, the summary, the arc's picture, and centering a zoom on the longest visible part. The warning, `~`, the keys, the colors and the wait at the start are tested mostly by examples, and by random keys at random sizes.
- **Clock times** are read back around many kinds of clock change, to see that each can mean only one second. So are the ruler and the marks, which covers looking up a zone's offsets and matching each mark to its row and the hours in view.
- **The printed list** is read back in eight yards, to see that each part is whole, and is printed once under the right night with its own times and name. Its directions, heights and warnings are tested by examples.
- **Large inputs** go through the built program: 200 satellites with 3,600 skyline points, a start with 1,000 satellites, and a download of 30,000 sets. Memory isn't tested.

`stet prove` checks the proofs, and `stet test --scripts` runs all the tests. AGENTS.md has a map of the code, and NOTES.md has the finer rules.
