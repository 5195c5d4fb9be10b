# Reviews

## 2027-01-07, second review, at 7eff883

No new bug was found. The code is as it was for the review below, so its two bugs are still open.

### For the owner to decide

README.md or NOTES.md allows each of these, but they could hurt. The first four give wrong times with no warning.
- **Walls that are listed counterclockwise can still be read inside out.** With lines 7 to 25 of examples/backyard.txt reversed, the file is refused. Add `skyline 180 7` at its end, and it's accepted, since the *whole* list no longer runs that way. `--from 2027-01-15 --list 1` then gives the ISS as 18:03:22–18:06:47, which starts just as it goes behind the house. A lone house, as `skyline 200 0`, `200 60`, `160 60` and `160 0`, is read as the only gap in the sky, and that night has "Nothing visible". A real gap is written the same way.
- **A skyline's name can swallow a satellite.** If `cat` joins two files and the first has no last line end, a line can read `skyline 320 28 housesatellite ISS altitude=420 …`. The ISS is then left out. Should a name with `altitude=` or `catalog=` in it be a mistake?
- **The location and the zone aren't checked against each other.** Without its minus sign, the example's `location 40.015 105.270` is in Asia, and 15 January lists the ISS at a believable 04:55:40 in Denver's time. `zone Etc/GMT-7`, which is seven hours *ahead* of UTC, is accepted for Boulder too. Should clocks that are many hours off the Sun get a warning?
- **A hand-written epoch can be any distance away.** With 2026 for 2027 in the example's ISS, 15 January's two parts become one, at 18:22:48–18:28:14. Only a followed satellite is ever called rough.
- **The latest set serves even if another is nearer the month.** With examples/followed.txt and sets.txt, `--from 2026-12-28` gives rough times, though the download has the ISS's set for that very day. `--from 2026-12-03` is refused with "ISS needs a set from nearer that date", though that set is near enough, and works once the later one is deleted.
- **The mouse wheel doesn't scroll the strip,** though it does move through the arc's moments. The program takes the mouse on both screens, so in most terminals, selecting a time to copy needs Shift.

### What was tried
- **README.md's figures for how far passes stray,** against SGP4, the usual model for element sets, checked on its published example. Eight made-up low orbits were tried for a month, and seven had visible parts. Within a week of the epoch, the nearly round ones agreed to 12 s, and a yard 1,650 m up added 2 s. Rough passes were off by up to 4 minutes. At an eccentricity of 0.01, times were off by up to 70 s at the ISS's height and 90 s at 850 km. Nine listed parts weren't visible by SGP4, and all only grazed the skyline. That fits README.md.
- **The built program on a terminal:** Ctrl-Z and `fg`, a hangup and other signals, both during the wait and after it. Also the mouse, a size of 0×0, no colors, redirected input and output, and names with wide or control characters.
- **Keys typed during the wait:** in 25 runs of up to 330 random keys, typed from the start until the strip had appeared, the screen ended just as it did when they were typed afterward.
- **Stepping against the list:** in five yards, with clock changes and high orbits, `v` and → came to exactly the list's 782 parts, under the same nights. Going back with ← at the closest zoom gave the same passes.
- **Which night is tonight, and the dates:** at the home city of each of 418 zones, by the real clock, against a separate model. The 31 headings were right in each, across both clock changes and a leap day.
- **A crowded screen:** eight visible parts in the repeated hour, where the cut summary ends with `…`, and seven at widths down to 50. With 3,000 satellites, each key took at most 0.14 s.

## 2027-01-07, at 6eb6c49

Two small bugs, both in how a skyline line is read. None was found in the list, the passes or the screen.

### Bugs

**1. A height in a unit of length can still be taken for degrees.**
- Input: examples/backyard.txt with line 18 changed to `skyline 152 90 cm wall`, and `--from 2027-01-15 --list 1`.
- Right answer: a mistake on line 18 and exit code 1, as for `skyline 152 8 ft fence`. NOTES.md says that a name can't start with a unit of length, and rule 6 that a mistake is never guessed at.
- What it did: it took the wall to be 90° high, and printed the list with no warning. Tiangong's 05:40:14–05:41:35 is missing. `72 inches fence` does the same. Even m and ft get through in `8 m: fence`, `8 [m]`, `8 ft; fence` and `8 ft-high fence`.

**2. A second corner on a skyline line is dropped if it has a degree sign or a comma.**
- Input: examples/backyard.txt with lines 20 and 21 replaced by `skyline 232 24 262° 35° garage`, and `--from 2027-01-16 --list 1`.
- Right answer: a mistake on line 20 and exit code 1, as for `skyline 232 24 262 35 garage`. NOTES.md says that a name can't start with a number, or have a direction followed by one.
- What it did: it left out the garage's ridge with no warning. The ISS is listed from 18:53:58, though it's behind the garage until 18:54:38. `skyline 232 24 garage W 35, ridge` does the same.

### For the owner to decide

Each of these is deliberate or documented, but could hurt.
- **A whole day's part reads as no time at all.** With `location 78.2 15.6`, `zone Europe/Oslo` and `satellite GEO altitude=35786 inclination=0 node=0 phase=115 epoch=2027-01-01T00:00:00Z`, `--from 2027-12-20 --list 1` prints `11:57:36–11:57:36`. NOTES.md says which noon is meant. But the screen adds "Visible for 24h 0m 0s", and the list has nothing to tell it by. Should such a line name its weekdays?
- **One night's list takes as long as the month's.** For 9,000 low satellites on four cores, `--list 1` took 153 s and 551 MB, with no output meanwhile, and `--list 31` took 176 s. For 100 geostationary ones it took 13 s.
- **`skyline 152 8 foot fence` is read as 8°.** A test allows "foot" and "yard", for names such as "foot of the hill".
- **A download that's cut off between sets goes unnoticed.** If the cut takes the ISS's latest set, an older one serves. With only the older set of examples/sets.txt, 6 January's pass moves by 24 minutes. It's marked as rough there, but wouldn't be if the older set were within 7 days. Passing over a last title is settled.
- **The time zones' rules are those of the build.** Havana and Casablanca are an hour apart between the built-in 2026f rules and the 2025b ones. After such a change, an old build is an hour off with no warning, and README.md doesn't say so.

### What was tried
- **The list against a separate model** that looks at every second: three nights in each of 400 random yards, with walls, both poles, the date line, clock changes, `dark 0`, altitudes from 100 to 1,500,000 km, and followed sets with the strongest drag. In 371 yards, all 5,320 lines agreed in their times, places, order and warnings. The other 29 were in Havana or Casablanca, where the model had the older zone rules, so they weren't compared further.
- **The command line:** odd values of N, options in any order, the years 1 and 9998, files through links and pipes, the list piped back in, a full or closed output, and signals during the search.
- **Yards and downloads:** names with control characters and other scripts, text that resembles a unit, a corner or a set, odd epochs and zones, and downloads that were doubled, reversed, cut, empty, in HTML, in UTF-16 or with other line ends.
- **The screen:** 100 random keys in each of 80 of those yards, while resizing from 1×1 to 300×70, with no panic or hang. The strip and the arc were read by eye for rough passes and a polar night.
