# Notes

## Open questions
None.

## Rules that must always hold
1. A satellite is called visible exactly when it's sunlit, above my skyline and in a dark enough sky.
2. A pass's times are right to the second, and zooming or scrolling never changes them.
3. A pass that crosses midnight is still one pass.
4. No pass of a night is missed, and none is counted twice in it.
5. However far I zoom out, the strip never hides a visible second, and never shows one that isn't there.
6. A mistake in my yard's file is pointed out, and never guessed at.
7. A row with no mark can be read straight off the ruler, and a row with an amount can be once I add it.
8. Each time given for a pass can mean only one second.
9. At any zoom, a selected pass that can be seen that night has some of its visible part on the screen.
10. A rough pass's times are never given without the warning, and no other pass gets it.
11. A followed satellite keeps every rule that a hand-written one does, however strong its drag.
12. A damaged or unsuitable set is pointed out, and never used.
13. The list has every visible second of its nights, and no others.
14. A skyline with three or more directions, listed counterclockwise, never has a wall read backward.
15. A skyline that's accepted has lost no corner or satellite into a name.

## Other rules

### The yard's file
- The yard is at sea level. With no skyline lines, its horizon is open.
- A direction can have two heights, and a third is a mistake. Two equal heights aren't a wall. 0 and 360 are one direction, so a step between them is no turn, and a list may end in the direction that it began. If a list both goes past a full turn and parts a wall's two lines, the line that's named is the one that goes past the turn.
- A letter of any script continues a skyline name's first run of letters, so "mélèze" doesn't start with the unit m.
- UTC suits any yard under its other names too, such as Etc/UTC. A zone that only agrees with it, such as GMT, is checked like any other.
- A hand-written orbit's altitude has to be from 100 to 1,500,000 km.
- A mistake in a download exits with 1, and one on the command line with 2. A mistake in the yard's file names that file if there's a download too, or if the line that can't be read has `catalog=` before any `#`.

### Downloads
- A line that starts with a 1 or a 2 and then a number, or has more than 34 digits, is a set's line, even if it's indented. Any other is a title, and is passed over even if no set follows it. Years 57 to 99 are 19xx.
- A catalog number's letter can be in either case. It isn't turned into digits, so A0001 isn't 100001.
- An unreadable epoch in any set of a followed number is a mistake, since that set may be the latest. Sets that share the latest epoch have to agree in their inclination, node, eccentricity, argument of perigee, mean anomaly, mean motion and drag figure, D. They may differ in the rest.
- In a chosen set, the epoch's day has to be in its year, the inclination from 0 to 180, and the other angles from 0 to 360. A figure that isn't used may be blank, but can't have a letter in it.
- A followed satellite's radius is the one at which n × (1 + ¾ J2 (R/a)² (3 cos² i − 1)) is its set's mean motion, and stays fixed. Its phase is the argument of perigee plus the mean anomaly, and is ahead by D × d² turns at d days from the epoch, before or after.

### Nights and passes
- A night has the date that's on the yard's calendar at the noon that begins it. Until sunrise, "tonight" is the night that began last evening.
- The noon between two nights is the yard's mean solar noon. A pass that's up in both, as in a polar winter, is shown under both, and the list gives each night just its own parts. A part that's cut at that noon counts as appearing there in the second night, and a visible time that ends at noon means the noon at the night's end.
- A pass of up to a day that's up at noon names the weekday of each of its times. A longer one is judged a night at a time for its zones too.
- The Earth's shadow is that of a sphere as wide as the equator.
- The time at which a satellite fades or sets is the first second without it. So a rough pass's warning, which gives the whole days at its farthest second, rounded down, doesn't count the second at which it sets.
- Each of a pass's times names its own zone if the clocks change during the pass, or if any of its times is shown twice, and its visible times can then take three lines. When the clocks go forward, the hour's times that are at both ends of a night count as shown twice, unless the pass names its weekdays. Otherwise only the summary's set names a zone, and its rise too if the zone was renamed in between. A zone that has the same name on both sides of a change is given as its offset, as in `UTC+4h`.

### The strip
- It starts with every pass shown, and the visible parts are the brightest. Daytime is hatched, and passes that are wholly within it are left out.
- On the night of a clock change, the ruler has a label at the change, and one before it. A label that's in the way is left out.
- A row's mark goes by just the times that are on the screen. It leaves out whole days, so a zone that only skips or repeats a date has none, and it gives an odd amount in full, as in `+44m30s`.
- A month with a clock change in it, or within about four hours of its first or last night, keeps room for its widest mark. A yard that follows a satellite keeps a column for `~`, and a line for the warning and for what `~` means. That room is kept whether or not they're showing.
- A zoomed view is centered on the middle of the selected pass's time in the night's hours. But if the pass is longer than the view and can be seen that night, it's centered on the longest visible part in that night, or the earliest on a tie.

### The arc
- Each column of the skyline is as high as the highest thing in it. So the edge of a visible part can be drawn over a roof.
- A label with no room is left out. Its moment is still in the list below.
- A rough pass's warning shares the separator's row.

### The list
- It takes a pass's weekdays, zones and warning from its arc, even if the part that calls for them isn't listed.
- A control character in a satellite's name is listed as �, so that it can't reach a printer.

### Keys
- The line that counts the satellites comes if the month isn't ready within half a second. From then on Ctrl-C or q ends the wait, even if it was typed earlier, and other keys are kept for the strip.
- Esc followed at once by another key is two keys, so Alt and a letter counts as Esc and that letter.
