# Notes

## Open questions
None.

## Rules that must always hold
1. A satellite is called visible exactly when it's sunlit, above my skyline and in a dark enough sky.
2. A pass's times are right to the second, and zooming or scrolling never changes them.
3. A pass that crosses midnight is still one pass.
4. No pass of a night is missed, and none is counted twice in it.
5. However far I zoom out, the strip never hides a visible second, and never shows one that isn't there.
6. A mistake in my yard's file is pointed out, and never guessed at.
7. A row with no mark can be read straight off the ruler, and a row with an amount can be once I add it.
8. Each time given for a pass can mean only one second.
9. At any zoom, a selected pass that can be seen that night has some of its visible part on the screen.
10. A rough pass's times are never given without the warning, and no other pass gets it.
11. A followed satellite keeps every rule that a hand-written one does, however strong its drag.
12. A damaged or unsuitable set is pointed out, and never used.
13. The list has every visible second of its nights, and no others.
14. A skyline with three or more directions, listed counterclockwise, never has a wall read backward.
15. A skyline that's accepted has lost no corner or satellite into a name.

## Other rules
- Skyline heights are angles, in degrees above the horizon.
- The sky is dark enough once the Sun is 6° below the horizon, unless the yard's file gives another depth.
- A pass that only twilight hides has a color of its own.
- The strip starts with every pass, with the visible parts brightest, and a key hides the rest.
- The Earth's shadow is that of a sphere as wide as the equator.
- The search leaps over the time when a satellite is down, since looking at every second takes four times as long.
- A night has its evening's date (the one on the yard's calendar at the solar noon before it), and lists the passes that are up between sunset and sunrise. Daytime is hatched, and passes that are wholly within it are left out.
- Until sunrise, "tonight" is the night that began last evening.
- Nights divide at the yard's mean solar noon. A pass that's up in two nights, as in a polar winter, is listed under both.
- If a pass of up to a day is up at that noon, each of its times names its weekday.
- A pass of more than a day is described a night at a time, from noon to noon, and is judged that way for zones and for roughness too. A visible time that ends at noon means the noon at the night's end.
- The rows line up by the Sun, and the ruler gives the selected night's clock times. A row whose times on the screen differ from those is marked with what to add, or with `*` if that changes along the row.
- On the night of a clock change, the ruler has a label at the change, and one before it. A label that's in the way is left out.
- A mark leaves out whole days, so a zone that only skips or repeats a date has none. An odd amount is given in full, as in `+44m30s`.
- A month with a clock change in it, or within about four hours of its first or last night, keeps room for its widest mark, whether or not one is showing.
- A zoomed view is centered on the middle of the selected pass's time in the night's hours. But if the pass is longer than the view and can be seen that night, it's centered on the longest visible part in that night, or the earliest on a tie. No key pans.
- If several things hide a satellite, the skyline counts first, then the shadow, and then twilight.
- A column takes the best sight of any satellite at any second in it.
- The time at which a satellite fades or sets is the first second without it.
- If the clocks change during a pass, or any of its times is one that they show twice, each of its times names its own zone, and its visible times can take three lines. Otherwise only its set names one, and its rise too if the zone was renamed in between.
- When the clocks go forward, noon to noon has an hour's times at both of its ends. Those count as shown twice, unless they name their weekday.
- If a zone has the same name on both sides of a change, its offset is given instead, as in `UTC+4h`.
- On the arc, each column of the skyline is as high as the highest thing in it. So the edge of a visible part can be drawn over a roof.
- A label with no room on the arc is left out. Its moment is still in the list below.
- If the month isn't ready within half a second, a line counts the satellites that are done. From then on Ctrl-C or q ends the wait, even if it was typed earlier, and other keys are kept for the strip.
- Esc followed at once by another key is two keys, so Alt and a letter counts as Esc and that letter.
- UTC suits any yard under its other names too, such as Etc/UTC. A zone that only agrees with it, such as GMT, is checked like any other.
- The yard is at sea level. With no skyline lines, its horizon is open.
- A direction can have two heights, and a third is a mistake. 0 and 360 are one direction, and if both are given, 360 is the wall's west side.
- Two equal heights in one direction aren't a wall. A list may end in the direction that it began, and a step between 0 and 360 is no turn.
- If a skyline goes past a full turn and parts a wall's two lines as well, the line that's named is the one that goes past the turn.
- A letter of any script continues a skyline name's first run of letters, so "mélèze" doesn't start with the unit m.
- An orbit's altitude has to be from 100 to 1,500,000 km.
- A followed satellite's radius is the one at which n × (1 + ¾ J2 (R/a)² (3 cos² i − 1)) is its set's mean motion, and stays fixed. Its phase is the argument of perigee plus the mean anomaly, and is ahead by D × d² turns at d days from the epoch, before or after.
- A catalog number's letter can be in either case. It isn't turned into digits, so A0001 isn't 100001.
- In a download, a line that starts with a 1 or a 2 and then a number, or has more than 34 digits, is a set's line, even if it's indented. Any other is a title, and is passed over even if no set follows it. Years 57 to 99 are 19xx.
- An unreadable epoch in any set of a followed number is a mistake, since that set may be the latest.
- Sets that share the latest epoch have to agree in their inclination, node, eccentricity, argument of perigee, mean anomaly, mean motion and D. They may differ in the rest.
- In a chosen set, the epoch's day has to be in its year, the inclination from 0 to 180, and the other angles from 0 to 360. A figure that isn't used may be blank, but can't have a letter in it.
- A rough pass's warning gives the whole days, rounded down, at its farthest second. The second at which it sets isn't one of its own.
- A yard that follows a satellite keeps a column for `~`, and a line for the warning and for what `~` means, whether or not they're showing. On the arc, the warning shares the separator's row.
- In the list, a pass that's up in two nights gives each just its own parts. One that's visible across the noon between them is cut there, and counts as appearing at that noon in the second.
- The list takes a pass's weekdays, zones and warning from its arc, even if the part that calls for them isn't listed. A part from noon to noon names its weekdays regardless. The warning follows the name, on each of the pass's lines.
- A control character in a satellite's name is listed as �, so that it can't reach a printer.
- A mistake in the yard's file or a download exits with 1, and one on the command line with 2. The yard's file is named if there's a download too, or if the line has `catalog`.
