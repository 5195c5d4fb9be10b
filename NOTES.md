# Notes

## Open questions
- **Are skyline heights angles?** The spec says "heights by compass direction". They're taken as degrees above the horizon, since a height in meters would need a distance too.
- **How dark is dark enough?** The Sun has to be 6° below the horizon, unless the yard's file gives another depth.
- **What color is a pass that only twilight hides?** It isn't blocked, shadowed or visible, so it has a fourth color.
- **Does the strip show only the visible parts, or every pass?** The spec says both. It starts with every pass, with the visible parts brightest, and a key hides the rest.

## Rules that must always hold
1. A satellite is called visible exactly when it's sunlit, above my skyline and in a dark enough sky.
2. A pass's times are right to the second, and zooming or scrolling never changes them.
3. A pass that crosses midnight is still one pass.
4. No pass is missed, and none is counted twice.
5. However far I zoom out, the strip never hides a visible second, and never shows one that isn't there.
6. A mistake in my yard's file is pointed out, and never guessed at.
