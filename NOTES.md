# Notes

## Open questions
- The spec gives no length for the sequence. The default is 300 frames, which is 1.9 GB of PPM.
- "The chart must emerge solely from the animals' grazing" is read strictly: no harbor, island or
  depth is named or numbered on the plain, even on the last plate. The margin is the chart's key.
- The spec doesn't say how much of a contour may be missing, or how long a boat may be held up. Rule
  4 is read as 90% of each contour and 98% of the shore, with no boat held up for over 700 steps.
  A few seeds in a thousand still fall short of that. README.md names some.
- Must the young always keep up with their elder? Now and then one is cut off by a crowd or a shoal,
  and follows the shore alone for a long while. The alternative is to have it search for a way back.
- Should a run be allowed to replace an earlier one's frames? It is today, one frame at a time, so a
  run that's stopped or fails partway leaves its own first frames and the earlier sea's last ones.
  The alternatives are to refuse any folder that has frames, or to delete them first.

## Rules that must always hold
1. No boat ever crosses ground where it would have run aground.
2. Hulls never overlap.
3. The chart comes from grazing alone: the salt is marked only where a boat has been.
4. By the end, the trails are depth contours, and the whole sea can be read from them.
5. Saxaul takes root only in old furrows, the oldest first.
6. The true shore is shown on the last plate, and on no other.
7. Every plate says that the seabed is imagined, and a seed always gives the same plates.

## Other rules that a user would notice
- A folder's frames of the same names are replaced. If it holds any `plate-N.ppm` that the run
  wouldn't replace, the run is refused, so that a finished run leaves just one sequence. Nothing is
  deleted. Two runs at once in one folder aren't kept apart.
- Time passes more slowly in the early frames, so that the herds can be seen setting out.
- The skiffs' trail runs a little inside the blue line, since the whole hull has to clear the ground.
- A hollow that's too small to feed a herd of some kind gets no contour at that depth, and nor does
  a creek that's too narrow for two of that kind to pass.
- The young stand aside for their elder, and back away while it's held up.
- In a deadlock, the boat that was launched later backs off. Great ships and elders come first.
- A herd that's crossing to fresh crust leaves only a faint line, and doesn't recolor a furrow.
- Boats pass over saxaul without harming it.
