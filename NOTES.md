# Notes

## Rules that must always hold
1. No boat ever crosses ground where it would have run aground.
2. Hulls never overlap, at any zoom.
3. The chart comes from grazing alone, at any zoom: the salt is marked only where a boat has been.
   No harbor, island or depth is named or numbered on the plain. The margin is the chart's key.
4. By the end, the trails are depth contours, and the whole sea can be read from them. That means
   the limits in README.md. A few seeds in a thousand may just miss one, but in no sea may a boat
   circle in one place for over 700 steps.
5. Saxaul takes root only in old furrows, the oldest first.
6. The true shore is shown on the last plate, which is step 4500 however long it's held. No frame
   of an earlier step shows it.
7. Every plate says that the seabed is imagined: at its foot without a credit, and above the plain
   with any credit, whatever its words. A seed and a credit always give the same plates.
8. Shots choose only what is seen. A seed's step has the same boats, trails and shrubs in every
   film. A frame has the same bytes whether it's drawn alone, held, or reached by any other shots.
9. A view lies within the plain, and nothing in it spills over the border.
10. A film's years never run backward, and a bad list of shots is refused before anything is written
    or listed.
11. A credit changes nothing inside the border, and never runs into other lettering. It's never
    shrunk, wrapped or cut short, and a bad one is refused before anything is written or listed.
12. One run at a time writes to a folder. When a run exits with 0, every frame that it leaves there
    is its own.

## Other rules that a user would notice
- A folder's frames of the same names are replaced. If it holds any `plate-N.ppm` that the run
  wouldn't replace, the run is refused, so that a finished run leaves just one sequence. Nothing is
  deleted.
- A bad option, credit or shot is reported before a folder that's in use. That comes before a kind
  that doesn't live in the sea, and before a leftover frame.
- A run whose folder is moved, removed or replaced stops with 1, and never writes to the new one.
- Without shots, time passes more slowly in the early frames, so that the herds can be seen setting
  out.
- A shot's numbers are digits alone, with no sign. A `#` after a shot doesn't start a comment.
- A file of shots may have CR LF line ends and a byte-order mark, and a comment may hold any bytes.
- `--list` still needs a FOLDER or `-`, and doesn't look at it.
- The argument after `--credit` is always its text, even if it starts with a dash.
- Only spaces are dropped from a credit's ends, so a tab or a line end there is refused. A credit
  with both faults is refused for its character, and is checked before the shots are read.
- `follow` takes the elder of the kind's largest herd, or the first such herd if there's a tie. The
  view is centered on its path, smoothed over the steps just before and after, so it depends on the
  step alone, and stands still while a year is held.
- The six rusts are easy to tell apart, and darker with depth.
- A boat that has kept for about five years to ground no wider than two berths, or 48 pixels if
  that's more, leaves it if there's a way, and doesn't graze as it goes. Others make way, and the
  first to tire goes first. An elder may be back on its next lap, so a small bay can still get a ring.
- Now and then a young boat is cut off by a crowd or a shoal, and follows the shore alone for a long
  while. It doesn't search for a way back.
- The skiffs' trail runs a little inside the blue line, since the whole hull has to clear the ground.
- A hollow that's too small to feed a herd of some kind, or where its lane would be no wider than two
  berths, gets no contour at that depth. Nor does a creek that's too narrow for two of that kind to
  pass. In a wider hollow with no way out, a herd goes round for the whole story.
- The young stand aside for their elder, and back away while it's held up.
- In a deadlock, the boat that was launched later backs off. Great ships and elders come first.
- A herd that's crossing to fresh crust leaves only a faint line, and doesn't recolor a furrow.
- Boats pass over saxaul without harming it.
