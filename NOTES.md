# Notes

## Rules that must always hold
1. No boat ever crosses ground where it would have run aground.
2. Hulls never overlap, at any zoom.
3. The chart comes from grazing alone, at any zoom: the salt is marked only where a boat has been.
   No harbor, island or depth is named or numbered on the plain. The margin is the chart's key.
4. By the story's last step, which is step 4500, the trails are depth contours, and the whole sea
   can be read from them. That means the limits in README.md. A few seeds in a thousand may miss
   one, as those in its table of misses do: the worst shows 79.8% of a contour, and one has a boat
   take 720 steps to cross a hollow. But in no sea may a boat circle in one place for over 700
   steps.
5. Saxaul takes root only in old furrows, the oldest first. A furrow is salt that's well rusted.
6. The true shore is shown in every frame of the last step, and in no other.
7. Every plate says that the seabed is imagined: at its foot without a credit, and above the plain
   with any credit, whatever its words.
8. A frame's bytes depend only on its seed, credit, step and view, whether it's drawn alone, held,
   or reached by any other shots. A seed's step has the same boats, trails and shrubs in every film.
9. A view lies within the plain, and nothing in it spills over the border.
10. A film's years never run backward.
11. A credit changes nothing inside the border, and never runs into other lettering. It's never
    shrunk, wrapped or cut short.
12. A bad credit or a bad list of shots is refused before anything is written or listed.
13. One run at a time writes to a folder, and nothing there is deleted. When a run exits with 0,
    every frame that it leaves there is its own.

## Other rules that a user would notice

### The command
- Of several faults, the one that's reported is the first of these: a wrong option, a bad credit,
  shots that can't be read or are badly written, a folder that's in use, a followed kind that
  doesn't live in the sea, and a leftover frame. But if a shot is badly written, the file's first
  faulty line is named, even if that line's fault is an absent kind.
- A folder that's in use is refused at once, without the seconds that it takes to work out a story.
- A run whose folder is moved, removed or replaced stops with 1, and never writes to the new one.
- A shot's numbers are digits alone, with no sign. A `#` after a shot doesn't start a comment.
- A file of shots may have CR LF line ends and a byte-order mark, and a comment may hold any bytes.
- The argument after `--credit` is always its text, even if it starts with a dash.
- A tab or a line end is refused even at a credit's ends. A credit that has a bad character and is
  also too wide is refused for its character.

### The frames
- Without shots, time passes more slowly in the early frames, so that the herds can be seen setting
  out.
- A herd's leader is its elder. `follow` takes the elder of the kind's largest herd, or of the first
  such herd if there's a tie. The view is centered on its path, smoothed over the steps just before
  and after, so it depends on the step alone, and stands still while a year is held.

### The herds
A boat's lane is the line along the shoals that it grazes. Its berth is a circle that holds its hull
however it turns, and lengths in berths count that circle's width. The young are the boats that
follow an elder.

- The skiffs' trail runs a little inside the blue line, since the whole hull has to clear the
  ground.
- A hollow that's too small to feed a herd of some kind, or where its lane would be no wider than
  two berths, gets no contour at that depth. Nor does a creek that's too narrow for two of that kind
  to pass. In a wider hollow with no way out, a herd goes round for the whole story.
- A herd that's crossing to fresh crust leaves only a faint line.
- The young stand aside for their elder, and back away while it's held up. In any other deadlock,
  the boat that was launched later backs off, and great ships and elders are launched first.
- A boat that has kept for about five years to ground no wider than two berths, or 48 pixels if
  that's more, leaves it if there's a way, and doesn't graze as it goes. Others make way, and the
  first to tire goes first. An elder may be back on its next lap, so a small bay can still get a
  ring.
- A young boat that's cut off by a crowd or a shoal follows the shore alone, and doesn't search for
  a way back.
- Boats pass over saxaul without harming it.
