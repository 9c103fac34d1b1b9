# Herds of the Former Sea

Six kinds of rusty trawler graze a dry seabed, each keeping to ground where the water would just
have cleared its keel. Over a sequence of PPM frames, laid out as a plate from a field guide, their
trails become the depth contours of the vanished sea. Saxaul takes root in the oldest furrows, and
the last plate adds the true shore in blue. The seabed is imagined, from a seed.

## Running it

    stet build                                # writes tmp/main
    tmp/main tmp/last --frames 1              # just the last plate, in a few seconds
    tmp/main tmp/plates                       # all 300 frames: plate-0001.ppm and on, 1.9 GB
    tmp/main - --seed 7 --frames 1200 | wc -c # another sea, as one stream for a video encoder

Frames are 1920 by 1080. `--frames` only chooses how often the story is pictured, so a seed always
ends on the same plate. The default seed is 1960. The exit code is 1 if the frames can't be written,
and 2 for a wrong option.

## What's proved

These hold for every seed. Most are about calls that return: indexes and arithmetic that aren't
proved safe are checked as the program runs, and would stop it.

**Hulls.** Each has a berth, a circle that holds it however it turns, with one stride to spare.

- No boat runs aground: the water was deeper than its keel at every point under it, even in the
  middle of a step.
- No point of ground is ever under two hulls.
- A step is refused only if it's longer than a stride, or would take the berth onto a shoal or
  against another. Nothing else that the fleet can do carries a hull farther than a stride.

The proofs stop at the berth. That a hull is drawn inside it is only tested.

**The salt.**

- The crust starts unmarked, and a story grazes it only by a boat's walking. A walk moves that one
  boat, by a stride at most, and marks the salt only inside its berth.
- Every mark is on ground where the kind whose color it has could have floated, in the seed's sea.
- A furrow keeps its color, whatever passes over it.

That nothing but grazing changes the salt, that a boat goes just one stride in a step, and that
grazing leaves any mark at all are only tested, at every step of the default seed.

**Saxaul.**

- The list of furrows has every furrow once, and nothing else, in the order they were cut. Each is
  dated by the step that cut it.
- A shrub stands in a furrow that has weathered for over 2,300 of the story's 4,500 steps, and no
  shrub roots in an older furrow than one that rooted before it.

That shrubs do come up, and that it's the very oldest furrows that get them, are only tested.

**The plates.**

- A frame draws the trails, the shrubs, the boats and the year once each, from the story as it then
  stands. The boats are the story's hulls, each drawn once. The background calls for the margin, and
  for the captions with the seed.
- Nothing else blends ink into a plate, and of those layers only the shore is given the seabed.
- The trails put ink only on pixels whose own salt has been marked.
- The last frame draws the shore, and no other frame calls for it.

The proofs stop at what each layer is given. Where it puts a boat, a shrub or a letter, its colors,
the order of the layers, and the bytes that are saved are only tested.

**The folder.** A file that's seen to be named `plate-N.ppm` is let through only if it's one of this
run's frames. The program changes files only by making folders and saving, so it deletes none.
Recognizing those names, and that the run then stops before it saves anything, are only tested.

## What's only tested

- **The picture matches the story.** Four plates of the default seed are read pixel by pixel. Every
  furrow in view is rust, unmarked salt is untouched, each boat and each grown shrub is where it
  stands, the margin and the captions are there, and only the last plate has the shore in blue.
- Every frame says that the seabed is imagined, a saved frame is the one that was drawn, and a seed
  repeats exactly.
- The blue line shows every shape of coast, down to an island of one pixel.
- The young follow their elders and make way for them, and a hungry herd moves on to fresh crust.
  Herds that meet in a neck get past each other, and a journey that a shoal blocks is given up.
- **The whole sea appears, and the herds keep moving.** test/inspection.stet watches a story from
  start to finish, and judges it by the seabed's own depths. The gate runs 14 seeds, and
  `sh slow/many_seas.sh` runs seeds 1 to 300 in five to ten minutes. Each sea has to meet these
  limits, and three of the 14 are held to closer ones.

| In each sea | Limit |
|-|-|
| each kind's contour, but for the creeks and hollows that NOTES.md lets off | 90% is shown |
| each kind's furrows | 95% are near its contour |
| the shore | 98% is within 15 pixels of a furrow |
| any part of the shore, and each harbor | within 25 pixels of a furrow |
| any boat, at any time in the story | 700 steps at most within a berth's width of one place |

**Not every seed meets them.** Of seeds 2001 to 2600, which the habits weren't tuned on, one
doesn't. In 2360, and in 1350 too, only 97.7% of the shore is within 15 pixels of a furrow.

No limit says how close the young keep to their elder. In about one sea in a hundred, a young boat
is over 200 pixels from it for more than 700 steps, as in seed 2030.

## The code

| In src/ | What it does |
|-|-|
| seabed, field | invents the sea, on a grid |
| fleet, crust, saxaul | holds the rules for hulls, marks and shrubs |
| species, pasture, boat, herd, story | gives the animals their habits, and runs them |
| frame, plate, chart, shore, margin, profiles, captions | draws a plate; chart never sees the seabed |
| canvas, outline, lettering, glyphs | makes strokes, fills and letters |
