# Herds of the Former Sea

Six kinds of rusty trawler graze a dry seabed, each keeping to ground where the water would just
have cleared its keel. Over a sequence of PPM frames, laid out as a plate from a field guide, their
trails become the depth contours of the vanished sea. Saxaul takes root in the oldest furrows, and
the last plate adds the true shore in blue. The seabed is imagined, from a seed.

## Running it

    stet build                                # writes tmp/main
    tmp/main tmp/last --frames 1              # just the last plate, in a few seconds
    tmp/main tmp/plates                       # all 300 frames: plate-0001.ppm and on, 1.9 GB
    tmp/main - --seed 7 --frames 1200 | wc -c # another sea, as one stream for a video encoder

Frames are 1920 by 1080. `--frames` only chooses how often the story is pictured, so a seed always
ends on the same plate. The default seed is 1960. The exit code is 1 if the frames can't be written,
and 2 for a wrong option.

## What's proved

Each hull has a berth, a circle that holds it however it turns, with one stride to spare.

- No boat runs aground: the water was deeper than its keel at every point under it, even in the
  middle of a step.
- No point of ground is ever under two hulls.
- A step is refused only if it's longer than a stride, or would take the berth onto a shoal or
  against another.
- The crust starts unmarked. Grazing changes it only inside the grazer's berth, and so only where
  that boat could have floated.
- A shrub roots only in a listed furrow that has weathered for 2,300 of the story's 4,500 steps, and
  shrubs root in the order of that list. Listing the furrows as they're cut is only tested.
- The last frame draws the shore, and no other frame calls for it.

## What's only tested

- Each hull is drawn inside its berth.
- The trails end up as depth contours that show the whole sea, harbors included, and the herds are
  still moving. The tests run three seeds to the end.
- The young follow their elders, and a hungry herd moves on to fresh crust.
- Every frame says that the seabed is imagined, no frame but the last has any blue, and a seed
  repeats exactly.

Indexes and arithmetic that aren't proved safe are checked as the program runs.

## The code

| In src/ | What it does |
|-|-|
| seabed, field | invents the sea, on a grid |
| fleet, crust, saxaul | holds the rules for hulls, marks and shrubs |
| species, pasture, boat, herd, story | gives the animals their habits, and runs them |
| frame, plate, chart, shore, margin, profiles, captions | draws a plate; chart never sees the seabed |
| canvas, outline, lettering, glyphs | makes strokes, fills and letters |
