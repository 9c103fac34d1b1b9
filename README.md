# Herds of the Former Sea

Six kinds of rusty trawler graze a dry seabed, each keeping to ground where the water would just
have cleared its keel. Over a sequence of PPM frames, laid out as a plate from a field guide, their
trails become the depth contours of the vanished sea. Saxaul takes root in the oldest furrows, and
the last plate adds the true shore in blue. The seabed is imagined, from a seed.

## Running it

    stet build                                # writes tmp/main
    tmp/main tmp/last --frames 1              # just the last plate, in a few seconds
    tmp/main tmp/plates                       # all 300 frames: plate-0001.ppm and on, 1.9 GB
    tmp/main - --seed 7 --frames 1200 | wc -c # another sea, as one stream for a video encoder

Frames are 1920 by 1080. `--frames` only chooses how often the story is pictured, so a seed always
ends on the same plate. The default seed is 1960. The exit code is 1 if the shots can't be read, the
folder is in use or the frames can't be written, and 2 for a wrong option, a bad credit, a bad shot,
or a file with no shots.

**A folder takes one run at a time.** While one is writing to it, another is refused as `in use`, by
whatever path it names the folder, and changes nothing. The folder is free as soon as the run ends,
even if it's killed. On a network drive, only runs on the same machine may be kept out.

A folder's frames of the same names are replaced. If it holds any `plate-N.ppm` that the run wouldn't
replace, that's a leftover frame, and the run is refused.

**Stopping a run can mix two sequences.** A run replaces a folder's frames one at a time, so if it's
stopped or fails partway, the folder has its first frames and the earlier run's last ones. Use a new
folder to keep them apart.

## Cutting a film

This is film.txt, a film of the default sea that lasts a minute at 30 frames a second:

    # The empty plain, and down to a herd of skiffs as it leaves its harbor.
     60  1  1 whole
     60  1  1 follow skiff 8 glide
    306  1  5 follow skiff 8

    # Out to the deeps, to graze with the mother ships.
     76  5  6 follow mother 3 glide
     76  6  7 follow mother 7 glide
    229  7 10 follow mother 7

    # The years pass, and the trails become contours.
    120 10 14 whole glide
    210 14 40 whole

    # Back to the harbor, where saxaul is coming up in the first furrows.
     90 40 43 at 570 790 6 glide
    240 43 55 at 570 790 6

    # Pull back to the whole sea, and rest on its shore.
    153 55 60 whole glide
    180 60 60 whole

It takes about four minutes to draw on four cores. Send it straight to an encoder, or to a folder,
where its 1,800 frames take 11 GB:

    tmp/main - --shots film.txt |
      ffmpeg -f image2pipe -c:v ppm -framerate 30 -i - -crf 16 -pix_fmt yuv420p tmp/herds.mp4
    tmp/main tmp/film --shots film.txt

`--shots FILE` takes the place of `--frames`. Each line is a shot, `FRAMES FROM TO VIEW [glide]`, in
words separated by spaces or tabs. Blank lines, and those that start with `#`, are skipped.

FRAMES is 1 to 100000. FROM and TO are years, 1 to 60, which may be skipped or held but never run
backward. A year stands for the first of the story's steps, 0 to 4500, whose caption shows it, and
frame k of N shows the step k/N of the way from FROM's to TO's, rounded down. Only step 4500, which
is year 60, has the blue shore.

| VIEW | What's seen |
|-|-|
| `whole` | the whole plain |
| `at X Y ZOOM` | centered on that point of a whole plate, with X from 320 to 1599 and Y from 122 to 961 |
| `follow KIND ZOOM` | centered on an elder of that kind: `skiff`, `launch`, `seiner`, `common`, `sturgeon` or `mother`. The kind must live in that sea |

ZOOM is 1 to 8. The view is 1280/ZOOM by 840/ZOOM, slid just enough to lie within the plain. With
`glide`, it moves evenly from the previous shot's last view, or from the whole plain if there's
none.

Boats move only from one step to the next, and a year is about 76 steps. So a close shot is
smoothest with a whole number of steps to a frame, such as 76 or 38 frames to a year.

A frame with the same step and view as the one before isn't drawn again, so a hold costs only the
writing. Each frame is still a file of its own.

`--list`, with or without shots, draws nothing and touches no folder, though it needs a FOLDER or
`-` like any run. It prints each frame's number,
year and step, and then its view's left, top, width and height on a whole plate, rounded:

    tmp/main - --shots film.txt --list

## Adding a credit

`--credit TEXT` sets your own line as the small print at the foot of every frame, in place of the
one about the seed and the Aral Sea. An empty TEXT leaves the foot blank.

    tmp/main tmp/film --shots film.txt --credit "Made for the museum's open day (2027)."

TEXT may have A to Z in either case, digits, spaces and `. , : - ' ( )`. Spaces at its ends are
dropped. It's refused, even with `--list`, if it has any other character, or if it would be wider
than the plain's 1280 pixels, which hold about 170 characters of ordinary prose.

**Every plate still says that the seabed is imagined.** With any credit, whatever its words, "This
seabed is imagined." is set in small print above the plain, on the right. So yours needn't say it.

## What's proved

These hold for every seed. They don't rule out a crash: an index or a sum that isn't proved safe is
checked as the program runs, and would stop it. That your seed, shots and credit reach the proved
code unchanged is only tested.

**Hulls.** A stride is the farthest that a boat can move at once, which is one pixel of a whole
plate. A hull's berth is a circle that holds it however it turns, with a stride to spare.

- No boat runs aground: the water was deeper than its keel at every point under it, even in the
  middle of a move.
- No point of ground is ever under two hulls.
- No move carries a hull farther than a stride. One within a stride is refused only if it would take
  the berth onto a shoal or against another berth.

That a hull is drawn inside its berth is only tested.

**The salt.**

- The salt starts unmarked, and is grazed only when a boat moves. A move shifts no other boat, and
  marks the salt only inside that boat's berth.
- Every mark is on ground where the kind whose color it has could have floated.
- A furrow, which is salt that has been well rusted, keeps its color whatever passes over it.

That nothing but grazing changes the salt, that a boat goes just one stride in a step of the story,
and that grazing leaves any mark at all are only tested, at every step of the default seed.

**Saxaul.**

- Every furrow is recorded once, in order, with the step that cut it.
- A shrub stands in a furrow that has weathered for over 2,300 of the story's 4,500 steps.
- Shrubs root in order of their furrows' age, the older first.

That shrubs do come up, and that it's the very oldest furrows that get them, are only tested.

**The plates.** A plate is drawn in layers. What's proved is which are drawn, and from what.

- The trails, the shrubs, the boats and the year are each drawn once, from the story at the frame's
  step. Every boat is drawn once, and all the layers on the plain are given the same view.
- The shore is drawn at step 4500, and at no other. It's the only layer that's given the seabed.
- The only other layers are the background, with its margin and captions, and a close view's bare
  salt.
- In a whole view, the trails put ink only on pixels whose own salt has been marked. A close view
  smooths them, and inks a pixel only if a mark was found near it. Finding those is only tested.

Where a layer puts a boat, a shrub or a letter, its colors, the order of the layers, that nothing
spills over the border, and the bytes that are saved are only tested.

**Films.**

- A list of shots that's accepted isn't empty, and its years never run backward.
- A year stands for the first step that has it, and frame k of N for the step k/N of the way through
  its shot. That's never before an earlier frame's step, and is 4500 only once the shot has got to
  year 60.
- Every view lies within the plain, and has its shape. One that's aimed at a point has its zoom's
  size, and is off center only as far as the plain's edge makes it.
- A glide's edges are exactly k/N of the way, and `--list` rounds to the nearest, halves up.
- A picture is drawn anew, on a clean background, unless it has the last one's step and view. If it
  has, nothing is drawn, and the last one's bytes are kept.
- `--list` writes no frame.

Which lines are accepted, how their words are read, where `follow` aims, and that each frame is
drawn and listed with the right shot's step and view are only tested.

**Refusals.** Nothing is written or listed until the film has been chosen and any credit has been
checked. That a bad shot or a bad credit is then refused is only tested.

**Credits.** The captions include your credit, or the seed's line if there's none. With any credit,
they add "This seabed is imagined." Where that's set, and that a caption is lettered in full, never
shrunk or cut short, are only tested.

**The folder.**

- The program deletes no file. It only makes and locks folders, and saves, which replaces a file of
  that name.
- Nothing is saved until the run has locked a folder against other runs.
- A file that's recognized as a `plate-N.ppm` passes the folder's check only if this run has a frame
  of that name.

Recognizing those names, that a failed check stops the run before it saves anything, and that only
frames are saved are only tested. So is that the lock is on the frames' own folder, lasts for the
whole run, and keeps another run out whenever it starts.

## What's only tested

- **The picture matches the story.** Four plates of the default seed are read pixel by pixel. Every
  furrow in view is rust, unmarked salt is untouched, each boat and each grown shrub is where it
  stands, the margin and the captions are there, and only the last plate has the shore in blue.
- **A close view shows the same story.** Three are read pixel by pixel in the same way, and nothing
  crosses the border. The salt and the trails show no blocks, the shore is two pixels wide, and each
  hull is inside its berth at four zooms from 1 to 8.
- **Shots choose only what is seen.** A step's whole view is the same plate, byte for byte, in a
  plain sequence, when it's held, and after close shots or a glide. So is a held close view, and
  600 frames of it take little more computing than one.
- All through the default seed's story, a view that follows is within 2 pixels of its elder on a
  whole plate, and its speed changes by less than a pixel a step at a zoom of 8.
- The six rusts are far apart to the eye, in the key and in a trail, and darker with depth.
- Every frame says that the seabed is imagined, a saved frame is the one that was drawn, and a seed
  repeats exactly.
- A credit is set just as the line that it replaces. It changes nothing inside the border, and the
  widest ones keep clear of all other lettering.
- The blue line shows every shape of coast, down to an island of one pixel.
- The young follow their elders and make way for them, and a hungry herd moves on to fresh crust.
  Herds that meet in a neck get past each other, and a journey that a shoal blocks is given up.
  Herds of every kind and size move on from small bays, and none starts in a hollow that would hold
  it in one place.
- **The whole sea appears, and the herds keep moving.** test/inspection.stet watches a story from
  start to finish, and judges it by the seabed's own depths. The gate runs 24 seeds, and
  `sh slow/many_seas.sh` runs seeds 1 to 300 in five to ten minutes. Each sea has to meet these
  limits, and three of the 24 are held to closer ones.

| In each sea | Limit |
|-|-|
| each kind's contour, but for the creeks and hollows that NOTES.md lets off | 90% is shown |
| each kind's furrows | 95% are near its contour |
| the shore | 98% is within 15 pixels of a furrow |
| any part of the shore, and each harbor | within 25 pixels of a furrow |
| any boat, at any time in the story | 700 steps at most within a berth's width of one place |

**Not every seed meets them.** Seeds 1 to 300 do. Seeds 20001 to 21000, which the habits weren't
tuned on, had five misses. One was mended, with no second run of the rest, and these remain:

| Seed | Its miss |
|-|-|
| 20092, the worst | 79.8% of the mother ships' contour is shown, as one of their deeps is left half charted |
| 20329 | 85.2% of the mother ships' contour is shown |
| 20242 | 97.4% of the shore is within 15 pixels of a furrow |
| 20843 | a mother ship takes 720 steps to get from end to end of a hollow that's just over two berths wide |

Seeds 1350 and 2360 show 97.7% of the shore. A boat counts as in one place for as long as it keeps
to ground that's no more than two berths wide, which takes in any ring within a berth's width of its
middle. That none stays too long is only tested, and isn't proved for every sea.

No limit says how close the young keep to their elder. In about three seas in a hundred, a young boat
is over 200 pixels from it for more than 700 steps, as in seed 2004.

## The code

| In src/ | What it does |
|-|-|
| seabed, field | invents the sea, on a grid |
| fleet, crust, saxaul | holds the rules for hulls, marks and shrubs |
| species, pasture, boat, haunt, herd, story | gives the animals their habits, and runs them |
| shots, film, camera, scout | reads the shots, and chooses each frame's step and view |
| frame, plate, chart, shore, margin, profiles, captions | draws a plate; chart never sees the seabed |
| lens, salt, trails, decks | magnifies a close view, and engraves its finer detail |
| canvas, outline, lettering, glyphs | makes strokes, fills and letters |
