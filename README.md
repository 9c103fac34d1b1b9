# Herds of the Former Sea

This command draws a vanished sea, as a sequence of plates from a field guide. Six kinds of rusty
trawler graze a dry seabed, and each keeps to ground where the water would just have cleared its
keel. Over sixty years their trails become the sea's depth contours, and saxaul shrubs take root in
the oldest of them. The last plate adds the true shore in blue. The seabed is imagined, from a
number called the seed. You can make one plate to look at, or the frames of a film.

## Drawing your first plate

Run these in the project's folder. The first builds the program as tmp/main, and the second takes a
few seconds to draw the story's last plate.

    stet build
    tmp/main tmp/last --frames 1

To look at the plate, open tmp/last/plate-0001.ppm in a viewer that reads PPM pictures, such as
GIMP, Preview on a Mac, or IrfanView on Windows. A web browser won't show it. You should see a white
plain with rings of rust inside a blue shore, and the six kinds of boat in the margins.

## The words used here

- The **plain** is the salt flat inside a plate's border. Distances on it are in pixels of a plate
  that shows all of it, which makes it 1280 by 840.
- The **story** is all that happens in one sea. It runs in **steps**, from 0 to 4500, which the
  captions show as the years 1 to 60.
- A **herd** is a few boats of one kind that walk in file. The **elder** leads, and the **young**
  follow its trail.
- A boat's **lane** is the line that it grazes, just clear of the ground that's too shallow for it.
- A **furrow** is salt that has been well rusted by passing boats.
- A **stride** is the farthest that a boat can move in a step, which is one pixel.
- A **berth** is a circle that holds a hull however it turns, with a stride to spare. Ground that's
  two berths wide is as wide as two of those circles.
- A **shot** is a run of a film's frames, with the years that it covers and the view that it takes.
- A **credit** is a line of your own at the foot of each plate.

## Drawing the whole story

The first argument is a folder for the frames, or `-` to send them one after another to standard
output, as a video encoder would want them. Each frame is 1920 by 1080, and takes 6 MB.

    tmp/main tmp/plates                      # 300 frames, from plate-0001.ppm on
    tmp/main tmp/other --seed 7 --frames 20  # another sea, in fewer frames

The default seed is 1960. `--frames` only chooses how often the story is pictured, so a seed always
ends on the same plate.

The exit code is 2 for a wrong option, a bad credit, a bad shot or a file with no shots. It's 1 if
the shots can't be read, the folder is refused or the frames can't be written.

**A folder holds one sequence.** Its frames of the same names are replaced. If it holds any
`plate-N.ppm` that the run wouldn't replace, that's a leftover frame, and the run is refused.

**A folder takes one run at a time.** While one is writing to it, another is refused as `in use`, by
whatever path it names the folder, and changes nothing. The folder is free as soon as the run ends,
even if it's killed. On a network drive, only runs on the same machine may be kept out.

**Stopping a run can mix two sequences.** A run replaces a folder's frames one at a time, so if it's
stopped or fails partway, the folder has its first frames and the earlier run's last ones. Use a new
folder to keep them apart.

## Cutting a film

With `--shots FILE` in place of `--frames`, you choose what each frame shows. This is film.txt, a
film of the default sea that lasts a minute at 30 frames a second:

    # The empty plain, and down to a herd of skiffs as it leaves its harbor.
     60  1  1 whole
     60  1  1 follow skiff 8 glide
    306  1  5 follow skiff 8

    # Out to the deeps, to graze with the mother ships.
     76  5  6 follow mother 3 glide
     76  6  7 follow mother 7 glide
    229  7 10 follow mother 7

    # The years pass, and the trails become contours.
    120 10 14 whole glide
    210 14 40 whole

    # Back to the harbor, where saxaul is coming up in the first furrows.
     90 40 43 at 570 790 6 glide
    240 43 55 at 570 790 6

    # Pull back to the whole sea, and rest on its shore.
    153 55 60 whole glide
    180 60 60 whole

It takes about four minutes to draw on four cores. You can send it to a folder, where its 1,800
frames take 11 GB, or straight to an encoder such as ffmpeg, if you have one:

    tmp/main tmp/film --shots film.txt
    tmp/main - --shots film.txt |
      ffmpeg -f image2pipe -c:v ppm -framerate 30 -i - -crf 16 -pix_fmt yuv420p tmp/herds.mp4

Each line is a shot, `FRAMES FROM TO VIEW [glide]`, in words separated by spaces or tabs. Blank
lines, and those that start with `#`, are skipped.

FRAMES is 1 to 100000. FROM and TO are years, 1 to 60, which may be skipped or held but never run
backward. A year stands for the first of the story's steps, 0 to 4500, whose caption shows it, and
frame k of N shows the step k/N of the way from FROM's to TO's, rounded down. Only step 4500, which
is year 60, has the blue shore.

| VIEW | What's seen |
|-|-|
| `whole` | the whole plain |
| `at X Y ZOOM` | centered on that point of a whole plate, with X from 320 to 1599 and Y from 122 to 961 |
| `follow KIND ZOOM` | centered on an elder of that kind: `skiff`, `launch`, `seiner`, `common`, `sturgeon` or `mother`. The kind must live in that sea |

ZOOM is 1 to 8. The view is 1280/ZOOM by 840/ZOOM, slid just enough to lie within the plain. With
`glide`, it moves evenly from the previous shot's last view, or from the whole plain if there's
none.

Boats move only from one step to the next, and a year is about 76 steps. So a close shot is
smoothest with a whole number of steps to a frame, such as 76 or 38 frames to a year.

A frame with the same step and view as the one before isn't drawn again, so a hold costs only the
writing. Each frame is still a file of its own.

`--list`, with or without shots, draws nothing and touches no folder, though it needs a folder's
name or `-` like any run. It prints each frame's number, year and step, and then its view's left,
top, width and height on a whole plate, rounded:

    tmp/main - --shots film.txt --list

## Adding a credit

`--credit TEXT` sets your own line as the small print at the foot of every frame, in place of the
one about the seed and the Aral Sea. An empty TEXT leaves the foot blank.

    tmp/main tmp/film --shots film.txt --credit "Made for the museum's open day (2027)."

TEXT may have A to Z in either case, digits, spaces and `. , : - ' ( )`. Spaces at its ends are
dropped. It's refused, even with `--list`, if it has any other character, or if it would be wider
than the plain's 1280 pixels, which hold about 170 characters of ordinary prose.

**Every plate still says that the seabed is imagined.** With any credit, whatever its words, "This
seabed is imagined." is set in small print above the plain, on the right. So yours needn't say it.

## What's proved

`stet prove` shows that these hold for every seed. They don't rule out a crash: an index or a sum
that isn't proved safe is checked as the program runs, and would stop it. The next section says what
each of them leaves to the tests.

**Hulls**

- No boat runs aground: the water was deeper than its keel at every point under it, even in the
  middle of a move.
- No point of ground is ever under two hulls.
- No move carries a hull farther than a stride. One within a stride is refused only if it would take
  the berth onto a shoal or against another berth.

**The salt**

- The salt starts unmarked, and is grazed only when a boat moves. A move shifts no other boat, and
  marks the salt only inside that boat's berth.
- Every mark is on ground where the kind whose color it has could have floated.
- A furrow keeps its color, whatever passes over it.

**Saxaul**

- Every furrow is recorded once, in order, with the step that cut it.
- A shrub stands in a furrow that has weathered for over 2,300 steps.
- Shrubs root in order of their furrows' age, the older first.

**The plates**

- A plate is drawn in layers. The trails, the shrubs, the boats and the year are each drawn once,
  from the story at the frame's step. Every boat is drawn once, and all the layers on the plain are
  given the same view.
- The shore is drawn at step 4500, and at no other. It's the only layer that's given the seabed.
- The only other layers are the background, with its margin and captions, and a close view's bare
  salt.
- In a whole view, the trails put ink only on pixels whose own salt has been marked. A close view
  smooths them, and inks a pixel only if a mark was found near it.

**Films**

- A list of shots that's accepted isn't empty, and its years never run backward.
- A year stands for the first step that has it, and frame k of N for the step k/N of the way through
  its shot. That's never before an earlier frame's step, and is 4500 only once the shot has got to
  year 60.
- Every view lies within the plain, and has its shape. One that's aimed at a point has its zoom's
  size, and is off center only as far as the plain's edge makes it.
- A glide's edges are exactly k/N of the way, and `--list` rounds to the nearest, halves up.
- A picture is drawn anew, on a clean background, unless it has the last one's step and view. If it
  has, nothing is drawn, and the last one's bytes are kept.

**Credits and refusals**

- The captions include your credit, or the seed's line if there's none. With any credit, they add
  "This seabed is imagined."
- Nothing is written or listed until the shots and any credit have been through their checks.

**Files**

- The program deletes no file. Besides reading, it only makes and locks folders, and saves, which
  replaces a file of that name.
- Reading the shots changes no file and takes no lock, and `--list` writes no frame.
- Nothing is saved until the run has locked a folder against other runs.
- A file that's recognized as a `plate-N.ppm` passes the folder's check only if this run has a frame
  of that name.

## What's only tested

`stet test --scripts` checks these on chosen seeds and inputs, so they might fail on others.

**Hulls.** Each hull is drawn inside its berth, at four zooms from 1 to 8.

**The salt.** At every step of the default seed, a boat goes just one stride. All through that
story, grazing does leave marks, and nothing else changes the salt.

**Saxaul.** Shrubs do come up, and it's the very oldest furrows that get them.

**The plates.** The proofs don't say where a layer puts anything, in what color or in what order,
nor how a close view finds the marks near a pixel. So the tests read the pixels.

- In four plates of the default seed, every furrow in view is rust, unmarked salt is untouched, each
  boat and each grown shrub is where it stands, and the margin and the captions are there. Only the
  last has the shore in blue.
- Three close views are read in the same way, and nothing in them crosses the border. Close salt and
  trails show no blocks, and the shore is two pixels wide.
- The blue line shows every shape of coast, down to an island of one pixel.
- The six rusts are easy to tell apart, in the key and in a trail, and darker with depth.
- Every frame says that the seabed is imagined, a saved frame is the one that was drawn, and a seed
  repeats exactly.

**Films**

- Your seed and shots reach the proved code unchanged. The right lines are accepted, their words are
  read rightly, and each frame is drawn and listed with its own shot's step and view.
- A step's whole view is the same plate, byte for byte, in a plain sequence, when it's held, and
  after close shots or a glide. So is a held close view, and 600 frames of it take little more
  computing than one.
- All through the default seed's story, a view that follows is within 2 pixels of its elder, and at
  a zoom of 8 its speed on the screen changes by less than a pixel a step.

**Credits and refusals**

- Your credit reaches the captions unchanged, and is lettered in full, just as the line that it
  replaces. The note that comes with it is set above the plain.
- A credit changes nothing inside the border, and the widest ones keep clear of all other lettering.
- The checks do refuse a bad shot or a bad credit.

**Files**

- Only frames are saved. Leftover frames are recognized by their names, and stop the run before it
  saves anything.
- The lock is on the frames' own folder, lasts for the whole run, and keeps another run out whenever
  it starts.

**The herds.** Nothing about their habits is proved.

- The young follow their elders and make way for them, and a hungry herd moves on to fresh crust.
- Herds that meet in a narrow neck get past each other, and a journey that a shoal blocks is given
  up.
- Herds of every kind and size move on from small bays, and none starts in a hollow that would hold
  it in one place.

**The whole sea appears, and the herds keep moving.** test/inspection.stet watches a story from
start to finish, and judges it by the seabed's own depths. The tests run 24 seeds, and `sh
slow/many_seas.sh` runs seeds 1 to 300 in five to ten minutes. Each of those seas has to meet the
limits below. Three of the 24 are held to closer ones, and so are the averages of another 18.

| In each sea | Limit |
|-|-|
| each kind's contour, but for the creeks and hollows that NOTES.md lets off | 90% is shown |
| each kind's furrows | 95% are near its contour |
| the shore | 98% is within 15 pixels of a furrow |
| any part of the shore, and each harbor | within 25 pixels of a furrow |
| any boat, at any time in the story | 700 steps at most in one place |

A boat counts as in one place for as long as it keeps to ground that's no more than two berths wide.
That takes in any ring within a berth's width of its middle.

**A few seeds miss a limit.** Seeds 1 to 300 meet them all, and of seeds 20001 to 21000, just four
miss one. These are the known misses, and all are accepted.

| Seed | Its miss |
|-|-|
| 20092, the worst | 79.8% of the mother ships' contour is shown, as one of their deeps is left half charted |
| 20329 | 85.2% of the mother ships' contour is shown |
| 20242 | 97.4% of the shore is within 15 pixels of a furrow |
| 1350 and 2360 | 97.7% of the shore is within 15 pixels of a furrow |
| 20843 | a mother ship takes 720 steps to get from end to end of a hollow that's just over two berths wide |

No limit says how close the young keep to their elder. In about three seas in a hundred, a young
boat is over 200 pixels from it for more than 700 steps, as in seed 2004.

## The code

NOTES.md has the rules that the code must keep, and the finer points of its behavior.

| In src/ | What it does |
|-|-|
| main | reads the options, and runs the command |
| album | keeps a folder to one run and one sequence |
| seabed, field | invents the sea, on a grid |
| fleet, crust, saxaul | holds the rules for hulls, marks and shrubs |
| species, pasture, boat, herd, story | gives the animals their habits, such as keeping to a lane, and runs them |
| haunt, departures | notices a boat that keeps to one place, and gets it out; `Herd.advance` ranks this with the other ways of getting unstuck |
| shots, film, camera, scout | reads the shots, and chooses each frame's step and view |
| frame, plate, margin, profiles, captions | lays out a plate, and puts its layers together |
| trails, chart, shore | draws the trails, the shrubs and boats, and the true shore |
| lens, salt, decks | magnifies a close view, and engraves its finer detail |
| canvas, outline, lettering, glyphs | makes strokes, fills and letters |
