# Reviews

## 2027-01-07, at c337c8a: no bug found

### What was tried
- **Credits.** Every letter, digit and mark, looked at on a plate. Empty, too wide, not UTF-8, given
  twice, and text that looks like an option. Without a credit, nine frames of two seeds, whole and
  close, had the same checksums as the build from before `--credit`.
- **Shots.** `--list` agreed with an exact model of the ticket on 400 random films (47,958 frames).
  Odd line ends, huge numbers, and the program's own output as shots. Close views of the corners in
  three seeds, and all 1,800 frames of film.txt, were drawn without a panic.
- **Seas.** Seeds 5001 to 6008 were run to the end and inspected. None panicked, each had all six
  kinds and three harbors, and only 5293 missed a limit. The least and greatest seeds run too.
- **Folders.** A linked folder, names that aren't UTF-8, a folder in a frame's place, and a full or
  closed output. A frame that's a link stops the run with 1, and what it points to is left alone.

### Gaps for the owner to decide
README.md or NOTES.md allows each of these, so none is counted as a bug.

1. **Two runs at once in one folder mix their frames, and both exit with 0.** With the shot
   `150 1 1 whole`, one run with `--credit A` and one with `--credit B` left 147 frames of one and 3
   of the other. In a film, the wrong credit would flash by. Only NOTES.md warns of it. Should the
   second run be refused?
2. **A slow `follow` judders.** In `300 2 3 follow skiff 8`, a year in ten seconds, the view stands
   still for about four frames and then jumps by about 6 pixels on the screen. The ticket for films
   asked for no judder, but also for whole steps, and README.md suggests 76 frames to a year.
   Should the view move between steps?
3. **A boat can be stuck for nearly half the story.** With `--seed 5293`, a launch circles on the
   spot from year 32 to the end, and another is held up nearby from year 45. The shot
   `1 60 60 at 1130 840 8` shows the ring that it wears. That's 2,060 steps against a limit of 700.
   Rule 4 lets a few seeds miss, but README.md's examples are all near misses. Is this one allowed?
4. **A credit can deny that the seabed is imagined, and still drop the note that says it is.**
   `--credit "A myth: this seabed is imagined. It is a real survey."` leaves no note above the
   plain. It takes a user who means to, and it goes with the open question in NOTES.md.

The gaps that the owner has already settled are as described. A killed run left 3 new frames and 9
old ones, seeds 1350 and 2360 show 97.7% of the shore, and seed 2030 has its stray.

## 2027-01-07, at e5a8fac: one bug, of speed

This second review looked where the first didn't. It found no wrong frame, lost data or panic.

### Bug: a held picture takes minutes, where seconds would do
**Input.** A file with either shot below, run as `tmp/main - --shots FILE | wc -c` on four idle
cores. The ticket for films asks to rest on the last plate, "however long it's held".

| Shot | In the film | The program took | One frame, then `cat` for each copy |
|-|-|-|-|
| `600 60 60 at 570 790 6` | 20 s on a harbor | 190 s | 8 s |
| `1800 60 60 whole` | a minute on the last plate | 165 s | 20 s |

**The right answer** is the same bytes in about the time of the last column, since the step and the
view never change. In like holds of 300 and 900 frames, every frame had the same checksum.

**What it did.** The frames were right, but the time grew by 0.3 s for each repeat of the close
view, and by 0.09 s for each of the whole plate. film.txt holds that plate for just 180 frames.

### What was tried
- **Stops and changes during a run.** INT, TERM, HUP and KILL left only whole frames, and sometimes
  a hidden file, which a rerun removed. A folder that's moved or deleted, or a limit on file size,
  stops the run with 1. If a new folder takes its place, the rest of the frames go there, with 0.
- **Files and pipes.** A backup made of hard links is left alone, and a replaced frame keeps its
  mode. A reader of the frames and a writer of the shots each stalled for 40 s, and nothing was
  lost. About 30 odd folder paths, shots through links, and odd spellings of options and seeds.
- **Size.** Memory stayed under 150 MB in holds of up to 900 frames. 500,000 shots are listed in a
  second. A film had the same checksum on one, two, three and four cores.
- **Close views.** In 530 frames of random shots and glides, in 12 random seas, nothing crossed the
  border and nothing was blue before step 4500. Each kind's deck, a harbor's shore and the start of
  a glide were looked at. In seeds 1 to 30, `follow` meets the limits that README.md gives for 1960.
- **Credits.** The longest accepted runs of ten characters are centered, and their ink is within a
  pixel of the plain's width.
- **Seeds that a person might choose.** 1,286 were run to the end and inspected: 1900 to 2000, each
  date of 2027 as YYYYMMDD, 301 to 800, -1 to -300, and a few favorites. None panicked, and each had
  six kinds, three harbors and over 200 shrubs, and met every limit on the chart.

### A gap for the owner to decide
**The boat that a film follows can be the one that's stuck.** This adds to gap 3 above. Five of the
1,286 seeds hold a boat in one place for over 700 steps: 20270816 (2,630 steps), 471 (1,640), -229
(1,310), -214 (960) and -72 (760). Rule 4 allows that many, but none is named in README.md, and the
program gives no warning.

In 471 and -229 it's an elder that `follow` takes. With `--seed 471`, the shot
`1680 38 60 follow sturgeon 8` circles a ring about 20 pixels of a whole plate across, from year 38
to the end. With `--seed 20270816`, `1 59 59 at 831 369 6` shows a mother ship on a ring that it has
circled since year 25. Should a limit on how long a boat is stuck hold for every seed?
