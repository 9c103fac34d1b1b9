# Reviews

## 2027-01-07, at c337c8a: no bug found

### What was tried
- **Credits.** Every letter, digit and mark, looked at on a plate. Empty, too wide, not UTF-8, given
  twice, and text that looks like an option. Without a credit, nine frames of two seeds, whole and
  close, had the same checksums as the build from before `--credit`.
- **Shots.** `--list` agreed with an exact model of the ticket on 400 random films (47,958 frames).
  Odd line ends, huge numbers, and the program's own output as shots. Close views of the corners in
  three seeds, and all 1,800 frames of film.txt, were drawn without a panic.
- **Seas.** Seeds 5001 to 6008 were run to the end and inspected. None panicked, each had all six
  kinds and three harbors, and only 5293 missed a limit. The least and greatest seeds run too.
- **Folders.** A linked folder, names that aren't UTF-8, a folder in a frame's place, and a full or
  closed output. A frame that's a link stops the run with 1, and what it points to is left alone.

### Gaps for the owner to decide
README.md or NOTES.md allows each of these, so none is counted as a bug.

1. **Two runs at once in one folder mix their frames, and both exit with 0.** With the shot
   `150 1 1 whole`, one run with `--credit A` and one with `--credit B` left 147 frames of one and 3
   of the other. In a film, the wrong credit would flash by. Only NOTES.md warns of it. Should the
   second run be refused?
2. **A slow `follow` judders.** In `300 2 3 follow skiff 8`, a year in ten seconds, the view stands
   still for about four frames and then jumps by about 6 pixels on the screen. The ticket for films
   asked for no judder, but also for whole steps, and README.md suggests 76 frames to a year.
   Should the view move between steps?
3. **A boat can be stuck for nearly half the story.** With `--seed 5293`, a launch circles on the
   spot from year 32 to the end, and another is held up nearby from year 45. The shot
   `1 60 60 at 1130 840 8` shows the ring that it wears. That's 2,060 steps against a limit of 700.
   Rule 4 lets a few seeds miss, but README.md's examples are all near misses. Is this one allowed?
4. **A credit can deny that the seabed is imagined, and still drop the note that says it is.**
   `--credit "A myth: this seabed is imagined. It is a real survey."` leaves no note above the
   plain. It takes a user who means to, and it goes with the open question in NOTES.md.

The gaps that the owner has already settled are as described. A killed run left 3 new frames and 9
old ones, seeds 1350 and 2360 show 97.7% of the shore, and seed 2030 has its stray.
