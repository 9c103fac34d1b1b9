# Notes

## Open questions
- The spec gives no length for the sequence. The default is 300 frames, which is 1.9 GB of PPM.
- "The chart must emerge solely from the animals' grazing" is read strictly: no harbor, island or
  depth is named or numbered on the plain, even on the last plate. The margin is the chart's key.

## Rules that must always hold
1. No boat ever crosses ground where it would have run aground.
2. Hulls never overlap.
3. The chart comes from grazing alone: the salt is marked only where a boat has been.
4. By the end, the trails are depth contours, and the whole sea can be read from them.
5. Saxaul takes root only in old furrows, the oldest first.
6. The true shore is shown on the last plate, and on no other.
7. Every plate says that the seabed is imagined, and a seed always gives the same plates.
