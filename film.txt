# The empty plain, and down to a herd of skiffs as it leaves its harbor.
 60  1  1 whole
 60  1  1 follow skiff 8 glide
306  1  5 follow skiff 8

# Out to the deeps, to graze with the mother ships.
 76  5  6 follow mother 3 glide
 76  6  7 follow mother 7 glide
229  7 10 follow mother 7

# The years pass, and the trails become contours.
120 10 14 whole glide
210 14 40 whole

# Back to the harbor, where saxaul is coming up in the first furrows.
 90 40 43 at 570 790 6 glide
240 43 55 at 570 790 6

# Pull back to the whole sea, and rest on its shore.
153 55 60 whole glide
180 60 60 whole
