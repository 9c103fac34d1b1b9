#!/bin/sh
# Checks the frames of films that are cut from shots.
set -e
. "$(dirname "$0")/helpers.sh"

"$PROGRAM" plain --frames 3

# A film has the same plates as a plain sequence, and holds the last one.
printf '1 1 1 whole\n2 60 60 whole\n' > held.txt
"$PROGRAM" held --shots held.txt
test "$(ls held | wc -l)" -eq 3
cmp held/plate-0001.ppm plain/plate-0001.ppm
cmp held/plate-0002.ppm plain/plate-0003.ppm
cmp held/plate-0003.ppm plain/plate-0003.ppm

# Neither close shots nor the way to a whole view change what it shows.
printf '1 1 30 follow launch 8\n1 60 60 at 400 900 1\n1 60 60 at 520 780 7\n2 60 60 whole glide\n' > close.txt
"$PROGRAM" close --shots close.txt
cmp close/plate-0002.ppm plain/plate-0003.ppm
cmp close/plate-0005.ppm plain/plate-0003.ppm

# Bad shots make no folder.
echo '1 2 1 whole' > bad.txt
expect_refusal 2 'line 1' "$PROGRAM" refused --shots bad.txt
test ! -e refused

# Close views of other seas are drawn and saved without a crash. These two are of places where boats
# are apt to circle, but it's seas.stet that checks that the boats move on.
draws_one_frame() {
  echo "$2" > one.txt
  "$PROGRAM" other --seed "$1" --shots one.txt
  test "$(cat other/* | wc -c)" -eq $frame_bytes
}
draws_one_frame 471 '1 40 40 at 870 432 8'
draws_one_frame 20270816 '1 59 59 at 831 369 6'
