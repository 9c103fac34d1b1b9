#!/bin/sh
# Checks the frames of a plain sequence, which has no shots.
set -e

# A folder gets the same frames as a pipe. An old frame is replaced, and other files are left alone.
mkdir three
echo stale > three/plate-0002.ppm
echo mine > three/notes.txt
"$PROGRAM" three --frames 3
test "$(ls three | wc -l)" -eq 4
test "$(cat three/notes.txt)" = mine
test "$(cat three/*.ppm | cksum)" = "$("$PROGRAM" - --frames 3 | cksum)"

# The last plate depends on the seed, and not on the number of frames.
"$PROGRAM" - --frames 1 | cmp - three/plate-0003.ppm
"$PROGRAM" other --frames 1 --seed -5
if cmp -s other/plate-0001.ppm three/plate-0003.ppm; then
  echo "two seeds gave the same sea"
  exit 1
fi
