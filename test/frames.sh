#!/bin/sh
# Runs the built program, $PROGRAM, in an empty folder.
set -e

frame_bytes=$((17 + 1920 * 1080 * 3))

# The whole default sequence, counted as it streams by.
test "$("$PROGRAM" - | wc -c)" -eq $((300 * frame_bytes))

# A folder gets the same frames as a pipe.
"$PROGRAM" three --frames 3
test "$(ls three | wc -l)" -eq 3
test "$(cat three/* | cksum)" = "$("$PROGRAM" - --frames 3 | cksum)"

# The last plate depends on the seed, and not on the number of frames.
"$PROGRAM" - --frames 1 | cmp - three/plate-0003.ppm
"$PROGRAM" other --frames 1 --seed -5
if cmp -s other/plate-0001.ppm three/plate-0003.ppm; then
  echo "two seeds gave the same sea"
  exit 1
fi
