#!/bin/sh
# Runs the built program, $PROGRAM, in an empty folder.
set -e

frame_bytes=$((17 + 1920 * 1080 * 3))

# The whole default sequence, counted as it streams by.
test "$("$PROGRAM" - | wc -c)" -eq $((300 * frame_bytes))

# A folder gets the same frames as a pipe. An old frame is replaced, and other files are left alone.
mkdir three
echo stale > three/plate-0002.ppm
echo mine > three/notes.txt
"$PROGRAM" three --frames 3
test "$(ls three | wc -l)" -eq 4
test "$(cat three/notes.txt)" = mine
test "$(cat three/*.ppm | cksum)" = "$("$PROGRAM" - --frames 3 | cksum)"

# The last plate depends on the seed, and not on the number of frames.
"$PROGRAM" - --frames 1 | cmp - three/plate-0003.ppm
"$PROGRAM" other --frames 1 --seed -5
if cmp -s other/plate-0001.ppm three/plate-0003.ppm; then
  echo "two seeds gave the same sea"
  exit 1
fi

# A credit goes to a pipe as to a folder, and even an empty one leaves the plain's rows alone.
"$PROGRAM" credited --frames 1 --credit ''
"$PROGRAM" - --frames 1 --credit '   ' | cmp - credited/plate-0001.ppm
plain_rows() { tail -c $(((1080 - 110) * 1920 * 3)) "$1" | head -c $((920 * 1920 * 3)) | cksum; }
test "$(plain_rows credited/plate-0001.ppm)" = "$(plain_rows three/plate-0003.ppm)"
test "$(cksum < credited/plate-0001.ppm)" != "$(cksum < three/plate-0003.ppm)"

# Any credit gets the same note above the plain, even one that denies it.
"$PROGRAM" denied --frames 1 --credit 'A myth: this seabed is imagined. It is a real survey.'
head_rows() { head -c $((17 + 110 * 1920 * 3)) "$1" | cksum; }
test "$(head_rows denied/plate-0001.ppm)" = "$(head_rows credited/plate-0001.ppm)"
test "$(head_rows denied/plate-0001.ppm)" != "$(head_rows three/plate-0003.ppm)"

# A credit that isn't UTF-8, or is about as long as an argument can be, makes no folder.
refuses_credit() {
  code=0
  "$PROGRAM" uncredited --credit "$1" 2> why.txt || code=$?
  test $code -eq 2
  grep -q -e "--credit $2" why.txt
  test ! -e uncredited
}
refuses_credit "$(printf 'Mus\351e')" 'has a character'
refuses_credit "$(head -c 130000 /dev/zero | tr '\0' g)" 'would be wider'

# A list makes no folder.
test "$("$PROGRAM" listed --list | wc -l)" -eq 300
test ! -e listed

# A film has the same plates as a plain sequence, and holds the last one.
printf '1 1 1 whole\n2 60 60 whole\n' > held.txt
"$PROGRAM" held --shots held.txt
test "$(ls held | wc -l)" -eq 3
cmp held/plate-0001.ppm three/plate-0001.ppm
cmp held/plate-0002.ppm three/plate-0003.ppm
cmp held/plate-0003.ppm three/plate-0003.ppm

# Neither close shots nor the way to a whole view change what it shows.
printf '1 1 30 follow launch 8\n1 60 60 at 400 900 1\n1 60 60 at 520 780 7\n2 60 60 whole glide\n' > close.txt
"$PROGRAM" close --shots close.txt
cmp close/plate-0002.ppm three/plate-0003.ppm
cmp close/plate-0005.ppm three/plate-0003.ppm

# The shots may come through a pipe, and bad ones make no folder.
test "$(cat held.txt | "$PROGRAM" - --shots /dev/stdin --list | wc -l)" -eq 3
echo '1 2 1 whole' > bad.txt
code=0
"$PROGRAM" refused --shots bad.txt 2> /dev/null || code=$?
test $code -eq 2
test ! -e refused

# Two close views of places where a boat once circled.
echo '1 40 40 at 870 432 8' > ring.txt
"$PROGRAM" ring --seed 471 --shots ring.txt
echo '1 59 59 at 831 369 6' > ring.txt
"$PROGRAM" ring --seed 20270816 --shots ring.txt

# The README's film is film.txt, which lasts a minute and ends on the last plate.
project=$(dirname "$0")/..
test -z "$(sed 's/^./    &/' "$project/film.txt" | grep -Fxv -f "$project/README.md")"
test "$("$PROGRAM" - --shots "$project/film.txt" --list | tail -n 1)" = "1800 60 4500 320 122 1280 840"

# The longest shots, at the closest zoom.
printf '100000 1 60 follow skiff 8 glide\n100000 60 60 whole glide\n' > long.txt
test "$("$PROGRAM" - --shots long.txt --list | tail -n 1)" = "200000 60 4500 320 122 1280 840"
