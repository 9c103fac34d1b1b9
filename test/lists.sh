#!/bin/sh
# Checks --list, on the README's film and on the longest shots.
set -e

# A list makes no folder.
test "$("$PROGRAM" listed --list | wc -l)" -eq 300
test ! -e listed

# The shots may come through a pipe.
test "$(printf '1 1 1 whole\n2 60 60 whole\n' | "$PROGRAM" - --shots /dev/stdin --list | wc -l)" -eq 3

# The README's film is film.txt, which lasts a minute and ends on the last plate.
project=$(dirname "$0")/..
test -z "$(sed 's/^./    &/' "$project/film.txt" | grep -Fxv -f "$project/README.md")"
test "$("$PROGRAM" - --shots "$project/film.txt" --list | tail -n 1)" = "1800 60 4500 320 122 1280 840"

# The longest shots, at the closest zoom.
printf '100000 1 60 follow skiff 8 glide\n100000 60 60 whole glide\n' > long.txt
test "$("$PROGRAM" - --shots long.txt --list | tail -n 1)" = "200000 60 4500 320 122 1280 840"
