#!/bin/sh
# Runs copies of the built program, $PROGRAM, at the same time.
set -e
. "$(dirname "$0")/helpers.sh"

first=
trap 'test -z "$first" || kill -KILL $first' EXIT

# Starts a run, and stops it between its two frames, while it's working out the story.
printf '1 1 1 whole\n1 60 60 whole\n' > slow.txt
start_first() {
  "$PROGRAM" "$1" --shots slow.txt --credit A &
  first=$!
  until test -e "$1/plate-0001.ppm"; do
    kill -0 $first
    sleep 0.02
  done
  kill -STOP $first
}

# Sends it a signal, and expects an exit code.
end_first() {
  kill "-$1" $first
  ending=$first
  first=
  expect_exit "$2" wait $ending
}

contents() { ls -Ai --full-time "$1"; cat "$1"/* | cksum; }
"$PROGRAM" - --shots slow.txt --credit A > a.ppm
echo '2 1 1 whole' > quick.txt
"$PROGRAM" - --shots quick.txt --credit B > b.ppm

# A folder that's in use is refused by any name, and for that reason above all.
start_first out
ln -s out link
before=$(contents out)
for name in out ./out/ link "$PWD/out" out/../out; do
  for film in '--shots quick.txt' '--frames 10000'; do
    expect_refusal 1 'in use' "$PROGRAM" "$name" $film --credit B
  done
done

# It's refused before seconds are spent on finding a boat, though a bad shot still comes first.
follow_for_a_second() {
  echo "$1" > follow.txt
  (ulimit -t 1; exec "$PROGRAM" out --shots follow.txt)
}
expect_refusal 1 'in use' follow_for_a_second '2 1 60 follow skiff 8'
expect_refusal 2 'line 1' follow_for_a_second '2 1 60 follow skiff 9'
test "$(contents out)" = "$before"

# Nothing else is held up, and the first run carries on.
echo '2 1 1 follow skiff 8' > follow.txt
test "$("$PROGRAM" out --shots follow.txt --list | wc -l)" -eq 2
"$PROGRAM" - --shots quick.txt --credit B | cmp - b.ppm
"$PROGRAM" other --shots follow.txt
end_first CONT 0
test "$(ls -A out | wc -l)" -eq 2
cat out/* | cmp - a.ppm

# The folder is free once its run has ended, even by being killed.
"$PROGRAM" out --shots follow.txt
"$PROGRAM" link --shots quick.txt --credit B
cat out/* | cmp - b.ppm
start_first killed
end_first KILL 137
"$PROGRAM" killed --shots quick.txt --credit B
test "$(ls -A killed | wc -l)" -eq 2
cat killed/* | cmp - b.ppm

# A run whose folder is moved away fails, and keeps out of the one that takes its place.
start_first moved
mv moved away
"$PROGRAM" moved --shots quick.txt --credit B
end_first CONT 1
cat moved/* | cmp - b.ppm
