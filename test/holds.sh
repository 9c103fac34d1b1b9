#!/bin/sh
# Runs the built program, $PROGRAM, on films that repeat their frames.
set -e
. "$(dirname "$0")/helpers.sh"

# The whole seconds that a command spends computing, which leaves out writing and waiting.
seconds() {
  ("$@" > /dev/null; times) | tail -n 1 | awk -F '[m.]' '{ print $1 * 60 + $2 }'
}

# A hold takes about as much work as its one picture, however many shots it's cut into.
echo '1 60 60 at 570 790 6' > once.txt
printf '200 60 60 at 570 790 6\n200 60 60 at 570 790 6 glide\n' > held.txt
yes '1 60 60 at 570 790 6' | head -n 200 >> held.txt
once=$(seconds "$PROGRAM" - --shots once.txt)
held=$(seconds "$PROGRAM" - --shots held.txt)
echo "one frame took $once s, and 600 took $held s"
test "$held" -le $((2 * once + 5))

# Each held frame is a file of its own, with the bytes of that picture alone.
echo '1 20 20 at 570 790 6' > once.txt
printf '30 20 20 at 570 790 6\n30 20 20 at 570 790 6\n' > hold.txt
"$PROGRAM" - --shots once.txt > alone.ppm
"$PROGRAM" out --shots hold.txt
test "$(ls -A out | wc -l)" -eq 60
echo retouched >> out/plate-0030.ppm
for name in out/*; do
  test "$name" = out/plate-0030.ppm || cmp "$name" alone.ppm
done

# A shorter hold is refused there, and one as long replaces every frame.
echo '59 1 1 whole' > short.txt
expect_refusal 1 plate-0060.ppm "$PROGRAM" out --shots short.txt
echo '60 1 1 whole' > again.txt
"$PROGRAM" ./out/ --shots again.txt --credit B
test "$(cat out/* | cksum)" = "$("$PROGRAM" - --shots again.txt --credit B | cksum)"
