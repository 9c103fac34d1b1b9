#!/bin/sh
# Checks what --credit changes on a plate, and what it refuses.
set -e
. "$(dirname "$0")/helpers.sh"

"$PROGRAM" - --frames 1 > usual.ppm

# A credit goes to a pipe as to a folder, and even an empty one leaves the plain's rows alone.
"$PROGRAM" credited --frames 1 --credit ''
"$PROGRAM" - --frames 1 --credit '   ' | cmp - credited/plate-0001.ppm
plain_rows() { tail -c $(((1080 - 110) * 1920 * 3)) "$1" | head -c $((920 * 1920 * 3)) | cksum; }
test "$(plain_rows credited/plate-0001.ppm)" = "$(plain_rows usual.ppm)"
test "$(cksum < credited/plate-0001.ppm)" != "$(cksum < usual.ppm)"

# Any credit gets the same note above the plain, even one that denies it.
"$PROGRAM" denied --frames 1 --credit 'A myth: this seabed is imagined. It is a real survey.'
head_rows() { head -c $((17 + 110 * 1920 * 3)) "$1" | cksum; }
test "$(head_rows denied/plate-0001.ppm)" = "$(head_rows credited/plate-0001.ppm)"
test "$(head_rows denied/plate-0001.ppm)" != "$(head_rows usual.ppm)"

# A credit that isn't UTF-8, or is about as long as an argument can be, makes no folder.
latin_1=$(printf 'Mus\351e')
huge=$(head -c 130000 /dev/zero | tr '\0' g)
expect_refusal 2 '--credit has a character' "$PROGRAM" refused --credit "$latin_1"
expect_refusal 2 '--credit would be wider' "$PROGRAM" refused --credit "$huge"
test ! -e refused
