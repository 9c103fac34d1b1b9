#!/bin/sh
# Draws the whole default sequence, and counts it as it streams by.
set -e
. "$(dirname "$0")/helpers.sh"

test "$("$PROGRAM" - | wc -c)" -eq $((300 * frame_bytes))
