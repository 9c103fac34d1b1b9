#!/bin/sh
# Inspects seeds 1 to 300, or another range, which takes minutes. Run it from the project's top
# after any change to the seabed or to the herds' habits.
set -e
stet build test/seas.stet -o tmp/seas
tmp/seas "${1:-1}" "${2:-300}"
