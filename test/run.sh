#!/bin/sh
# Runs the built program, $PROGRAM, in an empty folder.
set -eu

"$PROGRAM" --diameter 20cm --width 2mm --height 5mm --seed 1 --chart doily.svg > doily.txt
grep -q '^Fasten off' doily.txt
test "$(grep -c '^Rnd ' doily.txt)" = "$(grep -c '<g id="round-' doily.svg)"

"$PROGRAM" --help | grep -q usage
