#!/bin/sh
# Runs the built program, $PROGRAM, in an empty folder, on a doily, a tablecloth and the largest size.
set -eu

for diameter in 20cm 200cm 300cm; do
  "$PROGRAM" --diameter $diameter --width 2mm --height 5mm --seed 1 --chart doily.svg > doily.txt
  grep -q '^Fasten off' doily.txt
  test "$(grep -c '^Rnd ' doily.txt)" = "$(grep -c '<g id="round-' doily.svg)"
  test "$(tail -n 1 doily.svg)" = '</svg>'
  if grep -qiE 'nan|inf' doily.svg; then
    echo "the $diameter chart has a symbol with no position"
    exit 1
  fi
done

# In short stitches, the search has to outlast many dead ends.
for seed in 26 27; do
  "$PROGRAM" --diameter 60cm --width 1.3mm --height 2mm --seed $seed --chart doily.svg > doily.txt
done

"$PROGRAM" --help | grep -q usage
