#!/bin/sh
# Runs the built program, $PROGRAM, in an empty folder, on a doily, a tablecloth and the largest sizes.
set -eu

hand='--chain 1.7mm --cluster-width 2.6mm --sc-height 2.5mm --tr-height 7.5mm'
for size in 20cm 200cm 300cm "255cm $hand" "300cm --without-clusters"; do
  "$PROGRAM" --diameter $size --width 2mm --height 5mm --seed 1 --chart doily.svg > doily.txt
  grep -q '^Fasten off' doily.txt
  test "$(grep -c '^Rnd ' doily.txt)" = "$(grep -c '<g id="round-' doily.svg)"
  test "$(tail -n 1 doily.svg)" = '</svg>'
  if grep -qiE 'nan|inf' doily.svg; then
    echo "the $size chart has a symbol with no position"
    exit 1
  fi
done

# In short stitches, the search has to outlast many dead ends.
for seed in 26 27; do
  "$PROGRAM" --diameter 60cm --width 1.3mm --height 2mm --seed $seed --chart doily.svg > doily.txt
done

"$PROGRAM" --help | grep -q usage
