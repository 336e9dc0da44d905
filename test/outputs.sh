#!/bin/sh
# Sends the built program's two outputs to real files, which the simulated machine can't do.
set -eu

doily() { "$PROGRAM" --diameter 8cm --width 2mm --height 5mm --seed 1 --chart "$1"; }

# One file can't hold both, whatever it's called, and is left as it was.
ln -s pattern.txt link.svg
for chart in pattern.txt ./pattern.txt link.svg /dev/stdout; do
  echo old > pattern.txt
  code=0
  doily $chart >> pattern.txt 2> error.txt || code=$?
  if [ $code != 2 ] || [ "$(cat pattern.txt)" != old ]; then
    echo "with the chart in $chart and the instructions in pattern.txt, it exited with $code"
    exit 1
  fi
  grep -q -e --chart error.txt
done

# Two files get one each, even if both are there already.
echo old > chart.svg
doily chart.svg > pattern.txt
test "$(tail -n 1 chart.svg)" = '</svg>'
grep -q '^Fasten off' pattern.txt

# A pipe has room for both.
doily /dev/stdout | cat > both.txt
cat chart.svg pattern.txt | cmp - both.txt
