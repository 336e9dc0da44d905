#!/bin/sh
# She may be partway through a doily, so a title has to go on giving the same pattern.
# Each checksum is of a chart followed by its instructions.
set -eu

while read -r checksum options; do
  "$PROGRAM" $options --chart doily.svg > doily.txt
  if [ "$(cat doily.svg doily.txt | cksum | cut -d ' ' -f 1)" != "$checksum" ]; then
    echo "the pattern for $options has changed"
    exit 1
  fi
done <<END
1624224557 --diameter 30cm --width 2mm --height 5mm --seed 1
3145013310 --diameter 8in --width 2mm --height 5mm --seed 7 --tolerance 4
4106634487 --diameter 60cm --width 1.3mm --height 2mm --seed 26
3566334564 --diameter 37cm --width 1.301mm --height 4.103mm --seed 3
3558491562 --diameter 15cm --width 5mm --height 9mm --seed 8
2054992689 --diameter 25cm --width 5mm --height 6mm --seed 2 --tolerance 99
1395814585 --diameter 40cm --width 2mm --height 13.14mm --seed 181 --tolerance 30
417923686 --diameter 11.81102in --width 0.08335in --height 0.19685in --seed -9223372036854775808
1971166381 --diameter 30cm --width 2mm --height 5mm --chain 1.7mm --cluster-width 2.6mm --sc-height 2.5mm --tr-height 7.5mm --seed 1
517632266 --diameter 8in --width 1in/12 --height 5cm/10 --chain 5.1cm/30 --seed 7
END
