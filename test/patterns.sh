#!/bin/sh
# Compares whole patterns, word for word, with those in patterns/.
set -eu

# Takes the name of a pattern, and the options that have to print it.
expect_pattern() {
  expected="$(dirname "$0")/patterns/$1.txt"
  shift
  "$PROGRAM" "$@" --chart doily.svg > doily.txt
  diff -u "$expected" doily.txt
}

thread='--width 2mm --height 5mm'

## Her own sizes

# Exactly 0.4 of the height, which rounds to a micrometer over its estimate
expect_pattern sc_at_estimate \
  --diameter 8in --width 0.08in --height 0.18in --seed 1 --sc-height 0.072in

# Exactly 1.4 of the height, which rounds to two over
expect_pattern tr_at_estimate \
  --diameter 4in --width 0.08in --height 1.5in/8 --seed 1 --tr-height 2.1in/8

# Two micrometers under, and two over
expect_pattern heights_near_estimates \
  --diameter 10cm $thread --seed 1 --sc-height 1.998mm --tr-height 7.002mm

# Three over is a size of her own.
expect_pattern sc_past_estimate \
  --diameter 10cm $thread --seed 1 --sc-height 2.003mm

## Clusters

# A design with clusters in every round, and the same in plain stitches
expect_pattern with_clusters \
  --diameter 5cm $thread --seed 1
expect_pattern without_clusters \
  --diameter 5cm $thread --seed 1 --without-clusters

# A design that had none still says so in its title.
expect_pattern never_had_clusters \
  --without-clusters --diameter 5cm $thread --seed 14

expect_pattern without_clusters_own_sizes \
  --diameter 2.5in $thread --without-clusters --chain 1.7mm --tr-height 7.5mm --seed 1

## The tolerance

# Giving the usual one changes nothing, even in the title.
expect_pattern with_clusters \
  --diameter 5cm $thread --tolerance 5 --seed 1

expect_pattern wide_tolerance \
  --diameter 5cm $thread --without-clusters --tolerance 8 --chain 1.7mm --seed 1
