#!/bin/sh
# Compares whole patterns, word for word, with those in patterns/.
set -eu

# Takes the name of a pattern, its chart's checksum, and the options that have to give both.
expect_pattern() {
  name=$1 checksum=$2
  shift 2
  "$PROGRAM" "$@" --chart doily.svg > doily.txt
  diff -u "$(dirname "$0")/patterns/$name.txt" doily.txt
  if [ "$(cksum < doily.svg | cut -d ' ' -f 1)" != "$checksum" ]; then
    echo "the chart for $name has changed"
    exit 1
  fi
}

thread='--width 2mm --height 5mm'

## Her own sizes

# The title has them in its own order, each in her unit.
expect_pattern all_sizes 3702697123 \
  --diameter 70mm $thread --tr-height 7.5cm/10 --sc-height 2.5mm --cluster-width 2.6cm/10 \
  --chain 5.1cm/30 --seed 3

# Exactly 0.4 of the height, which rounds to a micrometer over its estimate
expect_pattern sc_at_estimate 3433545602 \
  --diameter 8in --width 0.08in --height 0.18in --seed 1 --sc-height 0.072in

# Exactly 1.4 of the height, which rounds to two over
expect_pattern tr_at_estimate 749474844 \
  --diameter 4in --width 0.08in --height 1.5in/8 --seed 1 --tr-height 2.1in/8

# Two micrometers under, and two over
expect_pattern heights_near_estimates 2164392843 \
  --diameter 10cm $thread --seed 1 --sc-height 1.998mm --tr-height 7.002mm

# Three over is a size of her own.
expect_pattern sc_past_estimate 2849656137 \
  --diameter 10cm $thread --seed 1 --sc-height 2.003mm

# The width's length, written in another way that would round apart from it
expect_pattern chain_equals_width 292187403 \
  --diameter 6cm --width 0.0787598in --height 5mm --chain 0.787598in/10 --seed 1
expect_pattern cluster_equals_width 1500909830 \
  --diameter 6cm --width 2.000499936mm --height 5mm --cluster-width 0.07875984in --seed 1

## Clusters

# A design with clusters in every round, and the same in plain stitches
expect_pattern with_clusters 3818745558 \
  --diameter 5cm $thread --seed 1
expect_pattern without_clusters 2179977167 \
  --diameter 5cm $thread --seed 1 --without-clusters

# A design that had none still says so in its title.
expect_pattern never_had_clusters 2746470050 \
  --without-clusters --diameter 5cm $thread --seed 14

expect_pattern without_clusters_own_sizes 1433009910 \
  --diameter 2.5in $thread --without-clusters --chain 1.7mm --tr-height 7.5mm --seed 1

# Her clusters are near enough to her dc that the design still lies flat.
expect_pattern without_measured_clusters 4252517331 \
  --diameter 5cm $thread --cluster-width 2.01mm --without-clusters --seed 1

## The tolerance

# Giving the usual one changes nothing, even in the title.
expect_pattern with_clusters 3818745558 \
  --diameter 5cm $thread --tolerance 5 --seed 1

expect_pattern narrow_tolerance_long_title 2081187574 \
  --diameter 6cm $thread --tolerance 4 --seed -9223372036854775808
expect_pattern wide_tolerance 2470310898 \
  --diameter 5cm $thread --without-clusters --tolerance 8 --chain 1.7mm --seed 1
