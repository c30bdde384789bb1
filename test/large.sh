#!/bin/sh
# Runs the benchmark on 60,000 columns, which takes a few seconds. A call whose time grew with the
# square of the columns would take minutes.
set -eu

scratch=$(mktemp -d)
trap 'rm -rf "$scratch"' EXIT

stet build bench/main.stet -o "$scratch/bench" > /dev/null
timeout 60 "$scratch/bench" 600
