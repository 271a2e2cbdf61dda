#!/bin/sh
# Asks every question of two million trees, in optimized code. The program checks its own answers.
set -e
folder=$(mktemp -d)
trap 'rm -r "$folder"' EXIT
stet build bench/main.stet -o "$folder/bench"
"$folder/bench" 100 2000000
