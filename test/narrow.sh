#!/bin/sh
# Makes the same number of narrow cuts of a short study and a long one, in optimized code. They
# should cost about the same. Times are only compared with each other, and loosely, so that a slow
# or busy machine passes. Filling a list of the long study's nodes for each cut takes about 20 times
# as long.
set -e
folder=$(mktemp -d)
trap 'rm -r "$folder"' EXIT
stet build bench/main.stet -o "$folder/bench"

# Takes the number of trees, and sets `micros`.
narrow() {
  "$folder/bench" simulate "$folder/study" 40 "$1"
  micros=$("$folder/bench" narrow "$folder/study")
  echo "$1 trees: $micros microseconds"
}

narrow 1000
limit=$((5 * micros))
narrow 2000000
test "$micros" -le "$limit"
