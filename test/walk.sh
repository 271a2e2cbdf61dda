#!/bin/sh
# Walks down about 2 million nodes in trees of each size, in optimized code. A node should cost
# about the same in all of them. Times are only compared with each other, and loosely, so that a
# slow or busy machine passes. A search of the whole tree for each node takes over 20 times as long.
set -e
folder=$(mktemp -d)
trap 'rm -r "$folder"' EXIT
stet build bench/main.stet -o "$folder/bench"

# Takes the numbers of animals, of trees and of nodes to meet, and sets `micros`.
walk() {
  "$folder/bench" simulate "$folder/study" "$1" "$2"
  "$folder/bench" walk "$folder/study" > "$folder/printed"
  read -r met micros < "$folder/printed"
  echo "$1 animals: $met nodes in $micros microseconds"
  test "$met" -eq "$3"
}

walk 10 105000 1995000
limit=$((5 * micros))
walk 1000 1000 1999000
test "$micros" -le "$limit"

# This is past the limit on small trees.
walk 5000 200 1999800
test "$micros" -le "$limit"
