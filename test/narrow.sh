#!/bin/sh
# Makes the same number of narrow cuts of a short study and a long one, in optimized code. They
# should cost about the same. Times are only compared with each other, and loosely, so that a slow
# or busy machine passes. Filling a list of the long study's nodes for each cut takes about 20 times
# as long. Both are done without a minimum number of carriers and with one.
set -e
folder=$(mktemp -d)
trap 'rm -r "$folder"' EXIT
stet build bench/main.stet -o "$folder/bench"

# Takes the number of trees, and sets `micros` and `micros_with_minimum`.
narrow() {
  "$folder/bench" simulate "$folder/study" 40 "$1"
  "$folder/bench" narrow "$folder/study" > "$folder/printed"
  read -r micros micros_with_minimum < "$folder/printed"
  echo "$1 trees: $micros microseconds, or $micros_with_minimum with a minimum"
}

narrow 1000
limit=$((5 * micros))
limit_with_minimum=$((5 * micros_with_minimum))
narrow 2000000
test "$micros" -le "$limit"
test "$micros_with_minimum" -le "$limit_with_minimum"
