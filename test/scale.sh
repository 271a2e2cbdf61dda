#!/bin/sh
# Checks a sample of the answers on many trees and on many animals, in optimized code. The last
# size is past the limit on small trees.
set -e
folder=$(mktemp -d)
trap 'rm -r "$folder"' EXIT
stet build bench/main.stet -o "$folder/bench"
for size in "100 2000000" "1000 100000" "4200 5000"; do
  "$folder/bench" simulate "$folder/study" $size
  "$folder/bench" check "$folder/study"
done
