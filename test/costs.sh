#!/bin/sh
# Checks on drawn studies, in optimized code, that a question costs about what an equal one does.
set -e
folder=$(mktemp -d)
trap 'rm -r "$folder"' EXIT
stet build checks/costs.stet -o "$folder/costs"
"$folder/costs"
