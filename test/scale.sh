#!/bin/sh
# Checks a sample of the answers on many trees and on many animals, in optimized code.
set -e
folder=$(mktemp -d)
trap 'rm -r "$folder"' EXIT
stet build checks/answers.stet -o "$folder/answers"
"$folder/answers"
