#!/bin/sh
# Follows README.md in a new, empty program: adds the package by its command, and runs its first
# example, its scan and its example of a minimum.
set -e
package=$PWD
folder=$(mktemp -d)
trap 'rm -rf "$folder"' EXIT
stet new "$folder/program" tool empty
cd "$folder/program"

command=$(sed -n 's/.*`\(stet add DIR [^`]*\)`.*/\1/p' "$package/README.md")
test -n "$command"
eval "$(echo "$command" | sed 's/DIR/"$package"/')"

# Takes an example's number, counting from 1, and then the lines that it should print.
run() {
  awk -v wanted="$1" '/^```/ { inside = $0 == "```stet" && ++seen == wanted; next } inside' \
    "$package/README.md" > src/main.stet
  shift
  stet build src/main.stet -o "$folder/example"
  "$folder/example" > "$folder/printed"
  printf '%s\n' "$@" | diff - "$folder/printed"
}

run 1 true true 65
run 2 "0..500, animals 1 and 2: 20" "500..1000, animals 1 and 2: 110"
run 3 true 0
