#!/bin/sh
# Follows README.md in a new, empty program: adds the package by its command, and runs its first
# example.
set -e
package=$PWD
folder=$(mktemp -d)
trap 'rm -rf "$folder"' EXIT
stet new "$folder/program" tool empty
cd "$folder/program"

command=$(sed -n 's/.*`\(stet add DIR [^`]*\)`.*/\1/p' "$package/README.md")
test -n "$command"
eval "$(echo "$command" | sed 's/DIR/"$package"/')"

awk '/^```/ { if (inside) exit; inside = $0 == "```stet"; next } inside' "$package/README.md" \
  > src/main.stet
stet build src/main.stet -o "$folder/example"
"$folder/example" > "$folder/printed"
printf '%s\n' true true 65 | diff - "$folder/printed"
