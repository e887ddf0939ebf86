#!/bin/sh
# Each example in README.md runs as shown, and prints the text that follows it.
set -eu
mkdir -p tmp
folder=$(mktemp -d tmp/readme.XXXXXX)
trap 'rm -r "$folder"' EXIT

# Inside its own project, the package is imported without its scope.
sed 's|^import acme/|import |' README.md | awk -v folder="$folder" '
  /^```stet$/ { count += 1; file = folder "/example_" count ".stet"; next }
  /^```text$/ { file = folder "/example_" count ".expected"; next }
  /^```$/ { file = ""; next }
  file != "" { print > file }
'

for example in "$folder"/*.stet; do
  stet run "$example" > "$folder/output"
  diff "${example%.stet}.expected" "$folder/output"
done
