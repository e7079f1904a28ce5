#!/bin/sh
# Runs each of README.md's examples, and expects it to print the text that's shown below it.
set -eu

mkdir -p tmp
folder=$(mktemp -d tmp/readme.XXXXXX)
trap 'rm -rf "$folder"' EXIT

# A program inside the package imports it by its own name.
sed 's|^import acme/coldchain|import coldchain|' README.md | awk -v folder="$folder" '
  /^```stet$/ { file = folder "/example" ++count ".stet"; next }
  /^```text$/ { file = folder "/example" count ".expected"; next }
  /^```$/ { file = "" }
  file { print > file }'

for example in "$folder"/*.stet; do
  stet run "$example" > "$folder/printed"
  diff "${example%.stet}.expected" "$folder/printed"
done
