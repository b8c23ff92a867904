#!/bin/sh
# Runs each program in README.md, and checks that it prints the block of text that follows it.
set -eu

mkdir -p tmp
folder=$(mktemp -d tmp/readme_XXXXXX)
trap 'rm -rf "$folder"' EXIT

# In the package's own folder, it's imported without the scope that `stet add` gives it.
sed 's|^import local/|import |' README.md | awk -v folder="$folder" '
  /^```stet$/ { count += 1; file = folder "/example_" count ".stet"; next }
  /^```text$/ { file = folder "/example_" count ".shown"; next }
  /^```$/ { file = "" }
  file != "" { print > file }
'

for program in "$folder"/example_*.stet; do
  stet run "$program" > "$folder/printed"
  diff "${program%.stet}.shown" "$folder/printed"
done
