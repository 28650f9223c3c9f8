#!/bin/sh
# Runs each program in README.md, and fails unless it prints what the comments on its prints say.
set -eu

folder=tmp/readme
rm -rf "$folder"
mkdir -p "$folder"

# Inside this project, the package goes by its bare name.
awk -v folder="$folder" '
  /^```stet$/ { file = folder "/example_" ++count ".stet"; next }
  /^```$/ { file = "" }
  file { sub(/^import trig\//, "import "); print > file }
' README.md

for example in "$folder"/example_*.stet; do
  sed -n 's:.*Console\.print(.*)  // ::p' "$example" >"$example.expected"
  stet run "$example" >"$example.printed"
  diff -u "$example.expected" "$example.printed"
done
