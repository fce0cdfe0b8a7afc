#!/bin/sh
# Runs each whole program in README.md, and compares what it prints with the text block after it.

mkdir -p tmp
trap 'rm -f tmp/readme_*' EXIT

# Inside this package, it's imported without a scope.
awk '
  /^```/ { file = "" }
  /^import my\/transplant/ { count++; file = "tmp/readme_" count ".stet"; sub("my/", "") }
  file { print > file }
  /^```text/ { file = "tmp/readme_" count ".txt" }
' README.md

for number in 1 2; do
  stet run "tmp/readme_$number.stet" > tmp/readme_printed || exit 1
  diff "tmp/readme_$number.txt" tmp/readme_printed || exit 1
done
