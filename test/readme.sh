#!/bin/sh
# Runs each example in README.md as a new user would, and compares what it prints with the text
# block that follows it.
set -eu

package=$PWD
work=$(mktemp -d)
trap 'rm -rf "$work"' EXIT
cd "$work"

awk '
  /^```stet$/ { file = "example" ++examples ".stet"; next }
  /^```text$/ { file = "example" examples ".txt"; next }
  /^```$/ { file = "" }
  file != "" { print > file }
' "$package/README.md"

stet new app tool empty > /dev/null
cd app
stet add "$package" local/subtotals > /dev/null
for example in ../example*.stet; do
  cp "$example" src/main.stet
  stet run > ../printed.txt
  diff -u "${example%.stet}.txt" ../printed.txt
done
