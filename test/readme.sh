#!/bin/sh
# Adds the package to a new project, as a tester would. Each program in the README then has to print
# the text that's shown after it.
set -eu
package=$PWD
work=$(mktemp -d)
trap 'rm -rf "$work"' EXIT

awk -v work="$work" '
  /^```stet$/ { file = work "/example" ++count ".stet"; next }
  /^```text$/ { file = work "/example" count ".txt"; next }
  /^```$/ { file = "" }
  file != "" { print > file }
' README.md

stet new "$work/user" tool empty
cd "$work/user"
stet add "$package" testing/causal
for example in "$work"/example*.stet; do
  cp "$example" src/main.stet
  stet build src/main.stet --dev -o "$work/program"

  # Each example shows a violation, and so exits with 1.
  status=0
  "$work/program" > "$work/printed" || status=$?
  diff "${example%.stet}.txt" "$work/printed"
  test "$status" = 1
done
