#!/bin/sh
# Runs the README's examples as they're shown, in a program that adds this package. Each must
# print just what's in the text block that follows it.
set -eu

package=$PWD
program=$(mktemp -d)
trap 'rm -rf "$program"' EXIT
cd "$program"
cp "$package/package.stet" .
stet add "$package" local/particles

awk '
  /^```stet/ { file = "example" ++count ".stet"; next }
  /^```text/ { file = "example" count ".shown"; next }
  /^```/ { file = "" }
  file { print > file }
' "$package/README.md"

for example in example*.stet; do
  stet run "$example" > printed
  diff "${example%.stet}.shown" printed
done
