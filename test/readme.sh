#!/bin/sh
# Runs the README's examples as they're shown, in a program that adds this package.
set -eu

package=$PWD
program=$(mktemp -d)
trap 'rm -rf "$program"' EXIT
cd "$program"
cp "$package/package.stet" .
stet add "$package" local/particles

awk '/^```/ { file = /stet/ ? "example" ++count ".stet" : ""; next } file { print > file }' \
  "$package/README.md"

stet run example1.stet > wandering.txt
stet run example2.stet > constant.txt
stet run example3.stet > late.txt
stet run example4.stet > bias.txt
cat wandering.txt constant.txt late.txt bias.txt
grep -q '^near 7.0, ' wandering.txt
grep -qx '0.70 ± 0.03' constant.txt
grep -qx 'near 2.0, surprise 2.1' late.txt
grep -qx 'near 1.0, bias 1.0' bias.txt
