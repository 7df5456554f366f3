#!/bin/sh
# Compares the package with its plain version on real vector instructions, at both widths.
set -e

folder=$(mktemp -d)
trap 'rm -rf "$folder"' EXIT

stet build tests/optimized/main.stet -o "$folder/widest"
"$folder/widest"
stet build tests/optimized/main.stet --no-avx512 -o "$folder/narrower"
"$folder/narrower"
