#!/bin/sh
# Measures the memory that whole masks hold, which only a built program shows.
set -e

folder=$(mktemp -d)
trap 'rm -rf "$folder"' EXIT

stet build tests/holding/main.stet -o "$folder/holding"
"$folder/holding"
