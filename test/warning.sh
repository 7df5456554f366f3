#!/bin/sh
# Checks that a server which leaves out max_pixels is warned, and that one which gives it isn't.
set -e

package=$PWD
folder=$(mktemp -d)
trap 'rm -rf "$folder"' EXIT

stet new "$folder/user" server empty
cd "$folder/user"
stet add "$package" studio/cutout
mv src/main.stet "$folder/starter"

# Checks the starter's server, with a load of these arguments at the top of its main.
check_with() {
  sed -e 's|^import error$|import studio/cutout\
&|' -e "s|^fn main() {\$|&\\
  _ = cutout.Mask.from_bytes($1)|" "$folder/starter" > src/main.stet
  stet check -v > "$folder/report" 2>&1 || { cat "$folder/report"; exit 1; }
}

check_with '"CUTM"'
grep "doesn't set .max_pixels." "$folder/report"

check_with '"CUTM", max_pixels: 100'
if grep "doesn't set .max_pixels." "$folder/report"; then exit 1; fi
