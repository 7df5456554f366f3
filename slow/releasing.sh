#!/bin/sh
# Releases programs that use the package, as a user would. Run it from the project's top.
set -e

package=$PWD
folder=$(mktemp -d)
trap 'rm -rf "$folder"' EXIT
failed=

# Takes a name, a program and what that should print. Each gets a new project and an empty cache,
# since a proof that one release found could hide that another can't find it.
release() {
  if (
    export STET_CACHE="$folder/$1.cache"
    stet new "$folder/$1" tool empty &&
      cd "$folder/$1" &&
      stet add "$package" studio/cutout &&
      printf '%s\n' "$2" > src/main.stet &&
      stet release &&
      out/main > printed &&
      printf '%s\n' "$3" | diff - printed
  ) < /dev/null > "$folder/log" 2>&1; then
    echo "$1: released"
  else
    cat "$folder/log"
    failed="$failed $1"
  fi
}

example=$(awk '/^```/ { fences++; next } fences == 1' README.md)
release readme "$example" 'speck at 5, 2
[64, 128, 64, 0, 0, 64, 128, 64, 0, 5]'

release expand_tiles 'import studio/cutout { Mask }

fn main() {
  mask = Mask.from_pixels(1, 1, [9])
  Console.print("{mask.expand_tiles(mask.mixed_tiles()).size}")
}' 0

[ -z "$failed" ] || { echo "Failed:$failed"; exit 1; }
