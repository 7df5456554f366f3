#!/bin/sh
# Releases programs that use the package, as a user would. Run it from the project's top. It takes
# 12 to 30 minutes, so to try just some, name them, as in `slow/releasing.sh clean everything`.
set -e

package=$PWD
folder=$(mktemp -d)
trap 'rm -rf "$folder"' EXIT
chosen=$* failed=

# Takes a name, a program and what that should print. Each gets a new project and an empty cache,
# since a proof that one release found could hide that another can't find it.
release() {
  case " ${chosen:-$1} " in *" $1 "*) ;; *) return 0 ;; esac

  if (
    export STET_CACHE="$folder/$1.cache"
    stet new "$folder/$1" tool empty &&
      cd "$folder/$1" &&
      stet add "$package" studio/cutout &&
      printf '%s\n' "$2" > src/main.stet &&
      stet release &&
      out/main > printed &&
      printf '%s\n' "$3" | diff - printed
  ) < /dev/null > "$folder/log" 2>&1; then
    echo "$1: released"
  else
    cat "$folder/log"
    failed="$failed $1"
  fi
}

# Prints one of the README's fenced blocks. The first is its example, and the second is the output.
readme_block() {
  awk -v block="$1" '/^```/ { fences++; next } fences == 2 * block - 1' README.md
}

release readme "$(readme_block 1)" "$(readme_block 2)"

# A release only proves the code that its program reaches, so each call is tried by itself too. A
# line has a call, an expression that uses it, and that expression's value.
ring='Mask.from_pixels(3, 3, [255, 255, 255, 255, 9, 255, 255, 255, 255])'
middle='cutout.Rect { x: 1, y: 1, width: 1, height: 1 }'
hole="cutout.Flaw { kind: :pinhole, area: 1, x: 1, y: 1, bounds: $middle, strength: 246 }"
dot='Mask.from_pixels(1, 1, [9])'
cat > "$folder/calls" << END
Cutoffs.new|cutout.Cutoffs(2, 253).clear|2
Mask.filled|Mask.filled(3, 2, 9).width|3
Mask.from_pixels|$ring.width|3
Mask.columns|$ring.columns()|1
Mask.rows|$ring.rows()|1
Mask.rect|$ring.rect().width|3
Mask.usage|$ring.usage().mixed_tiles|1
Mask.opacity_at|$ring.opacity_at(1, 1) else 0|9
Mask.to_pixels|$ring.to_pixels()[4]|9
Mask.expand|$ring.expand($middle)[0]|9
Mask.expand_into|var buffer = [u8(0)]; $ring.expand_into($middle, edit buffer); buffer[0]|9
Mask.mixed_tiles|$ring.mixed_tiles().size|1
Mask.tile_rect|$ring.tile_rect(cutout.TileId { column: 0, row: 0 }).width|3
Mask.expand_tiles|mask = $dot; mask.expand_tiles(mask.mixed_tiles()).size|0
Mask.combine|$ring.combine($ring, :multiply).width|3
Mask.bounds|$ring.bounds()?.width else 0|3
Mask.trim|$ring.trim()?.mask.width else 0|3
Mask.trim_to_shape|$ring.trim_to_shape(1, 1)?.mask.width else 0|3
Mask.crop|$ring.crop($middle).width|1
Mask.flaws|$ring.flaws(10).size|2
Mask.specks|$ring.specks(10).size|1
Mask.pinholes|$ring.pinholes(10).size|1
Mask.select|$ring.select([$hole]).width|3
Mask.clean|$ring.clean(2, 2).flaws.size|1
Mask.to_bytes|$dot.to_bytes().size|19
Mask.from_bytes|mask = Mask.from_bytes("CUTM", max_pixels: 9) catch _ { return -1 }; mask.width|-1
END

for name in $(sed -En 's/^pub (inline |simd )*fn ([A-Za-z_.]+).*/\2/p' cutout.stet mask/*.stet); do
  grep -q "^$name|" "$folder/calls" || { echo "No program here calls $name."; exit 1; }
done

# Takes some functions, and the body of main.
program() {
  printf 'import studio/cutout { Mask }\n\n%b\nfn main() {\n%b}\n' "$1" "$2"
}

functions= prints= values=
while IFS='|' read -r name expression value; do
  call=${name#*.}
  function="fn try_$call() -> Int { $expression }\n"
  print="  Console.print(\"{try_$call()}\")\n"
  release "$call" "$(program "$function" "$print")" "$value"
  functions=$functions$function prints=$prints$print values="$values$value\n"
done < "$folder/calls"

release everything "$(program "$functions" "$prints")" "$(printf %b "$values")"

[ -z "$failed" ] || { echo "Failed:$failed"; exit 1; }
