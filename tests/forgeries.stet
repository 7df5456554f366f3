// Makes files that have a good checksum, but that the package would never write.

import random { Rng }
import ./pictures
import ./plain { Picture }
import ./plain_files { Parts, file_of }

// Saves a picture soundly, but with some uniform tiles and repeated rows spelled out.
pub fn wasteful(edit rng: Rng, picture: Picture) -> List<u8> {
  file_of(picture.width, picture.height, wasteful_tiles(edit rng, picture).join([]))
}

fn wasteful_tiles(edit rng: Rng, picture: Picture) -> List<List<u8>> {
  share = if rng.chance(0.3) { 0.0 } else { rng.float() }
  picture.tiles().map(tile => {
    if not rng.chance(share) { return plain_files.save_tile(tile) }

    Parts.of(tile).save(match rng.below(3) {
      0 => 0
      1 => u64(1) << pictures.any_place(edit rng, 63)
      else => u64.max_value()
    })
  })
}

pub type Fault =
  | solid_bit
  | soft_bit
  | hard_value
  | any_bit
  | lost_byte
  | extra_byte
  | swapped_tiles
  | other_width
  | other_height

// Saves a picture with one fault. The file may still be a sound one, of some other picture.
pub fn faulty(edit rng: Rng, picture: Picture, fault: Fault) -> List<u8> {
  var tiles = wasteful_tiles(edit rng, picture), width = picture.width, height = picture.height
  chosen = rng.below(tiles.size)
  tile = picture.tiles()[chosen]
  (x, y) = (any_offset(edit rng, tile.width), any_offset(edit rng, tile.height))
  at = rng.below(tiles[chosen].size)

  var parts = Parts.of(tile)
  match fault {
    :solid_bit => parts.solid[y] ^= u64(1) << x
    :soft_bit => {
      // The values stay as many as the bits, so that the file's length gives nothing away.
      parts.soft[y] ^= u64(1) << x
      parts.values.push(9)
      parts.values.truncate(parts.soft.sum(bits => bits.count_ones()))
    }
    :hard_value => if not parts.values.is_empty() {
      place = pictures.any_place(edit rng, parts.values.size - 1)
      parts.values[place] = if rng.chance(0.5) { 0 } else { 255 }
    }
    :any_bit => tiles[chosen][at] ^= u8(1) << rng.below(8)
    :lost_byte => tiles[chosen].remove_range(at, at + 1)
    :extra_byte => tiles[chosen].push(u8(rng.below(3)))
    :swapped_tiles => tiles.swap(chosen, tiles.size - 1)
    :other_width => width = max(width + rng.below(7) - 3, 0)
    :other_height => height = max(height + rng.below(7) - 3, 0)
  }

  if fault is :solid_bit | :soft_bit | :hard_value { tiles[chosen] = parts.save() }
  file_of(width, height, tiles.join([]))
}

// Returns a place along a tile's side, which is often just inside or just outside its pixels.
fn any_offset(edit rng: Rng, side: Int) -> Int {
  if rng.chance(0.5) { min(side - rng.below(2), 63) } else { pictures.any_place(edit rng, 63) }
}
