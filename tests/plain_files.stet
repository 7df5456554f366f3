// The slow and obvious version of saving and loading, a pixel at a time. It's written from the
// format at the top of mask/saving.stet, and calls none of the package's functions.

import crc
import ./plain { Picture }

// Returns the one form that a picture is saved in.
pub fn save(picture: Picture) -> List<u8> {
  file_of(picture.width, picture.height, picture.tiles().flat_map(tile => save_tile(tile)))
}

// Returns a file with a good checksum around any tiles.
pub fn file_of(width: Int, height: Int, tiles: [u8]) -> List<u8> {
  with_checksum(concat(["CUTM", [u8(1)], u32(width).le_bytes(), u32(height).le_bytes(), tiles]))
}

pub fn with_checksum(take bytes: List<u8>) -> List<u8> {
  bytes.put_le32(crc.crc32c(0, bytes))
  bytes
}

pub fn save_tile(tile: Picture) -> List<u8> {
  if tile.is_uniform() { [0, tile.pixels[0]] } else { Parts.of(tile).save() }
}

// A mixed tile's planes, with a word for each row, and its soft values.
pub data Parts { solid: [u64; 64], soft: [u64; 64], values: List<u8> }

pub fn Parts.of(tile: Picture) -> Parts {
  var parts = Parts { solid: [0; 64], soft: [0; 64], values: [] }
  for at, opacity in tile.pixels {
    (bit, y) = (u64(1) << (at % tile.width), at / tile.width)
    if opacity == 255 {
      parts.solid[y] |= bit
    } else if opacity != 0 {
      parts.soft[y] |= bit
      parts.values.push(opacity)
    }
  }

  parts
}

// `needless_rows` has a bit for each row to store even if it's like the one above.
pub fn Parts.save(self, needless_rows: u64 = 0) -> List<u8> {
  concat([[u8(1)], save_plane(@solid, needless_rows), save_plane(@soft, needless_rows), @values])
}

fn save_plane(plane: [u64; 64], needless_rows: u64) -> List<u8> {
  var changes = u64(0), stored = List<u8>(), above = u64(0)
  for y, bits in plane {
    if bits == above and not is_set(needless_rows, y) { continue }
    changes |= u64(1) << y
    stored.put_le64(bits)
    above = bits
  }

  concat([changes.le_bytes(), stored])
}

// Returns a file's picture, or none if it breaks the format in any way.
pub fn load(file: [u8]) -> Picture? {
  end = file.size - 4
  if end < 13 or not file.starts_with("CUTM") or file[4] != 1 { return none }
  if file.le32(end) != crc.crc32c(0, file[..end]) { return none }

  (width, height) = (Int(try file.le32(5)), Int(try file.le32(9)))
  if max(width, height) >= 1 << 31 { return none }

  // The tiles are read before the picture is made, since the size may be a lie.
  columns = width.ceil_div(64)
  var tiles = List<Picture>(), reader = Reader { rest: file[13..end] }
  for number in 0..columns * height.ceil_div(64) {
    (left, top) = (number % columns * 64, number / columns * 64)
    tiles.push(try reader.tile(min(64, width - left), min(64, height - top)))
  }

  if not reader.rest.is_empty() { return none }
  pixels = List.filled_by(width * height, at => {
    (x, y) = (at % width, at / width)
    tiles[y / 64 * columns + x / 64].at(x % 64, y % 64)
  })

  Picture { width, height, pixels }
}

data Reader { rest: [u8] }

fn Reader.tile(edit self, width: Int, height: Int) -> Picture? {
  tag = try @byte()
  if tag == 0 { return Picture.filled(width, height, try @byte()) }
  if tag != 1 { return none }

  solid = try @plane()
  soft = try @plane()
  var tile = Picture.filled(width, height, 0)
  for y in 0..64 {
    for x in 0..64 {
      (is_solid, is_soft) = (is_set(solid[y], x), is_set(soft[y], x))
      if not (is_solid or is_soft) { continue }
      if (is_solid and is_soft) or x >= width or y >= height { return none }

      opacity = if is_solid { 255 } else { try @byte() }
      if is_soft and opacity is 0 | 255 { return none }
      tile.paint(x, y, 1, 1, opacity)
    }
  }

  tile
}

fn Reader.plane(edit self) -> [u64; 64]? {
  changes = try @word()
  var plane = [u64(0); 64], bits = u64(0)
  for y in 0..64 {
    if is_set(changes, y) { bits = try @word() }
    plane[y] = bits
  }

  plane
}

fn Reader.byte(edit self) -> u8? {
  byte = try @rest.first()
  @rest = @rest[1..]
  byte
}

fn Reader.word(edit self) -> u64? {
  word = try @rest.le64(0)
  @rest = @rest[8..]
  word
}

fn is_set(bits: u64, k: Int) -> Bool { ((bits >> k) & 1) == 1 }
