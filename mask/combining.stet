// Combines two masks, a tile at a time.

part of cutout

pub type Blend = blends.Blend

// Blends each pixel with the one in the same place in `other`, which has to be the same size.
pub fn Mask.combine(self, other: Mask, blend: Blend) -> Mask fails Error {
  claim succeeds == (other.width == @width and other.height == @height)
  claim if succeeds { result.width == @width and result.height == @height }

  if other.width != @width or other.height != @height { fail :different_sizes }
  if @tiles.is_empty() { return self }

  var packer = Packer(), blended = List<Tile>()
  blended.reserve_exact(@tiles.size)
  for row in 0..@rows() {
    for column in 0..@columns() {
      a = @tile(column, row)
      b = other.tile(column, row)
      blended.push(blends.blend_tiles(blend, a, b, @extent(column, row), edit packer))
    }
  }

  Mask { width: @width, height: @height, tiles: blended }
}
