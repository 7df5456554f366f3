// A lemma about the tiles that flooding skips.

part of cutout

proof fn even_tile_has_no_flaw(
  mask: Mask,
  sieve: Sieve,
  limit: Int,
  column: Int,
  row: Int,
  p: Point,
) {
  spec extent = mask.extent(column, row)

  require mask.tiling().has_tile(column, row), is_in_tile(p, column, row)
  require extent.width * extent.height >= limit,
    is_even(mask.bands[row].content(column), sieve, extent)

  claim not mask.search(sieve, limit).wants(p)

  (field, corner) = (mask.field(sieve), point(column * tile_size, row * tile_size))
  (right, bottom) = (corner.x + extent.width, corner.y + extent.height)
  if field.has(p) {
    prove field.fills(corner.x, corner.y, right, bottom)
    whole_tile = field.within(corner.x, corner.y, right, bottom)
    fields.rectangle_is_connected(field, corner, p)
    prove every q: Point {
      if whole_tile.has(q) { field.connects(p, q) }
    } by {
      fields.rectangle_is_connected(field, corner, q)
    }

    fields.rectangle_is_counted(field, corner.x, corner.y, right, bottom)
    fields.part_is_no_larger(whole_tile, field.area_of(p))
  }
}
