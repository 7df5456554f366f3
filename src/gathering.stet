// Adds a tile from a byte for each pixel, by sorting those into planes and gathering the soft ones.

part of bands

// The tile at the start of `pixels`, whose rows are `stride` apart.
pub spec fn swatch_at(pixels: [u8], stride: Int, extent: Extent) -> Swatch {
  Swatch.of(extent, (x, y) => cell(pixels, stride, x, y) else 0)
}

// Adds that tile.
pub fn Builder.add_pixels(edit self, pixels: [u8], stride: Size, extent: Extent) {
  require pixels.size >= (extent.height - 1) * stride + extent.width
  claim never panics
  claim @has_added(old self, swatch_at(pixels, stride, extent))

  // A row is read along with whatever follows it, unless the pixels end too soon.
  if pixels.size >= (extent.height - 1) * stride + size + padding {
    @pack(pixels, stride, extent)
  } else {
    @pack(with_whole_rows(pixels, stride, extent), size, extent)
  }
}

fn with_whole_rows(pixels: [u8], stride: Size, extent: Extent) -> List<u8> {
  proved require pixels.size >= (extent.height - 1) * stride + extent.width
  claim never panics
  claim result.size == extent.height * size + padding
  claim every y in 0..extent.height {
    every x in 0..extent.width { cell(result, size, x, y) == cell(pixels, stride, x, y) }
  }

  var padded = List.filled(extent.height * size + padding, u8(0))
  for y in 0..extent.height {
    padded[y * size..][..extent.width].copy_from(pixels[y * stride..][..extent.width])
  }

  padded
}

simd fn Builder.pack(edit self, pixels: [u8], stride: Size, extent: Extent) {
  spec swatch = swatch_at(pixels, stride, extent)
  proved require pixels.size >= (extent.height - 1) * stride + size + padding
  claim never panics
  claim @has_added(old self, swatch)

  var solid = [u64(0); size], soft = [u64(0); size]
  sort_pixels(pixels, stride, extent, edit solid, edit soft)
  values_at = @write_planes(solid, soft, extent)
  count = gather_values(pixels, stride, extent, soft, edit @room_for_values(values_at, extent))
  @keep_written(solid, soft, extent, proof_only(swatch), values_at, count)
}

// Fills in a tile's planes, which start blank.
inline fn sort_pixels(
  pixels: [u8],
  stride: Size,
  extent: Extent,
  edit solid: Plane,
  edit soft: Plane,
) {
  spec swatch = swatch_at(pixels, stride, extent)
  proved require pixels.size >= (extent.height - 1) * stride + size
  proved require every y in 0..size { solid[y] == 0 and soft[y] == 0 }
  claim never panics
  claim swatch.has_planes(solid, soft)

  columns = rows.first_bits(extent.width)
  for y in 0..extent.height {
    invariant every below in y..size { solid[below] == 0 and soft[below] == 0 }
    invariant every above in 0..y {
      every x in 0..size {
        has_bit(solid[above], x) == (x < extent.width and swatch.pixel(x, above) == 255)
          and has_bit(soft[above], x) == (x < extent.width and 0 < swatch.pixel(x, above) < 255)
      }
    }

    row = rows.load(pixels[y * stride..y * stride + size])
    solid[y] = rows.solid_bits(row) & columns
    soft[y] = rows.soft_bits(row) & columns
  }
}

// Puts a tile's soft values at the start of `values`, and returns how many there are.
inline fn gather_values(
  pixels: [u8],
  stride: Size,
  extent: Extent,
  soft: Plane,
  edit values: [u8],
) -> Size {
  spec swatch = swatch_at(pixels, stride, extent)
  proved require pixels.size >= (extent.height - 1) * stride + size + padding
  proved require swatch.has_soft(soft), values.size == extent.width * extent.height + padding
  claim never panics
  claim result == ones_above(soft, size) and swatch.has_values(soft, values, size)

  proof swatches.values_fit(swatch, soft)

  // Along an outline or in sheer fabric, each row's soft pixels are already side by side.
  var count = 0, later_runs = u64(0)
  for y in 0..size {
    invariant if later_runs == 0 {
      every above in 0..y { rows.without_first_run(soft[above]) == 0 }
    }

    later_runs |= rows.without_first_run(soft[y])
  }

  if later_runs == 0 {
    for y in 0..extent.height {
      invariant count == ones_above(soft, y) and swatch.has_values(soft, values, y)

      spec before = values
      run = rows.load(pixels[y * stride + soft[y].trailing_zeros()..][..size])
      prove every x in 0..size {
        if has_bit(soft[y], x) { run[rows.ones_below(soft[y], x)] == swatch.pixel(x, y) }
      } by {
        rows.one_run_has_no_gaps(soft[y], x)
      }

      rows.store(run, edit values[count..count + size])
      proof swatches.row_is_added(swatch, soft, before, values, y)
      count += soft[y].count_ones()
    }
  } else {
    for y in 0..extent.height {
      invariant count == ones_above(soft, y) and swatch.has_values(soft, values, y)

      spec before = values
      if soft[y] != 0 {
        proof grids.rows_are_apart(stride, y, extent.height - 1)
        row = rows.load(pixels[y * stride..][..size])
        prove every x in 0..size { row[x] == swatch.pixel(x, y) }
        rows.gather(row, soft[y], edit values[count..count + size])
        count += soft[y].count_ones()
      }

      proof swatches.row_is_added(swatch, soft, before, values, y)
    }
  }

  count
}
