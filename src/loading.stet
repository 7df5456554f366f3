// Reads saved bands, which may hold anything.

part of bands

// Where a saved mixed tile's parts are, counting from its tag.
data Layout { soft_at: Size, values_at: Size, end: Size }

// Returns the layout of the tile that `bytes` starts with, if that's a whole mixed one.
inline fn layout_of(bytes: [u8]) -> Layout? {
  if bytes.first() != mixed_tag { return none }

  soft_at = 1 + planes.stored_size(try bytes.le64(1))
  values_at = soft_at + planes.stored_size(try bytes.le64(soft_at))
  if values_at > bytes.size { return none }

  end = values_at + planes.count_bits(planes.read_unpadded(bytes[soft_at..]), size)
  if end <= bytes.size { Layout { soft_at, values_at, end } } else { none }
}

inline fn starts_uniform(bytes: [u8]) -> Bool {
  bytes.size >= uniform_size and bytes[0] == uniform_tag
}

// Splits saved tiles into `count` bands. Returns none unless there are just enough of them.
pub simd fn split(bytes: [u8], columns: Size, count: Size) -> List<[u8]>? {
  claim if result is some(parts) { parts.size == count }

  var found = List<[u8]>(), rest = bytes
  for _ in 0..count {
    var end: Size = 0
    for _ in 0..columns {
      end += if starts_uniform(rest[end..]) {
        uniform_size
      } else {
        (try layout_of(rest[end..])).end
      }
    }

    found.push(rest[..end])
    rest = rest[end..]
  }

  if rest.is_empty() { found } else { none }
}

// Loads one of the bands that `split` returned. Returns none if a pixel is in both planes or
// outside its tile, or a value isn't soft, since the other code relies on all of that.
pub simd fn Band.load(saved: [u8], width: Size, height: tiles.Side) -> Frozen<Band>? {
  bytes = with_padding(saved)
  columns = width.ceil_div(size)
  var starts = List<Size>(), at: Size = 0, is_wasteful = false
  starts.reserve_exact(columns + 1)
  for column in 0..columns {
    starts.push(at)
    tile = bytes[at..saved.size]
    if starts_uniform(tile) {
      at += uniform_size
      continue
    }

    Layout { soft_at, values_at, end } = try layout_of(tile)
    extent = extent_at(column, width, height)
    (solid, soft) = (planes.read_unpadded(tile[1..]), planes.read_unpadded(tile[soft_at..]))
    if not fit_together(solid, soft, extent) { return none }
    if not rows.are_soft(bytes[at + values_at..], end - values_at) { return none }

    is_wasteful = is_wasteful
      or values_at != 1 + planes.least_size(solid) + planes.least_size(soft)
      or one_opacity(solid, tile[values_at..end], extent) is not none
    at += end
  }

  starts.push(at)
  if is_wasteful { rebuild(saved, width, height) } else { Frozen.of(Band { starts, bytes }) }
}

inline fn fit_together(solid: Plane, soft: Plane, extent: Extent) -> Bool {
  inside = extent.plane()
  var strays = u64(0)
  for y in 0..size {
    strays |= (solid[y] & soft[y]) | ((solid[y] | soft[y]) & ~inside[y])
  }

  strays == 0
}

// Loads a sound band that spells out a repeated row or a uniform tile, as a Builder never does.
fn rebuild(saved: [u8], width: Size, height: tiles.Side) -> Frozen<Band>? {
  columns = width.ceil_div(size)
  var band = Builder(columns), rest = saved
  for column in 0..columns {
    if starts_uniform(rest) {
      band.add_uniform(rest[1])
      rest = rest[uniform_size..]
      continue
    }

    Layout { soft_at, values_at, end } = try layout_of(rest)
    (solid, soft) = (planes.read_unpadded(rest[1..]), planes.read_unpadded(rest[soft_at..]))
    values = rest[values_at..end]
    extent = extent_at(column, width, height)
    if values.size > extent.width * extent.height { return none }

    band.add(solid, soft, extent, (edit room) => {
      room[..values.size].copy_from(values)
      values.size
    })

    rest = rest[end..]
  }

  band.finish()
}
