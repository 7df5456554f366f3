// Writes a mask as bytes, and reads it back. Numbers are little-endian.
//
//   file     "CUTM", version (u8), width (u32), height (u32), the tiles in reading order,
//            and the CRC-32C of all that (u32)
//   tile     0 and its opacity (u8), or 1, its solid plane, its soft plane and its soft values
//   plane    a bit for each row that differs from the one above (u64), and those rows (u64 each).
//            Above the first row is one of zeros.

part of cutout

const magic = "CUTM"
const format_version = 1

// Returns the mask as bytes to store or send. Equal masks give equal bytes.
pub fn Mask.to_bytes(self) -> List<u8> {
  var out = List<u8>()
  out.extend(magic)
  out.push(format_version)
  out.put_le32(u32(@width))
  out.put_le32(u32(@height))
  for band in @bands { out.extend(band.saved()) }
  out.put_le32(crc.crc32c(0, out))
  out
}

// Reads what `to_bytes` wrote. Its memory grows with the bytes, and not with the size they declare.
pub fn Mask.from_bytes(bytes: [u8]) -> Mask fails Error {
  claim never panics

  if not bytes.starts_with(magic) { fail :not_a_mask }
  version = bytes.get(magic.size) else fail :damaged
  if version != format_version { fail :unknown_version(version) }

  header_size = magic.size + 1
  end = bytes.size - 4
  if end < header_size or bytes.load_le32(end) != crc.crc32c(0, bytes[..end]) { fail :damaged }
  read_mask(bytes[header_size..end]) catch _ { fail :damaged }
}

// Anyone can forge a checksum, so this trusts nothing that it reads.
fn read_mask(body: [u8]) -> Mask {
  var input = cursor.new(body)
  var mask = Mask.without_tiles(input.le32(), input.le32())
  if mask.band_count() * mask.columns() > body.size { fail Error.damaged }

  for row in 0..mask.band_count() {
    var band = Builder(mask.columns())
    for column in 0..mask.columns() {
      match input.u8() {
        bands.uniform_tag => band.add_uniform(input.u8())
        bands.mixed_tag => {
          solid = read_plane(edit input)
          soft = read_plane(edit input)
          values = input.bytes(soft.sum(bits => bits.count_ones()))
          if not band.restore(solid, soft, values, mask.extent(column, row)) { fail Error.damaged }
        }
        else => fail Error.damaged
      }
    }

    mask.bands.push(band.finish())
  }

  if not input.is_at_end() { fail Error.damaged }
  mask
}

fn read_plane(edit input: cursor.Cursor) -> Plane {
  changes = input.le64()
  var plane = [u64(0); tile_size], bits = u64(0)
  for y in 0..tile_size {
    if ((changes >> y) & 1) == 1 { bits = input.le64() }
    plane[y] = bits
  }

  plane
}
