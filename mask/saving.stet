// Writes a mask as bytes, and reads it back. Numbers are little-endian.
//
//   file     "CUTM", version (u8), width (u32), height (u32), the tiles in reading order,
//            and the CRC-32C of all that (u32)
//   tile     0 and its opacity (u8), or 1, its solid plane, its soft plane and its soft values
//   plane    a bit for each row that differs from the one above (u64), and those rows (u64 each).
//            Above the first row is one of zeros.

part of cutout

const magic = "CUTM"
const format_version = 1
const header_size = magic.size + 1 + 4 + 4
const checksum_size = 4

// Returns the mask as bytes to store or send. Equal masks give equal bytes.
pub fn Mask.to_bytes(self) -> List<u8> {
  var out = List<u8>()
  out.reserve_exact(header_size + @bands.sum(band => band.saved().size) + checksum_size)
  out.extend(magic)
  out.push(format_version)
  out.put_le32(u32(@width))
  out.put_le32(u32(@height))

  // Each band is summed right after it's copied, while it's in the nearest cache.
  var checksum = crc.crc32c(0, out)
  for band in @bands {
    out.extend(band.saved())
    checksum = crc.crc32c(checksum, band.saved())
  }

  out.put_le32(checksum)
  out
}

// Reads what `to_bytes` wrote. Its memory grows with the bytes, and not with the size they declare.
pub fn Mask.from_bytes(bytes: [u8]) -> Mask fails Error {
  claim never panics

  if not bytes.starts_with(magic) { fail :not_a_mask }
  version = bytes.get(magic.size) else fail :damaged
  if version != format_version { fail :unknown_version(version) }

  end = bytes.size - checksum_size
  if end < header_size or bytes.load_le32(end) != crc.crc32c(0, bytes[..end]) { fail :damaged }

  // Anyone can forge a checksum, so the rest trusts nothing that it reads.
  (width, height) = (bytes.load_le32(magic.size + 1), bytes.load_le32(magic.size + 5))
  if width > max_side or height > max_side { fail :damaged }

  frame = Frame { width, height }
  found =
    bands.split(bytes[header_size..end], frame.columns(), frame.band_count()) else fail :damaged
  loaded = parallel.filled_by(found.size, row => {
    Band.load(found[row], frame.width, frame.extent(0, row).height) else fail Error.damaged
  })

  Mask { width, height, bands: loaded }
}
