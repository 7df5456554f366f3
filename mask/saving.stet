// Writes a mask as bytes, and reads it back. Numbers are little-endian.
//
//   file     "CUTM", version (u8), width (u32), height (u32), the tiles in reading order,
//            and the CRC-32C of all that (u32)
//   tile     0 and its opacity (u8), or 1, its solid plane, its soft plane and its soft values
//   plane    a bit for each row that differs from the one above (u64), and those rows (u64 each).
//            Above the first row is one of zeros.

part of cutout

const magic = "CUTM"
const format_version = 1
const header_size = magic.size + 1 + 4 + 4
const checksum_size = 4

// Says that `bytes` is this mask's file.
pub spec fn Mask.is_saved_as(self, bytes: [u8]) -> Bool {
  is_intact(bytes)
    and @has_size_in(bytes)
    and bytes[header_size..bytes.size - checksum_size] == bands.saved_from(@bands, 0)
}

pub spec fn Mask.has_size_in(self, bytes: [u8]) -> Bool {
  bytes.le32(magic.size + 1) == u32(@width) and bytes.le32(magic.size + 5) == u32(@height)
}

// Says that `bytes` has this mask's size and a good checksum, but lacks the end of its tiles.
pub spec fn Mask.is_partly_in(self, bytes: [u8]) -> Bool {
  is_intact(bytes)
    and @has_size_in(bytes)
    and bands.is_cut_from(
      bytes[header_size..bytes.size - checksum_size],
      bands.saved_from(@bands, 0),
    )
}

// Says that a file starts as this format does, and ends with its own checksum.
pub spec fn is_intact(bytes: [u8]) -> Bool {
  end = bytes.size - checksum_size
  end >= header_size
    and bytes.starts_with(magic)
    and bytes[magic.size] == format_version
    and bytes.le32(end) == crc.crc32c_of(0, bytes[..end])
}

// Returns the mask as bytes to store or send. Equal masks give equal bytes.
pub fn Mask.to_bytes(self) -> List<u8> {
  claim never panics
  claim terminates
  claim @is_saved_as(result)

  var out = List<u8>()
  out.reserve_exact(@file_size())
  out.extend(magic)
  out.push(format_version)
  out.put_le32(u32(@width))
  out.put_le32(u32(@height))

  // Each band is summed right after it's copied, while it's in the nearest cache.
  spec header = out
  var checksum = crc.crc32c(0, out)
  for row, band in @bands {
    invariant out[header_size..] + bands.saved_from(@bands, row) == bands.saved_from(@bands, 0)
    invariant checksum == crc.crc32c_of(0, out)

    out.extend(band.saved())
    checksum = crc.crc32c(checksum, band.saved())
  }

  spec checked = out
  out.put_le32(checksum)
  prove out[..out.size - checksum_size] == checked and out[..header_size] == header
  out
}

fn Mask.file_size(self) -> Int {
  claim never panics
  claim result >= 0

  var tiles_size = 0
  for row, band in @bands {
    invariant 0 <= tiles_size <= row * max_columns * bands.max_mixed_size

    proof bands.size_is_limited(band)
    tiles_size += band.saved().size
  }

  header_size + tiles_size + checksum_size
}

pub spec fn Mask.is_within(self, max_pixels: Int) -> Bool {
  max_pixels == system.no_limit or @width * @height <= max_pixels
}

// Reads what `to_bytes` wrote. Two bytes can stand for 4,096 pixels, so pass `max_pixels` if you
// don't trust the file. A mask that has more is refused before any memory is used for it.
pub fn Mask.from_bytes(bytes: [u8], max_pixels: Int = system.default_decode_limit) -> Mask
    fails Error {
  claim never panics
  claim terminates
  claim if succeeds {
    is_intact(bytes) and result.has_size_in(bytes) and result.is_within(max_pixels)
  }

  claim every mask: Mask {
    if mask.is_partly_in(bytes) { fails }
  }

  claim every mask: Mask {
    if mask.is_saved_as(bytes) and mask.is_within(max_pixels) {
      succeeds and mask.has_part(mask.rect(), result)
    }
  }

  claim every mask: Mask {
    if mask.is_saved_as(bytes) and not mask.is_within(max_pixels) {
      fails :too_large(width, height) and width == mask.width and height == mask.height
    }
  }

  if not bytes.starts_with(magic) { fail :not_a_mask }
  version = bytes.get(magic.size) else fail :damaged
  if version != format_version { fail :unknown_version(version) }

  end = bytes.size - checksum_size
  if end < header_size or bytes.load_le32(end) != crc.crc32c(0, bytes[..end]) { fail :damaged }

  // Anyone can forge a checksum, so the rest trusts nothing that it reads.
  (width, height) = (bytes.load_le32(magic.size + 1), bytes.load_le32(magic.size + 5))
  if width > max_side or height > max_side { fail :damaged }

  tiling = Tiling { width, height }
  if max_pixels != system.no_limit and tiling.width * tiling.height > max_pixels {
    fail :too_large(width, height)
  }

  found =
    bands.split(bytes[header_size..end], tiling.columns(), tiling.band_count()) else fail :damaged

  tiling.load_bands(found)
}

spec fn Mask.has_saved_bands(self, tiling: Tiling, saved: [[u8]]) -> Bool {
  @tiling() == tiling and saved.size == @bands.size and every row in 0..saved.size {
    @bands[row].is_saved_as(saved[row], @width, band_height(@height, row))
  }
}

fn Tiling.load_bands(self, saved: [[u8]]) -> Mask fails Error {
  proved require saved.size == @band_count()
  claim never panics
  claim if succeeds { result.tiling() == self }
  claim every mask: Mask {
    if mask.has_saved_bands(self, saved) { succeeds and mask.has_part(mask.rect(), result) }
  }

  loaded = parallel.filled_by(saved.size, row => Band.load(saved[row], @width, @height_at(row)))

  Mask { width: @width, height: @height, bands: loaded.map(band => band else fail Error.damaged) }
}
