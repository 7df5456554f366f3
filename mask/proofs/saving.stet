// A lemma about a file's checksum.

part of cutout

// A file that's intact doesn't stay so if any one byte changes.
pub proof fn change_is_noticed(bytes: [u8], at: Int, byte: u8) {
  require is_intact(bytes), 0 <= at < bytes.size, byte != bytes[at]
  claim not is_intact(bytes.with_item_at(at, byte))

  end = bytes.size - checksum_size
  if at < end { crc.crc32c_shows_change(0, bytes[..end], at, byte) }
}
