// Sources for the programs in test/, slow/ and bench/. Each returns 0 at or past its end.

pub fn read_at(bytes: [u8], at: Int, edit into: [u8]) -> Int {
  if at >= bytes.size { return 0 }
  count = min(into.size, bytes.size - at)
  into[..count].copy_from(bytes[at..at + count])
  count
}

// A stream of `total` zeros, which takes no memory.
pub fn zeros(total: Int, at: Int, edit into: [u8]) -> Int {
  if at >= total { return 0 }
  count = min(into.size, total - at)
  into[..count].fill(0)
  count
}
