// How far a stream has got, and the checksum of the bytes that have passed.
import crc

pub type Stream { pub readonly size: Size = 0, pub readonly checksum: u32 = 0 }

pub fn Stream.new() -> Stream { Stream {} }

pub fn Stream.record(edit self, bytes: [u8]) {
  @size += bytes.size
  @checksum = crc.crc32c(@checksum, bytes)
}

// Reads the stream's next bytes, and returns how many. They fill `into` unless the source has
// ended.
pub fn Stream.fill<E>(edit self, edit into: [u8], source: fn(Int, edit [u8]) -> Int fails E) -> Size
    fails E {
  var filled: Size = 0
  while filled < into.size {
    decreases into.size - filled

    count = source(@size + filled, edit into[filled..])
    if count == 0 { break }
    if not (0 < count <= into.size - filled) { panic("a source returned an impossible count") }
    filled += count
  }

  @record(into[..filled])
  filled
}
