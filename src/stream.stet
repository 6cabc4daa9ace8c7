// A source is only called by `fill_from`, and a sink only by the two `write`s. A stream notes its
// bytes in a `History`, which is what claims mean by the bytes that a call has read or written.
import crc
import xxh { Xxh64 }

// This is only for claims, and takes no memory.
pub type History = ProofOnly<List<u8>>

// A stream that's only written, and needs no checksum.
pub type PlainStream { pub readonly bytes: History = proof_only([]) }

pub fn PlainStream.new() -> PlainStream {
  claim result.bytes == []

  PlainStream {}
}

pub fn PlainStream.write<E>(edit self, bytes: [u8], sink: fn([u8]) fails E) fails E {
  claim @bytes == old @bytes + bytes

  @bytes = proof_only(@bytes + bytes)
  sink(bytes)
}

// An XXH64, high byte first. It isn't a u64, since many JSON readers would round that.
pub type Hash = [u8; 8]

// How far a stream has got, and the checksum and hash of the bytes that have passed.
pub type Stream {
  pub readonly size: Size = 0,
  pub readonly checksum: u32 = 0,
  hasher: Xxh64,
  first_hasher: ProofOnly<Xxh64>,
  pub readonly bytes: History = proof_only([]),
}
  claim @size == @bytes.size and @checksum == checksum_of(@bytes)
  claim has_hashed(@first_hasher, @hasher, @bytes)

pub spec fn checksum_of(bytes: [u8]) -> u32 {
  opaque
  crc.crc32c_of(0, bytes)
}

pub spec fn hash_of(bytes: [u8]) -> Hash {
  opaque
  xxh.xxh64_spec(bytes, 0).be_bytes()
}

// The hasher began as `first`, and has been given just these bytes.
spec fn has_hashed(first: Xxh64, hasher: Xxh64, bytes: [u8]) -> Bool {
  opaque
  first.is_new(0) and hasher.is_after_add(first, bytes)
}

pub fn Stream.new() -> Stream {
  claim result.bytes == []

  hasher = Xxh64.new()
  Stream { hasher, first_hasher: proof_only(hasher) }
}

pub fn Stream.hash(self) -> Hash {
  claim result == hash_of(@bytes)

  proof xxh.adds_concatenate64(@first_hasher, @hasher, @bytes, [])
  proof xxh.new_matches_spec64(@first_hasher, 0, @bytes)
  @hasher.digest().be_bytes()
}

pub fn Stream.write<E>(edit self, bytes: [u8], sink: fn([u8]) fails E) fails E {
  claim @bytes == old @bytes + bytes

  @record(bytes)
  sink(bytes)
}

// Reads the stream's next bytes, and returns how many. They fill `into` unless the source has
// ended.
pub fn Stream.fill<E>(edit self, edit into: [u8], source: fn(Int, edit [u8]) -> Int fails E) -> Size
    fails E {
  claim if succeeds {
    result <= into.size and @bytes == old @bytes + into[..result]
  }

  filled = fill_from(@size, edit into, source)
  @record(into[..filled])
  filled
}

// Reads from an offset until `into` is full or the source returns 0, and returns how many bytes.
pub fn fill_from<E>(start: Int, edit into: [u8], source: fn(Int, edit [u8]) -> Int fails E) -> Size
    fails E {
  claim if succeeds { result <= into.size }

  var filled: Size = 0
  while filled < into.size {
    decreases into.size - filled

    count = source(start + filled, edit into[filled..])
    if count == 0 { break }
    if not (0 < count <= into.size - filled) { panic("a source returned an impossible count") }
    filled += count
  }

  filled
}

// Notes the stream's next bytes.
pub fn Stream.record(edit self, bytes: [u8]) {
  claim @bytes == old @bytes + bytes

  @size += bytes.size
  @checksum = crc.crc32c(@checksum, bytes)
  @hasher.add(bytes)
  proof xxh.adds_join64(@first_hasher, old @hasher, @hasher, @bytes, bytes)
  @bytes = proof_only(@bytes + bytes)
}
