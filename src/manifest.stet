import json { Json }
import xxh
import ./code { Code }
import ./stream { Hash }

// What's needed to make sense of a collection's shares. It's small, and can't be rebuilt from them,
// so every library should keep a copy. The checksums are CRC-32C.
pub data Manifest {
  code: Code,
  size: Size,
  checksum: u32,
  share_checksums: List<u32>,
  hashes: Hashes,
} where share_checksums.size == code.libraries, hashes.shares.size == code.libraries

// A CRC alone isn't enough: pages that end with their own CRC all look the same to it.
pub data Hashes { collection: Hash, shares: List<Hash> }

// How many bytes each library stores.
pub fn Manifest.share_size(self) -> Int { @code.share_size(@size) }

// How many bytes each helper sends for a repair.
pub fn Manifest.sliver_size(self) -> Size { @code.sliver_size(@size) }

// How many stripes the collection and each share have.
pub fn Manifest.stripe_count(self) -> Size { @sliver_size().ceil_div(@code.block_size) }

// A manifest is saved with a check of its own, so that a damaged one is refused as it's read back,
// and no call ever judges a share by it.
data Saved {
  code: Code,
  size: Size,
  checksum: u32,
  share_checksums: List<u32>,
  hashes: Hashes,
  check: Hash,
}

pub Saved is Json

pub Manifest is StandIn {
  is_lossless = true
  rejection = "the manifest is damaged, and doesn't match its own check"

  fn stand_in(self) -> Saved {
    Saved {
      code: @code,
      size: @size,
      checksum: @checksum,
      share_checksums: @share_checksums,
      hashes: @hashes,
      check: check_of(self),
    }
  }

  fn from_stand_in(take saved: Saved) -> Manifest? {
    claim if result is some(manifest) { manifest.stand_in() == saved }

    Saved { code, size, checksum, share_checksums, hashes, check } = take saved
    if share_checksums.size != code.libraries or hashes.shares.size != code.libraries {
      return none
    }

    manifest = Manifest { code, size, checksum, share_checksums, hashes }
    if check_of(manifest) == check { manifest } else { none }
  }
}

pub fn check_of(manifest: Manifest) -> Hash { xxh.xxh64(checked_bytes(manifest)).be_bytes() }

// Every value in the manifest, as docs/format.md lays them out.
fn checked_bytes(manifest: Manifest) -> List<u8> {
  code = manifest.code
  var bytes = List<u8>()
  bytes.put_be64(u64(code.libraries))
  bytes.put_be64(u64(code.needed))
  bytes.put_be64(u64(code.helpers))
  bytes.put_be64(u64(code.block_size))
  bytes.put_be64(u64(manifest.size))
  bytes.put_be64(manifest.checksum)
  for checksum in manifest.share_checksums { bytes.put_be64(checksum) }
  bytes.extend(manifest.hashes.collection)
  for hash in manifest.hashes.shares { bytes.extend(hash) }
  bytes
}

// A manifest that's saved and read back unchanged is always accepted.
pub proof fn reads_back(manifest: Manifest) {
  claim json.try_decode<Manifest>(json.encode(manifest)) == manifest
}
