import json { Json }
import ./code { Code }
import ./stream { Hash }

// What's needed to make sense of a collection's shares. It's small, and can't be rebuilt from them,
// so every library should keep a copy. The checksums are CRC-32C.
pub data Manifest {
  code: Code,
  size: Size,
  checksum: u32,
  share_checksums: List<u32>,
  hashes: Hashes,
} where share_checksums.size == code.libraries, hashes.shares.size == code.libraries

// A CRC alone isn't enough: pages that end with their own CRC all look the same to it.
pub data Hashes { collection: Hash, shares: List<Hash> }

pub Manifest is Json

// How many bytes each library stores.
pub fn Manifest.share_size(self) -> Int { @code.share_size(@size) }

// How many bytes each helper sends for a repair.
pub fn Manifest.sliver_size(self) -> Size { @code.sliver_size(@size) }
