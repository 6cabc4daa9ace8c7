part of regenerating

// Checks of the libraries that a call is given, and of whole streams against the manifest.

fn check_library(code: Code, library: Int) fails Problem {
  if not (0 <= library < code.libraries) { fail :no_such_library(library) }
}

fn check_libraries(code: Code, libraries: [Int]) fails Problem {
  claim succeeds == (code.are_libraries(libraries) and libraries.size >= code.needed)

  for at, library in libraries {
    invariant code.are_libraries(libraries[..at])

    check_library(code, library)
    if libraries[..at].has(library) { fail :repeated_library(library) }
  }

  if libraries.size < code.needed {
    fail :too_few_shares(given: libraries.size, needed: code.needed)
  }
}

fn check_share(manifest: Manifest, library: Int, share: Stream) fails Problem {
  if not matches_share(manifest, library, share) { fail :damaged_share(library) }
}

fn matches_share(manifest: Manifest, library: Int, share: Stream) -> Bool {
  require 0 <= library < manifest.code.libraries
  claim result == lists_share(manifest, library, share.bytes)

  share.checksum == manifest.share_checksums[library]
    and share.hash() == manifest.hashes.shares[library]
}

fn matches_collection(manifest: Manifest, collection: Stream) -> Bool {
  claim result == lists_collection(manifest, collection.bytes)

  collection.checksum == manifest.checksum and collection.hash() == manifest.hashes.collection
}

// The manifest has these bytes' checksum and their hash.
spec fn lists_share(manifest: Manifest, library: Int, share: [u8]) -> Bool {
  manifest.share_checksums.get(library) == checksum_of(share)
    and manifest.hashes.shares.get(library) == hash_of(share)
}

spec fn lists_collection(manifest: Manifest, collection: [u8]) -> Bool {
  manifest.checksum == checksum_of(collection) and manifest.hashes.collection == hash_of(collection)
}
