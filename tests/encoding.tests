import crc
import json
import random
import regenerating { Code, Manifest, Problem }
import xxh
import ./helpers/encoded_collections { Encoded, any_encoded, noise, read_at, rebuild }
import ./helpers/plain_format

fn expect_plain_shares(encoded: Encoded) {
  manifest = encoded.manifest
  code = manifest.code
  expect manifest.size == encoded.collection.size
  expect manifest.checksum == crc.crc32c(0, encoded.collection)
  expect manifest.hashes.collection == xxh.xxh64(encoded.collection).be_bytes()
  for library, share in encoded.shares {
    expect share
      == plain_format.share(code.needed, code.helpers, code.block_size, library, encoded.collection)
    expect share.size == manifest.share_size()
    expect manifest.share_checksums[library] == crc.crc32c(0, share)
    expect manifest.hashes.shares[library] == xxh.xxh64(share).be_bytes()
  }
}

// Shares are kept for decades, so a change to these bytes is a change of format.
test "a small collection has the shares that were worked out by hand" {
  // The matrix is [[1, 2], [2, 4]], and library x has the weights [x ^ 1, x].
  encoded = Encoded.new(Code.new(4, 2, 2), [1, 2, 4])
  expect encoded.shares == [[1, 2], [2, 4], [7, 14], [4, 8]]
}

test "every size up to three stripes is encoded as the plain version does it" {
  code = Code.new(5, 2, 3, block_size: 3)
  for size in 0..=45 { expect_plain_shares(Encoded.new(code, noise(size))) }
}

test "any code is encoded as the plain version does it" (seed: u32) {
  var rng = random.new(seed)
  expect_plain_shares(any_encoded(edit rng))
}

test "each of 256 libraries has the plain version's share" {
  (needed, helpers) = each((1, 1), (1, 2), (2, 2), (3, 5), (6, 8), (10, 15))
  code = Code.new(256, needed, helpers, block_size: 2)
  expect_plain_shares(Encoded.new(code, noise(3 * code.data_blocks() - 1)))
}

test "a source isn't read again once it has ended" {
  collection = noise(each(0, 7, 15, 16))
  var ends = 0
  _ = regenerating.encode(
    Code.new(5, 2, 3, block_size: 3),
    (at, edit into) => {
      if at == collection.size { ends += 1 }
      read_at(collection, at, edit into)
    },
    (_, _) => {},
  )

  expect ends == 1
}

data DiskFull { library: Int }

test "a sink's failure reaches the caller" {
  expect regenerating.encode(
    Code.new(5, 2, 3),
    (at, edit into) => read_at("folio", at, edit into),
    (library, _) => if library == 3 { fail DiskFull { library } },
  ) fails DiskFull { library: 3 }
}

test "a manifest is saved as JSON, and an impossible one isn't read" {
  manifest = Encoded.new(Code.new(3, 1, 2, block_size: 4), "").manifest
  saved = json.encode(manifest)

  // This is ef46db3751d8e999, the published XXH64 of no bytes.
  hash = `"70bbN1HY6Zk="`
  expect saved
    == `{"code":{"libraries":3,"needed":1,"helpers":2,"block_size":4},`
      + `"size":0,"checksum":0,"share_checksums":[0,0,0],`
      + `"hashes":{"collection":`
      + hash
      + `,"shares":[`
      + [hash, hash, hash].join(",")
      + `]},"check":"DjhAa8VXlhk="}`
  expect json.decode<Manifest>(saved) == manifest
  expect json.try_decode<Manifest>(saved.replace(`"helpers":2`, `"helpers":3`)) is none
  expect json.try_decode<Manifest>(saved.replace("[0,0,0]", "[0,0]")) is none
  expect json.try_decode<Manifest>(saved.replace("[{hash},", "[")) is none
}
