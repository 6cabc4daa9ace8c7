// Saved manifests that have been damaged, or only written out differently.
import codec
import json { Tree }
import random
import regenerating { Code, Manifest, Problem }
import xxh
import ./helpers/encoded_collections { Encoded, any_encoded, five_stripes }

fn expect_refused(saved: [u8]) { expect json.decode<Manifest>(saved) fails json.Error { .. } }

test "a manifest whose size or code has changed is refused" {
  saved = json.encode(five_stripes().manifest)
  expect_refused(saved.replace(`"size":10000`, `"size":11000`))
  expect_refused(saved.replace(`"size":10000`, `"size":10001`))
  expect_refused(saved.replace(`"needed":3`, `"needed":2`))
  expect_refused(saved.replace(`"block_size":256`, `"block_size":257`))
}

test "a manifest is refused for damage to values that a restore might not use" {
  manifest = five_stripes().manifest
  saved = json.encode(manifest)
  checksum = manifest.share_checksums[5]
  expect_refused(saved.replace("{checksum}", "{checksum ^ 1}"))

  hashes = manifest.hashes.shares.map(hash => json.encode(hash))
  expect_refused(saved.replace("{hashes[4]},{hashes[5]}", "{hashes[5]},{hashes[4]}"))
}

// The path to each field and item, at any depth, so that one that's added later is tried too.
fn paths_in(tree: Tree) -> List<List<Text>> {
  children: List<(Text, Tree)> = match tree {
    :object(fields) =>
      List.filled_by(fields.names.size, at => (fields.names[at], fields.values[at]))
    :list(items) => List.filled_by(items.size, at => ("{at}", items[at]))
    else => []
  }

  var paths = List<List<Text>>()
  for (step, child) in children {
    path: List<Text> = [step]
    paths.push(path)
    for rest in paths_in(child) { paths.push(path + rest) }
  }

  paths
}

test "a manifest is refused if any part of it is missing or null" (seed: u32) {
  var rng = random.new(seed)
  saved = json.parse(json.encode(any_encoded(edit rng).manifest)).tree()
  for path in paths_in(saved) {
    steps = path.map(step => step[..])
    var damaged = copy saved
    expect damaged.put_at(steps, :null)
    expect_refused(damaged.json())
    expect damaged.remove_at(steps) is not none
    expect_refused(damaged.json())
  }
}

test "a manifest with any one bit flipped is refused, or reads back the same" {
  manifest = five_stripes().manifest
  saved = json.encode(manifest)
  for bit in 0..8 * saved.size {
    var damaged = copy saved.bytes
    damaged[bit / 8] ^= u8(1 << (bit % 8))
    is_harmless = (json.decode<Manifest>(damaged) == manifest) catch json.Error(_) { true }
    expect is_harmless
  }
}

test "a manifest is refused if any part of it comes from another" (seed: u32) {
  var rng = random.new(seed)
  saved = json.parse(json.encode(any_encoded(edit rng).manifest)).tree()
  var other = json.parse(json.encode(any_encoded(edit rng).manifest)).tree()
  for path in paths_in(saved) {
    steps = path.map(step => step[..])
    value = other.edit_at(steps, found => copy found) else continue
    var damaged = copy saved
    expect damaged.put_at(steps, value)
    if damaged != saved { expect_refused(damaged.json()) }
  }
}

test "a refusal says that the manifest is damaged" {
  saved = json.encode(five_stripes().manifest).replace(`"size":10000`, `"size":11000`)
  message = json.encode(json.decode<Manifest>(saved)) catch e { "{e}" }
  expect message.contains("the manifest is damaged")
}

data Holding is json.Json { title: Text, manifest: Manifest? }

test "a manifest is checked inside a caller's own record too" {
  holding = Holding { title: "Deeds", manifest: five_stripes().manifest }
  saved = json.encode(holding)
  expect json.decode<Holding>(saved) == holding
  expect json.decode<Holding>(saved.replace(`"size":10000`, `"size":11000`)) fails json.Error {
    path: "manifest",
    ..,
  }
}

test "any manifest that's saved reads back the same" (seed: u32) {
  var rng = random.new(seed)
  manifest = any_encoded(edit rng).manifest
  expect json.decode<Manifest>(json.encode(manifest)) == manifest
}

// Reverses the fields of every object, and adds an unknown one.
fn rearranged(tree: Tree) -> Tree {
  :object(fields) = tree else return tree
  var object = json.from_members([("note", json.from_text("shelf 4"))])
  for at, name in reverse fields.names { _ = object.put(name, rearranged(fields.values[at])) }
  object
}

test "other spacing, another order of fields and an unknown field aren't damage" {
  var encoded = five_stripes()
  saved = json.parse(json.encode(encoded.manifest)).tree()
  encoded.manifest = json.decode<Manifest>(json.pretty(rearranged(saved).json()))
  expect encoded.restore([3, 4, 5]) == encoded.collection

  encoded.shares[4][1000] ^= 0x01
  expect encoded.restore([3, 4, 5]) fails Problem.damaged_share(4)
}

// Works out a saved manifest's check from the words of docs/format.md.
fn plain_check(text: Str) -> Text {
  saved = json.parse(text)
  var numbers =
    ["libraries", "needed", "helpers", "block_size"].map(name => saved.at("code").at(name).u64())
  numbers.extend([saved.at("size").u64(), saved.at("checksum").u64()])
  for checksum in saved.at("share_checksums").items() { numbers.push(checksum.u64()) }

  var bytes = List<u8>()
  for number in numbers { bytes.put_be64(number) }
  bytes.extend(saved.at("hashes").at("collection").decode<List<u8>>())
  for hash in saved.at("hashes").at("shares").items() { bytes.extend(hash.decode<List<u8>>()) }
  codec.base64(xxh.xxh64(bytes).be_bytes())
}

// Manifests are kept for decades, so a change to this is a change of format.
test "a manifest's check is worked out as docs/format.md says" (seed: u32) {
  var rng = random.new(seed)
  saved = json.encode(any_encoded(edit rng).manifest)
  expect json.parse(saved).at("check").text() == plain_check(saved)
}

test "a manifest whose buffer could pass 1 GiB is refused, even if its check is right" {
  saved = json.encode(Encoded.new(Code.new(20, 10, 15, block_size: 256), "abcd").manifest)
  largest = saved.replace(`"block_size":256`, `"block_size":3408704`)
  expect json.decode<Manifest>(largest.replace(plain_check(saved), plain_check(largest))) succeeds
  too_large = saved.replace(`"block_size":256`, `"block_size":3408705`)
  expect_refused(too_large.replace(plain_check(saved), plain_check(too_large)))
}
