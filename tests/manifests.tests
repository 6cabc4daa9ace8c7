// Saved manifests that have been damaged, or only written out differently.
import json { Tree }
import random
import regenerating { Code, Manifest }
import ./memory { Consortium, any_consortium }

fn sample() -> Consortium {
  Consortium.new(Code.new(6, 3, 4, block_size: 256), List.filled_by(10_000, at => u8(at % 251)))
}

fn expect_refused(saved: [u8]) { expect json.decode<Manifest>(saved) fails json.Error { .. } }

test "a manifest whose size or code has changed is refused" {
  saved = json.encode(sample().manifest)
  expect_refused(saved.replace(`"size":10000`, `"size":11000`))
  expect_refused(saved.replace(`"size":10000`, `"size":10001`))
  expect_refused(saved.replace(`"needed":3`, `"needed":2`))
  expect_refused(saved.replace(`"block_size":256`, `"block_size":257`))
}

test "a manifest is refused for damage to values that a restore might not use" {
  manifest = sample().manifest
  saved = json.encode(manifest)
  checksum = manifest.share_checksums[5]
  expect_refused(saved.replace("{checksum}", "{checksum ^ 1}"))

  hashes = manifest.hashes.shares.map(hash => json.encode(hash))
  expect_refused(saved.replace("{hashes[4]},{hashes[5]}", "{hashes[5]},{hashes[4]}"))
}

// The path to each field and item, at any depth, so that one that's added later is tried too.
fn paths_in(tree: Tree) -> List<List<Text>> {
  children: List<(Text, Tree)> = match tree {
    :object(fields) =>
      List.filled_by(fields.names.size, at => (fields.names[at], fields.values[at]))
    :list(items) => List.filled_by(items.size, at => ("{at}", items[at]))
    else => []
  }

  var paths = List<List<Text>>()
  for (step, child) in children {
    path: List<Text> = [step]
    paths.push(path)
    for rest in paths_in(child) { paths.push(path + rest) }
  }

  paths
}

test "a manifest is refused if any part of it is missing or null" (seed: u32) {
  var rng = random.new(seed)
  saved = json.parse(json.encode(any_consortium(edit rng).manifest)).tree()
  for path in paths_in(saved) {
    steps = path.map(step => step[..])
    var damaged = copy saved
    expect damaged.put_at(steps, :null)
    expect_refused(damaged.json())
    expect damaged.remove_at(steps) is not none
    expect_refused(damaged.json())
  }
}

test "a manifest with any one bit flipped is refused, or reads back the same" {
  manifest = sample().manifest
  saved = json.encode(manifest)
  for bit in 0..8 * saved.size {
    var damaged = copy saved.bytes
    damaged[bit / 8] ^= u8(1 << (bit % 8))
    found = json.decode<Manifest>(damaged) catch _ { continue }
    expect found == manifest
  }
}

test "a manifest is refused if any part of it comes from another" (seed: u32) {
  var rng = random.new(seed)
  saved = json.parse(json.encode(any_consortium(edit rng).manifest)).tree()
  var other = json.parse(json.encode(any_consortium(edit rng).manifest)).tree()
  for path in paths_in(saved) {
    steps = path.map(step => step[..])
    value = other.edit_at(steps, found => copy found) else continue
    var damaged = copy saved
    expect damaged.put_at(steps, value)
    if damaged != saved { expect_refused(damaged.json()) }
  }
}
