// Saved manifests that have been damaged, or only written out differently.
import json { Tree }
import random
import regenerating { Manifest }
import ./memory { any_consortium }

fn expect_refused(saved: [u8]) { expect json.decode<Manifest>(saved) fails json.Error { .. } }

// The path to each field and item, at any depth, so that one that's added later is tried too.
fn paths_in(tree: Tree) -> List<List<Text>> {
  children: List<(Text, Tree)> = match tree {
    :object(fields) =>
      List.filled_by(fields.names.size, at => (fields.names[at], fields.values[at]))
    :list(items) => List.filled_by(items.size, at => ("{at}", items[at]))
    else => []
  }

  var paths = List<List<Text>>()
  for (step, child) in children {
    path: List<Text> = [step]
    paths.push(path)
    for rest in paths_in(child) { paths.push(path + rest) }
  }

  paths
}

test "a manifest is refused if any part of it is missing or null" (seed: u32) {
  var rng = random.new(seed)
  saved = json.parse(json.encode(any_consortium(edit rng).manifest)).tree()
  for path in paths_in(saved) {
    steps = path.map(step => step[..])
    var damaged = copy saved
    expect damaged.put_at(steps, :null)
    expect_refused(damaged.json())
    expect damaged.remove_at(steps) is not none
    expect_refused(damaged.json())
  }
}
