// Spreads a file over six libraries, loses a share, repairs it, and restores the file. The shares
// and slivers are files in a temporary folder, which is removed at the end.
import io
import json
import regenerating { Code, Manifest }

const names: List<Text> = ["Aberdeen", "Bologna", "Coimbra", "Dublin", "Erfurt", "Fribourg"]

data Usage {}

Usage is Shown {
  fn text(self) -> Text { "usage: demo FILE" }
}

fn main() {
  [path] = Env.args() else fail Usage {}
  io.with_temp_folder(folder => {
    spread(io.open("{path}"), folder)
    manifest = json.decode<Manifest>(io.read("{folder}/manifest.json"))

    io.remove("{folder}/share-1")
    Console.print("{names[1]} loses its disks, and {names[3]} is offline.")
    repair(manifest, folder, 1, [30, none, 10, none, 20, 90])
    restore(manifest, folder, [1, 5])
  })
}

fn spread(collection: io.File, folder: Path) {
  code = Code.new(libraries: names.size, needed: 2, helpers: 3)
  var shares = List<io.File>()
  for library in 0..code.libraries { shares.push(io.open_to_write("{folder}/share-{library}")) }
  manifest = regenerating.encode(
    code,
    (at, edit into) => collection.read_at(at, edit into),
    (library, bytes) => shares[library].add(bytes),
  )

  for share in shares { share.sync() }
  io.save("{folder}/manifest.json", json.encode(manifest))
  Console.print("{manifest.size} bytes became {code.libraries} shares of {manifest.share_size()}.")
}

fn repair(manifest: Manifest, folder: Path, lost: Int, costs: [Int?]) {
  plan = regenerating.plan_repair(manifest, lost, costs)

  // Each helper would do this on its own machine, and send the sliver to the newcomer.
  var slivers = Map<Int, io.File>()
  for helper in plan.helpers {
    share = io.open("{folder}/share-{helper}")
    sliver = io.open_to_write("{folder}/sliver-{helper}")
    regenerating.make_sliver(
      manifest,
      helper,
      lost,
      (at, edit into) => share.read_at(at, edit into),
      bytes => sliver.add(bytes),
    )
    Console.print("  {names[helper]} sends {sliver.size()} bytes.")
    slivers[helper] = sliver
  }

  // With save_with, the file only appears if the call succeeds, and so has matched its checksum.
  path: Path = "{folder}/share-{lost}"
  io.save_with(path, add => {
    regenerating.rebuild(
      plan,
      (helper, at, edit into) => slivers[helper].read_at(at, edit into),
      bytes => add(bytes),
    )
  })

  Console.print("{names[lost]} has rebuilt its share of {io.open(path).size()} bytes.")
}

fn restore(manifest: Manifest, folder: Path, libraries: [Int]) {
  var shares = Map<Int, io.File>()
  for library in libraries { shares[library] = io.open("{folder}/share-{library}") }
  path: Path = "{folder}/restored"
  io.save_with(path, add => {
    regenerating.restore(
      manifest,
      libraries,
      (library, at, edit into) => shares[library].read_at(at, edit into),
      bytes => add(bytes),
    )
  })

  holders = libraries.map(library => names[library]).join(" and ")
  Console.print("{holders} have restored all {io.open(path).size()} bytes.")
}
