// Audits a library's share and its ledger, and mends what has rotted. It's written to be copied.
// Every library's files are in memory here, where yours would be on their own machines.
import regenerating { Code, Manifest }

data Consortium {
  manifest: Manifest,
  shares: List<List<u8>>,
  ledgers: List<List<u8>>,
  // How many bytes have been sent from one library to another.
  downloaded: Int = 0,
}

fn main() {
  collection = "Lots of copies keep stuff safe, but they needn't be whole copies."
  var shares = List.filled(5, List<u8>())
  manifest = regenerating.encode(
    Code.new(libraries: 5, needed: 2, helpers: 3, block_size: 4),
    (at, edit into) => read_at(collection, at, edit into),
    (library, bytes) => shares[library].extend(bytes),
  )

  var consortium = Consortium { manifest, shares, ledgers: List.filled(5, List<u8>()) }
  for library in 0..5 { consortium.make_ledger(library) }

  // A bit flips at library 4, and its next audit finds the stripe.
  consortium.shares[4][30] ^= 1
  consortium.mend(4, costs: [30, 90, 10, 20, none])
  Console.print("Library 4 is mended, after downloading {consortium.downloaded} bytes.")
}

fn Consortium.mend(edit self, library: Int, costs: [Int?]) {
  var damaged = List<Int>()
  matches = regenerating.audit(
    @manifest,
    library,
    (at, edit into) => read_at(@shares[library], at, edit into),
    (at, edit into) => read_at(@ledgers[library], at, edit into),
    (stripe, flaw) => if flaw is :damaged { damaged.push(stripe) },
  )
  if matches { return }

  // Each helper sends one block for each damaged stripe.
  repair = regenerating.plan_repair(@manifest, library, costs)
  var slivers = Map<Int, List<u8>>()
  for helper in repair.helpers {
    slivers[helper] = @download_patch_sliver(helper, library, damaged)
  }

  regenerating.patch(
    repair,
    damaged,
    (helper, at, edit into) => read_at(slivers[helper], at, edit into),
    (at, edit into) => read_at(@ledgers[library], at, edit into),
    (at, bytes) => write_at(edit @shares[library], at, bytes),
  )
}

// The old ledger is only replaced once the new one is whole. With files, use `io.save_with`.
fn Consortium.make_ledger(edit self, library: Int) {
  var ledger = List<u8>()
  regenerating.make_ledger(
    @manifest,
    library,
    (at, edit into) => read_at(@shares[library], at, edit into),
    bytes => ledger.extend(bytes),
  )

  @ledgers[library] = ledger
}

// The helper would make this on its own machine, and send either the sliver or its `Problem`.
fn Consortium.download_patch_sliver(edit self, helper: Int, lost: Int, stripes: [Int]) -> List<u8> {
  var sliver = List<u8>()
  regenerating.make_patch_sliver(
    @manifest,
    helper,
    lost,
    stripes,
    (at, edit into) => read_at(@shares[helper], at, edit into),
    (at, edit into) => read_at(@ledgers[helper], at, edit into),
    bytes => sliver.extend(bytes),
  )

  @downloaded += sliver.size
  sliver
}

fn read_at(bytes: [u8], at: Int, edit into: [u8]) -> Int {
  if at >= bytes.size { return 0 }
  count = min(into.size, bytes.size - at)
  into[..count].copy_from(bytes[at..at + count])
  count
}

fn write_at(edit share: List<u8>, at: Int, bytes: [u8]) {
  share.grow_to(at + bytes.size, 0)  // The share may have been cut short.
  share[at..at + bytes.size].copy_from(bytes)
}
