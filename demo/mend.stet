// Audits a library's share and its ledger, and mends what has rotted. It's written to be copied.
// Every library's files are in memory here, where yours would be on their own machines.
import regenerating { Code, Manifest, Problem, Repair }

const ledger_bytes_per_stripe = 20

// A bad share lists the stripes that are known to be damaged. It may have a bad ledger too.
type Health = healthy | bad_ledger | bad_share(List<Int>)

// What a sliver is for: a rebuild, or a patch of one stripe.
type Extent = whole_share | stripe(Int)

// The slivers that have been downloaded, by helper.
type Slivers = Map<Int, List<u8>>

data StillDamaged { library: Int }

data Consortium {
  manifest: Manifest,
  shares: List<List<u8>>,
  ledgers: List<List<u8>>,
  // How many bytes of slivers have been sent from one library to another.
  downloaded: Int = 0,
}

fn main() {
  collection = "Lots of copies keep stuff safe, but they needn't be whole copies."
  var shares = List.filled(5, List<u8>())
  manifest = regenerating.encode(
    Code.new(libraries: 5, needed: 2, helpers: 3, block_size: 4),
    (at, edit into) => read_at(collection, at, edit into),
    (library, bytes) => shares[library].extend(bytes),
  )

  var consortium = Consortium { manifest, shares, ledgers: List.filled(5, List<u8>()) }
  for library in 0..5 { consortium.make_ledger(library) }

  // A bit flips at library 4, and its next audit finds the stripe.
  consortium.shares[4][30] ^= 1
  consortium.mend(4, costs: [30, 90, 10, 20, none])
  Console.print("Library 4 is mended, after downloading {consortium.downloaded} bytes.")
}

// Ends with the library's share and ledger as they were first made, or fails. Only an audit can say
// that the job is done, so one follows each step.
fn Consortium.mend(edit self, library: Int, costs: [Int?]) {
  var health = @audit(library)
  if health is :bad_share(damaged) {
    for stripe in damaged { @try_to_patch(library, stripe, costs) }
    health = @audit(library)
  }

  if health is :bad_share(_) {
    @rebuild(library, costs)
    health = @audit(library)
  }

  if health is :bad_ledger {
    @make_ledger(library)
    health = @audit(library)
  }

  if health is not :healthy { fail StillDamaged { library } }

  // An audit doesn't look at extra bytes after either file.
  @shares[library].truncate(@manifest.share_size())
  @ledgers[library].truncate(ledger_bytes_per_stripe * @manifest.stripe_count())
}

// Ends with every library's share and ledger as they were first made, or fails. It downloads the
// whole collection if some library can't find enough helpers.
fn Consortium.mend_all(edit self, costs: [Int?]) {
  var healthy = List<Int>(), stuck = List.filled_by(@shares.size, library => library)

  // A library that's mended may be the helper that another lacked, so the rest get another try.
  loop {
    tried = replace(edit stuck, [])
    for library in tried {
      @mend(library, costs) catch Problem.too_few_helpers(_, _) {
        stuck.push(library)
        continue
      }

      healthy.push(library)
    }

    if stuck.is_empty() { return }
    if stuck == tried { break }
  }

  shares = @encode_again(healthy + stuck)
  for library in stuck {
    @shares[library] = shares[library]
    @mend(library, costs)
  }
}

// Salvages the collection from these libraries, and returns every share as it was first encoded.
fn Consortium.encode_again(self, libraries: [Int]) -> List<List<u8>> {
  var collection = List<u8>()
  regenerating.salvage(
    @manifest,
    libraries,
    (library, at, edit into) => read_at(@shares[library], at, edit into),
    (library, at, edit into) => read_at(@ledgers[library], at, edit into),
    (_, _, _) => {},
    bytes => collection.extend(bytes),
  )

  // With the manifest's own code and block size, the stored manifest and ledgers still apply.
  var shares = List.filled(@shares.size, List<u8>())
  _ = regenerating.encode(
    @manifest.code,
    (at, edit into) => read_at(collection, at, edit into),
    (library, bytes) => shares[library].extend(bytes),
  )

  shares
}

// If the share matches the manifest, then any stripe that isn't good is the ledger's fault.
fn Consortium.audit(self, library: Int) -> Health {
  var damaged = List<Int>(), has_flaws = false
  matches = regenerating.audit(
    @manifest,
    library,
    (at, edit into) => read_at(@shares[library], at, edit into),
    (at, edit into) => read_at(@ledgers[library], at, edit into),
    (stripe, flaw) => {
      has_flaws = true
      if flaw is :damaged { damaged.push(stripe) }
    },
  )

  if not matches { :bad_share(damaged) } else if has_flaws { :bad_ledger } else { :healthy }
}

// Mends a stripe if a patch can, and otherwise leaves it for the next audit to find. Each stripe
// has its own plan, since a helper that's bad at one may be needed for another.
fn Consortium.try_to_patch(edit self, library: Int, stripe: Int, take costs: List<Int?>) {
  var slivers = Slivers()
  {
    var repair = regenerating.plan_repair(@manifest, library, costs)
    if not @can_confirm(repair, stripe) { return }
    @download(edit repair, :stripe(stripe), edit costs, edit slivers)
    if @patch(repair, stripe, slivers) { return }

    // A wrong sliver doesn't show whose it was, so each helper is left out in turn.
    for suspect in repair.helpers {
      cost = replace(edit costs[suspect], none)
      var retry = regenerating.plan_repair(@manifest, library, costs)
      @download(edit retry, :stripe(stripe), edit costs, edit slivers)
      if @patch(retry, stripe, slivers) { return }
      costs[suspect] = cost
    }
  } catch Problem.too_few_helpers(_, _) {}
}

// Whether the library's ledger could confirm a patch. If not, its slivers aren't worth downloading.
// `patch` looks at the ledger before it reads a sliver, so it can be asked with empty ones.
fn Consortium.can_confirm(self, repair: Repair, stripe: Int) -> Bool {
  regenerating.patch(
    repair,
    [stripe],
    (_, _, edit _) => 0,
    (at, edit into) => read_at(@ledgers[repair.lost], at, edit into),
    (_, _) => {},
  ) catch problem {
    match problem {
      :unsound_ledger(_, _) => return false
      :short_patch_sliver(_, _) => {}
      else => fail problem
    }
  }

  true
}

// Writes the stripe in place, or returns false if a sliver is wrong.
fn Consortium.patch(edit self, repair: Repair, stripe: Int, slivers: Slivers) -> Bool {
  edit share = @shares[repair.lost]
  regenerating.patch(
    repair,
    [stripe],
    (helper, at, edit into) => read_at(slivers[helper], at, edit into),
    (at, edit into) => read_at(@ledgers[repair.lost], at, edit into),
    (at, bytes) => {
      share.grow_to(at + bytes.size, 0)  // The share may have been cut short.
      share[at..at + bytes.size].copy_from(bytes)
    },
  ) catch :wrong_patch_sliver(_) {
    return false
  }

  true
}

// Downloads those of a repair's slivers that aren't here yet. If a helper refuses, this takes it
// out of the costs and plans the repair again, keeping the other slivers.
fn Consortium.download(
  edit self,
  edit repair: Repair,
  extent: Extent,
  edit costs: [Int?],
  edit slivers: Slivers,
) {
  while repair.helpers.first_where(helper => not slivers.has(helper)) is some(helper) {
    slivers[helper] = @make_sliver(helper, repair.lost, extent) catch :short_share(_)
        | :damaged_share(_)
        | :damaged_stripe(_, _)
        | :unsound_ledger(_, _) {
      costs[helper] = none
      repair = regenerating.plan_repair(@manifest, repair.lost, costs)
      continue
    }

    @downloaded += slivers[helper].size
  }
}

// The old share is only replaced once the new one has matched. With files, use `io.save_with`.
fn Consortium.rebuild(edit self, library: Int, take costs: List<Int?>) {
  var repair = regenerating.plan_repair(@manifest, library, costs), slivers = Slivers()
  @download(edit repair, :whole_share, edit costs, edit slivers)

  var share = List<u8>()
  regenerating.rebuild(
    repair,
    (helper, at, edit into) => read_at(slivers[helper], at, edit into),
    bytes => share.extend(bytes),
  )

  @shares[library] = share
}

// The old ledger is only replaced once the new one is whole. With files, use `io.save_with`.
fn Consortium.make_ledger(edit self, library: Int) {
  var ledger = List<u8>()
  regenerating.make_ledger(
    @manifest,
    library,
    (at, edit into) => read_at(@shares[library], at, edit into),
    bytes => ledger.extend(bytes),
  )

  @ledgers[library] = ledger
}

// A helper would run this on its own machine, and send either its sliver or its `Problem`.
fn Consortium.make_sliver(self, helper: Int, lost: Int, extent: Extent) -> List<u8> {
  var sliver = List<u8>()
  match extent {
    :whole_share => regenerating.make_sliver(
      @manifest,
      helper,
      lost,
      (at, edit into) => read_at(@shares[helper], at, edit into),
      bytes => sliver.extend(bytes),
    )
    :stripe(stripe) => regenerating.make_patch_sliver(
      @manifest,
      helper,
      lost,
      [stripe],
      (at, edit into) => read_at(@shares[helper], at, edit into),
      (at, edit into) => read_at(@ledgers[helper], at, edit into),
      bytes => sliver.extend(bytes),
    )
  }

  sliver
}

fn read_at(bytes: [u8], at: Int, edit into: [u8]) -> Int {
  if at >= bytes.size { return 0 }
  count = min(into.size, bytes.size - at)
  into[..count].copy_from(bytes[at..at + count])
  count
}
