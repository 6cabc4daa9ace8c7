// An encoded collection whose libraries have made their ledgers, and whose disks may then rot.
import random
import regenerating { Code, Flaw, Manifest, Repair }
import ./encoded_collections { Encoded, any_encoded, five_stripes, read_at }

// A share, a ledger or a sliver. Reading it fails the test if a call goes back.
pub data File {
  bytes: List<u8>,
  // Its source returns 0 at these offsets.
  bad_sector: (Int, Int) = (0, 0),
  // These two are about the latest call.
  position: Int = 0,
  asked: List<Int> = [],
}

pub fn File.read(edit self, at: Int, edit into: [u8]) -> Int {
  expect at >= @position
  @asked.push(at)
  (from, to) = @bad_sector
  count = if at >= @bytes.size or from <= at < to {
    0
  } else {
    read_at(if at < from { @bytes.first_items(from) } else { @bytes[..] }, at, edit into)
  }

  @position = at + count
  count
}

pub data Archive {
  original: Encoded,
  original_ledgers: List<List<u8>> = [],
  manifest: Manifest,
  shares: List<File>,
  ledgers: List<File>,
  // What the latest call wrote and reported, even if it failed.
  written: List<u8> = [],
  passed_over: List<(Int, Int, Flaw)> = [],
  // The offset and size of each write of the latest patch.
  patched: List<(Int, Int)> = [],
  // What each library has sent for a patch.
  slivers: List<File> = [],
}

pub fn Archive.new(original: Encoded) -> Archive {
  shares = original.shares.map(bytes => File { bytes })
  var archive = Archive { original, manifest: original.manifest, shares, ledgers: [] }
  for library in 0..original.shares.size {
    bytes = archive.make_ledger(library)
    archive.original_ledgers.push(bytes)
    archive.ledgers.push(File { bytes })
    archive.slivers.push(File { bytes: [] })
  }

  archive.rewind()
  archive
}

// Nothing has rotted yet. A share has four stripes of 1,024 bytes, and one of 352.
pub fn five_stripe_archive() -> Archive { Archive.new(five_stripes()) }

fn Archive.rewind(edit self) {
  for edit file in @shares { (file.position, file.asked) = (0, []) }
  for edit file in @ledgers { (file.position, file.asked) = (0, []) }
  for edit file in @slivers { (file.position, file.asked) = (0, []) }
}

// It may go back just once, to the start of the share, and never skips.
pub fn Archive.make_ledger(edit self, library: Int) -> List<u8> {
  @rewind()
  @written.clear()
  regenerating.make_ledger(
    @manifest,
    library,
    (at, edit into) => {
      edit share = @shares[library]
      if at == 0 and share.asked.count(earlier => earlier == 0) == 1 { share.position = 0 }
      expect at == share.position
      share.read(at, edit into)
    },
    bytes => @written.extend(bytes),
  )

  @written
}

// Returns what was reported, and whether the share matches.
pub fn Archive.audit(edit self, library: Int) -> (List<(Int, Flaw)>, Bool) {
  @rewind()
  var reports = List<(Int, Flaw)>()
  matches = regenerating.audit(
    @manifest,
    library,
    (at, edit into) => @shares[library].read(at, edit into),
    (at, edit into) => @ledgers[library].read(at, edit into),
    (stripe, flaw) => reports.push((stripe, flaw)),
  )

  (reports, matches)
}

pub fn Archive.salvage(edit self, libraries: [Int]) -> List<u8> {
  @rewind()
  (@written, @passed_over) = ([], [])
  regenerating.salvage(
    @manifest,
    libraries,
    (library, at, edit into) => @shares[library].read(at, edit into),
    (library, at, edit into) => @ledgers[library].read(at, edit into),
    (library, stripe, flaw) => @passed_over.push((library, stripe, flaw)),
    bytes => @written.extend(bytes),
  )

  @written
}

pub fn Archive.fetch(edit self, libraries: [Int], offset: Int, length: Int) -> List<u8> {
  @rewind()
  (@written, @passed_over) = ([], [])
  regenerating.fetch(
    @manifest,
    libraries,
    offset,
    length,
    (library, at, edit into) => @shares[library].read(at, edit into),
    (library, at, edit into) => @ledgers[library].read(at, edit into),
    (library, stripe, flaw) => @passed_over.push((library, stripe, flaw)),
    bytes => @written.extend(bytes),
  )

  @written
}

pub fn Archive.patch_sliver(edit self, helper: Int, lost: Int, stripes: [Int]) -> List<u8> {
  @rewind()
  @written.clear()
  regenerating.make_patch_sliver(
    @manifest,
    helper,
    lost,
    stripes,
    (at, edit into) => @shares[helper].read(at, edit into),
    (at, edit into) => @ledgers[helper].read(at, edit into),
    bytes => @written.extend(bytes),
  )

  @written
}

pub fn Archive.send_slivers(edit self, repair: Repair, stripes: [Int]) {
  for helper in repair.helpers {
    bytes = @patch_sliver(helper, repair.lost, stripes)
    @slivers[helper] = File { bytes }
  }
}

// Patches the share in place, from the slivers that were sent.
pub fn Archive.patch(edit self, repair: Repair, stripes: [Int]) {
  @rewind()
  @patched.clear()
  regenerating.patch(
    repair,
    stripes,
    (helper, at, edit into) => @slivers[helper].read(at, edit into),
    (at, edit into) => @ledgers[repair.lost].read(at, edit into),
    (at, bytes) => {
      expect bytes == @original.shares[repair.lost][at..at + bytes.size]
      @shares[repair.lost].bytes.grow_to(at + bytes.size, 0)
      @shares[repair.lost].bytes[at..at + bytes.size].copy_from(bytes)
      @patched.push((at, bytes.size))
    },
  )
}

// Whether the latest call asked anything of a library's share or ledger.
pub fn Archive.was_read(self, library: Int) -> Bool {
  not (@shares[library].asked.is_empty() and @ledgers[library].asked.is_empty())
}

// The same, for one stripe.
pub fn Archive.was_read_at(self, library: Int, stripe: Int) -> Bool {
  (from, to) = @bounds(stripe)
  @shares[library].asked.any(at => from <= at < to)
    or @ledgers[library].asked.any(at => at / 20 == stripe)
}

// Any archive, with up to seven stripes, some of whose shares and ledgers have rotted.
pub fn any_archive(edit rng: random.Rng) -> Archive {
  code = any_encoded(edit rng).manifest.code
  size = rng.between(0, 7 * code.data_blocks() * min(code.block_size, 100))
  var archive = Archive.new(Encoded.new(code, rng.bytes(size)))
  for _ in 0..rng.between(0, 3 * code.libraries) {
    (library, other) = (rng.below(code.libraries), rng.below(code.libraries))
    if rng.chance(0.6) {
      archive.shares[library].rot(edit rng, archive.original.shares[other])
    } else {
      archive.ledgers[library].rot(edit rng, archive.original_ledgers[other])
    }
  }

  archive
}

pub fn File.rot(edit self, edit rng: random.Rng, another: [u8]) {
  if @bytes.is_empty() { return }
  at = rng.below(@bytes.size)
  match rng.below(8) {
    0 => @bytes.truncate(at)
    1 => @bytes.extend(rng.bytes(30))
    2 => @bytes = copy another
    3 => @bytes[at..min(at + 30, @bytes.size)].fill(0)
    4 => @bad_sector = (at, at + rng.between(1, 30))
    else => @bytes[at] ^= u8(rng.between(1, 255))
  }
}

// The bytes in a range, unless some of them are missing.
pub fn File.whole(self, from: Int, to: Int) -> [u8]? {
  if max(from, @bad_sector.0) < min(to, @bad_sector.1) { return none }
  @bytes.slice(from, to)
}

// Where a stripe starts and ends in a share.
pub fn Archive.bounds(self, stripe: Int) -> (Int, Int) {
  size = @manifest.code.helpers * @manifest.code.block_size
  (stripe * size, min((stripe + 1) * size, @original.shares[0].size))
}

// A copy is damaged if some of it is missing. Otherwise it's unchecked if its part of the ledger
// isn't sound, and damaged if it has changed. This compares with what was first stored, and uses no
// checksum.
pub fn Archive.plain_flaw(self, library: Int, stripe: Int) -> Flaw? {
  (from, to) = @bounds(stripe)
  bytes = @shares[library].whole(from, to) else return :damaged
  if not @is_sound(library, stripe) { return :unchecked }
  if bytes == @original.shares[library][from..to] { none } else { :damaged }
}

pub fn Archive.is_sound(self, library: Int, stripe: Int) -> Bool {
  (from, to) = (20 * stripe, 20 * stripe + 20)
  @ledgers[library].whole(from, to) is some(part) and part == @original_ledgers[library][from..to]
}

pub fn Archive.plain_audit(self, library: Int) -> (List<(Int, Flaw)>, Bool) {
  var reports = List<(Int, Flaw)>()
  for stripe in 0..@manifest.stripe_count() {
    if @plain_flaw(library, stripe) is some(flaw) { reports.push((stripe, flaw)) }
  }

  share = @original.shares[library]
  (reports, @shares[library].whole(0, share.size) is some(bytes) and bytes == share)
}
