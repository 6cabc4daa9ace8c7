// A collection with its manifest and its shares, all in memory.
import random
import regenerating { Code, Manifest, Repair }

pub data Encoded { collection: List<u8>, manifest: Manifest, shares: List<List<u8>> }

// A source that gives at most 1,000 bytes at once, as a socket might. Asking it beyond its end
// fails the test. Only the calls that read a ledger may do that, and `File.read` allows it.
pub fn read_at(bytes: [u8], at: Int, edit into: [u8]) -> Int {
  count = min(min(into.size, bytes.size - at), 1000)
  into[..count].copy_from(bytes[at..at + count])
  count
}

pub fn Encoded.new(code: Code, collection: [u8]) -> Encoded {
  var shares = List.filled(code.libraries, List<u8>())
  manifest = regenerating.encode(
    code,
    (at, edit into) => read_at(collection, at, edit into),
    (library, bytes) => shares[library].extend(bytes),
  )

  Encoded { collection, manifest, shares }
}

pub fn noise(size: Size) -> List<u8> {
  var rng = random.new(size)
  rng.bytes(size)
}

// It's small enough to damage at every byte. A share has two stripes of 9 bytes, and one of 6.
pub fn three_stripes() -> Encoded { Encoded.new(Code.new(5, 2, 3, block_size: 3), noise(37)) }

// Byte i is i mod 251. A full stripe holds 2,304 bytes of it.
pub fn five_stripes() -> Encoded {
  Encoded.new(Code.new(6, 3, 4, block_size: 256), List.filled_by(10_000, at => u8(at % 251)))
}

// Any code of up to 12 libraries, with up to three stripes of data. Some have blocks that are wide
// enough for vectors.
pub fn any_encoded(edit rng: random.Rng) -> Encoded {
  libraries = rng.between(2, 12)
  helpers = rng.between(1, libraries - 1)
  block_size = if rng.chance(0.2) { rng.between(256, 300) } else { rng.between(1, 9) }
  code = Code.new(libraries, rng.between(1, helpers), helpers, block_size)
  size = rng.between(0, 3 * code.data_blocks() * block_size)
  Encoded.new(code, rng.bytes(size))
}

pub fn Encoded.restore(self, libraries: [Int]) -> List<u8> {
  var restored = List<u8>()
  regenerating.restore(
    @manifest,
    libraries,
    (library, at, edit into) => read_at(@shares[library], at, edit into),
    bytes => restored.extend(bytes),
  )

  restored
}

// Plans a repair for which only these libraries are available.
pub fn Encoded.plan(self, lost: Int, available: [Int]) -> Repair {
  regenerating.plan_repair(
    @manifest,
    lost,
    List.filled_by(@shares.size, library => available.find(library)),
  )
}

pub fn Encoded.sliver(self, helper: Int, lost: Int) -> List<u8> {
  var sliver = List<u8>()
  regenerating.make_sliver(
    @manifest,
    helper,
    lost,
    (at, edit into) => read_at(@shares[helper], at, edit into),
    bytes => sliver.extend(bytes),
  )

  sliver
}

pub fn Encoded.slivers(self, repair: Repair) -> Map<Int, List<u8>> {
  var slivers = Map<Int, List<u8>>()
  for helper in repair.helpers { slivers[helper] = @sliver(helper, repair.lost) }
  slivers
}

pub fn rebuild(repair: Repair, slivers: Map<Int, List<u8>>) -> List<u8> {
  var share = List<u8>()
  regenerating.rebuild(
    repair,
    (helper, at, edit into) => read_at(slivers[helper], at, edit into),
    bytes => share.extend(bytes),
  )

  share
}

// Every way to pick `count` of the numbers below `limit`.
pub fn subsets(limit: Int, count: Int) -> List<List<Int>> {
  var found = List<List<Int>>()
  for set in 0..1 << limit {
    members = List.filled_by(limit, at => at).filter(at => (set >> at) & 1 == 1)
    if members.size == count { found.push(members) }
  }

  found
}

pub fn shuffled(edit rng: random.Rng, limit: Size) -> List<Int> {
  var numbers = List.filled_by(limit, at => at)
  rng.shuffle(edit numbers)
  numbers
}
