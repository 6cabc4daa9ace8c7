part of regenerating

// Reading one stripe, either as the next of several streams or as a copy that a ledger checks.

// Reads the next `count` blocks of each library's stream, into the buffer from `first` on. If a
// stream ends early, returns its library.
fn read_stripe<E>(
  libraries: [Int],
  edit streams: [Stream],
  edit blocks: Blocks,
  first: Size,
  count: Size,
  source: fn(Int, Int, edit [u8]) -> Int fails E,
) -> Int? fails E {
  proved require streams.size == libraries.size and first + streams.size * count <= blocks.count
  claim blocks.count == old blocks.count and blocks.width == old blocks.width
  claim if succeeds and result is none {
    have_read(old streams, streams, blocks, first, count, streams.size)
  }

  for slot, library in libraries {
    invariant have_read(old streams, streams, blocks, first, count, slot)

    edit into = blocks.span(first + slot * count, count)
    filled = streams[slot].fill(edit into, (at, edit rest) => source(library, at, edit rest))
    if filled < into.size { return library }
  }

  none
}

// The first `slots` streams have each gained their blocks of the buffer, and the rest nothing.
spec fn have_read(
  before: [Stream],
  after: [Stream],
  blocks: Blocks,
  first: Int,
  count: Int,
  slots: Int,
) -> Bool {
  after.size == before.size
    and first >= 0
    and count >= 0
    and first + after.size * count <= blocks.count
    and every slot, stream in after {
      stream.bytes
        == if slot < slots {
          before[slot].bytes + blocks.span(first + slot * count, count)
        } else {
          before[slot].bytes
        }
    }
}

// Reads a library's copy of a stripe. Returns how many bytes it found, and why the copy isn't good.
fn read_copy<E>(
  code: Code,
  owner: Owner,
  stripe: Size,
  edit into: [u8],
  share: fn(Int, edit [u8]) -> Int fails E,
  ledger: fn(Int, edit [u8]) -> Int fails E,
) -> (Size, Flaw?) fails E {
  // A copy is only good if it's all there, and matches its own part of the ledger.
  claim if succeeds and result.1 is none {
    result.0 == into.size
      and last read_part(owner, stripe) returned some(listed)
      and listed == Fingerprint.of(into)
  } except [share, ledger]

  filled = fill_from(start_in_share(code, stripe), edit into, share)
  if filled < into.size { return (filled, :damaged) }
  (filled, ledgers.flaw_of(into, read_part(owner, stripe, ledger)))
}

// Returns what a ledger says of a stripe, or none if that part of it isn't sound.
fn read_part<E>(
  owner: Owner,
  stripe: Size,
  ledger: fn(Int, edit [u8]) -> Int fails E,
) -> Fingerprint? fails E {
  var part = [u8(0); ledgers.part_size]
  filled = fill_from(stripe * ledgers.part_size, edit part, ledger)
  owner.fingerprint_in(stripe, part[..filled])
}
