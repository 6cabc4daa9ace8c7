part of regenerating

// Writes `length` bytes of the collection, from `offset` on, by `sink(bytes)`. It reads only the
// stripes that hold some of them, and takes each as `salvage` does, from the first `needed` of the
// libraries at which it's good. It needs their ledgers, since the manifest can't check a part of a
// share. Reads shares and ledgers each by `source(library, offset, edit into)`, and calls
// `report(library, stripe, flaw)` for each copy that it passes over.
//
// A stripe is checked before it's written, so what was written is right even if the call fails.
pub fn fetch<E>(
  manifest: Manifest,
  libraries: [Int],
  offset: Int,
  length: Int,
  share: fn(Int, Int, edit [u8]) -> Int fails E,
  ledger: fn(Int, Int, edit [u8]) -> Int fails E,
  report: fn(Int, Int, Flaw) fails E,
  sink: fn([u8]) fails E,
) fails E | Problem {
  spec is_allowed = manifest.code.are_libraries(libraries)
    and libraries.size >= manifest.code.needed
    and 0 <= offset <= offset + length <= manifest.size

  // If each copy that a ledger vouched for is true to a collection, then all that it ever writes is
  // the start of that collection's range.
  claim before PlainStream.write(written, bytes, _) {
    count = written.bytes.size + bytes.size
    is_allowed and 0 < count <= length and every original: List<u8> {
      if original.size == manifest.size and are_good_copies_true(manifest.code, original) {
        written.bytes + bytes == original[offset..offset + count]
      }
    }
  } except [share, ledger, report, sink]

  // It only succeeds once it has written the whole range.
  claim if succeeds { is_allowed }
  claim if succeeds and length > 0 {
    last PlainStream.write(written) returned _ and written.bytes.size == length
  } except [share, ledger, report, sink]

  // It only reads a listed library's copy of a stripe that holds some of the range.
  claim before read_copy(_, owner, stripe) {
    start = stripe * data_per_stripe(manifest.code)
    is_allowed
      and libraries.has(owner.library)
      and max(offset, start) < min(offset + length, start + data_per_stripe(manifest.code))
  } except [share, ledger, report, sink]

  // It reads each such copy at most once, and never goes back to an earlier stripe.
  claim before read_copy(_, owner, stripe, into) {
    into.size <= manifest.code.helpers * manifest.code.block_size
      and every read_copy(_, other, earlier) returned _ {
        earlier < stripe or (earlier == stripe and other.library != owner.library)
      }
  } except [share, ledger, report, sink]

  code = manifest.code
  check_libraries(code, libraries)
  check_range(manifest, offset, length)
  if length == 0 { return }

  end = offset + length
  (first_stripe, last_stripe) = (stripe_holding(code, offset), stripe_holding(code, end - 1))
  proof stripes_cover(manifest, first_stripe)
  proof stripes_cover(manifest, last_stripe)

  var recoverer = Recoverer.new(manifest, libraries, first_stripe)
  var fetched = PlainStream.new()
  for stripe in first_stripe..last_stripe + 1 {
    invariant fetched.bytes.size == min(max(stripe * data_per_stripe(code), offset), end) - offset
    invariant stripe == first_stripe
      or (last PlainStream.write(written) returned _ and written.bytes.size == fetched.bytes.size)
    invariant every read_copy(_, _, earlier) returned _ { earlier < stripe }
    invariant every original: List<u8> {
      if original.size == manifest.size and are_good_copies_true(code, original) {
        fetched.bytes == original[offset..offset + fetched.bytes.size]
      }
    }

    proof stripes_rise(code, first_stripe, stripe)
    proof stripes_rise(code, stripe, last_stripe)
    size = recoverer.recover(stripe, share, ledger, report)

    // The range may start or end inside this stripe.
    start = start_in_collection(code, stripe)
    fetched.write(recoverer.blocks.bytes[max(offset - start, 0)..min(end - start, size)], sink)
  }
}

fn check_range(manifest: Manifest, offset: Int, length: Int) fails Problem {
  claim succeeds == (0 <= offset <= offset + length <= manifest.size)

  // The sum of the offset and the length could overflow.
  if offset < 0 or length < 0 or length > manifest.size - offset {
    fail :no_such_range(offset: offset, length: length, size: manifest.size)
  }
}
