part of regenerating

// The sliver has each of the share's rows, times the lost library's weights.
spec fn is_summary(code: Code, lost: Int, share: [u8], sliver: [u8]) -> Bool {
  opaque
  rows = rows_in(code, share)
  sliver.size == rows.size
    and every at, row in rows { sliver[at] == dot(code.weights(lost), row, code.helpers) }
}

proof fn sliver_grows(
  code: Code,
  lost: Int,
  share: [u8],
  sliver: [u8],
  before: Blocks,
  after: Blocks,
  sources: [u32],
) {
  spec count = code.helpers

  require is_summary(code, lost, share, sliver), are_first_blocks(sources, count)
  require sliver.size % code.block_size == 0, share.size == sliver.size * count
  require before.count == count + 1, 0 < before.width <= code.block_size
  require after.count == before.count, after.width == before.width
  require every at in 0..after.width {
    after.section(at) == combined(before.section(at), count, code.weights(lost), sources)
  }

  claim is_summary(code, lost, share + before.span(0, count), sliver + after.span(count, 1))

  unfold is_summary(code, lost, share, sliver)
  stripes.adds_stripe(share, before.span(0, count), before, 0, count, code.block_size, sliver.size)
  (rows, longer) = (rows_in(code, share + before.span(0, count)), sliver + after.span(count, 1))
  prove every at, row in rows { longer[at] == dot(code.weights(lost), row, count) } by {
    if at >= sliver.size {
      prove picked(before.section(at - sliver.size), sources) == row
    }
  }
}

proof fn summary_is_sliver(code: Code, helper: Int, lost: Int, share: [u8], sliver: [u8]) {
  require is_summary(code, lost, share, sliver)
  claim every collection: List<u8> {
    if is_share(code, helper, collection, share) {
      is_sliver(code, helper, lost, collection, sliver)
    }
  }
}

// Each sliver's byte for one matrix.
spec fn received(slivers: [Stream], at: Int) -> [u8] {
  opaque

  claim result.size == slivers.size
  claim every slot, sliver in slivers { result[slot] == entry(sliver.bytes, at) }

  slivers.map(sliver => entry(sliver.bytes, at))
}

// Each of the share's first `done` rows is the weights times what was received for it.
spec fn is_rebuilt(code: Code, weights: [Row], slivers: [Stream], share: [u8], done: Int) -> Bool {
  rows = rows_in(code, share)
  slivers.size == code.helpers
    and share.size == done * code.helpers
    and rows.size == done
    and (every sliver in slivers { sliver.bytes.size == done })
    and every at, row in rows { row == applied(weights, received(slivers, at)) }
}

proof fn rebuilt_grows(
  code: Code,
  weights: [Row],
  earlier: [Stream],
  slivers: [Stream],
  share: [u8],
  before: Blocks,
  after: Blocks,
  done: Int,
) {
  spec count = code.helpers

  require is_rebuilt(code, weights, earlier, share, done), done % code.block_size == 0
  require weights.size == count, before.count == 2 * count, 0 < before.width <= code.block_size
  require after.count == before.count, after.width == before.width
  require have_read(earlier, slivers, before, 0, 1, count)
  require every at in 0..after.width {
    is_applied(weights, before.section(at), after.section(at), count)
  }

  claim is_rebuilt(code, weights, slivers, share + after.span(count, count), done + after.width)

  stripes.adds_stripe(share, after.span(count, count), after, count, count, code.block_size, done)

  rows = rows_in(code, share + after.span(count, count))
  prove every at, row in rows { row == applied(weights, received(slivers, at)) } by {
    if at < done {
      prove row == rows_in(code, share)[at] and received(slivers, at) == received(earlier, at)
    } else {
      prove every slot in 0..count {
        received(slivers, at)[slot] == before.section(at - done)[slot]
      }

      prove received(slivers, at) == before.section(at - done)[..count]
    }
  }
}

proof fn rebuilt_is_identical(
  repair: Repair,
  equations: [Row],
  weights: [Row],
  slivers: [Stream],
  share: [u8],
  done: Int,
  collection: [u8],
  lost: [u8],
) {
  spec code = repair.manifest.code

  require is_rebuilt(code, weights, slivers, share, done), matrix.undoes(weights, equations)
  require equations.size == code.helpers
  require every slot, helper in repair.helpers { equations[slot] == code.weights(helper) }
  require are_slivers(repair, collection, slivers), is_share(code, repair.lost, collection, lost)

  claim share == lost

  matrices = matrices_in(code, collection)
  prove is_sliver(code, repair.helpers[0], repair.lost, collection, slivers[0].bytes)
  prove matrices.size == done
  prove every at, data in matrices {
    rows_in(code, share)[at] == row_of(code, repair.lost, data)
  } by {
    row = row_of(code, repair.lost, data)
    prove every slot, helper in repair.helpers {
      received(slivers, at)[slot] == applied(equations, row)[slot]
    } by {
      format.is_symmetric(code, helper, repair.lost, data)
    }

    prove received(slivers, at) == applied(equations, row)
  }

  format.shares_are_unique(code, repair.lost, collection, share, lost)
}

proof fn payload_adds_up(slivers: [Stream], size: Int) {
  require every sliver in slivers { sliver.size == size }
  claim payload(slivers) == slivers.size * size
}
