part of regenerating

// The sliver has each of the share's rows, times the lost library's weights.
spec fn is_summary(code: Code, lost: Int, share: [u8], sliver: [u8]) -> Bool {
  opaque
  rows = rows_in(code, share)
  sliver.size == rows.size
    and every at, row in rows { sliver[at] == dot(code.weights(lost), row, code.helpers) }
}

proof fn sliver_grows(
  code: Code,
  lost: Int,
  share: [u8],
  sliver: [u8],
  before: Blocks,
  after: Blocks,
  sources: [u32],
) {
  spec count = code.helpers

  require is_summary(code, lost, share, sliver), are_first_blocks(sources, count)
  require sliver.size % code.block_size == 0, share.size == sliver.size * count
  require before.count == count + 1, 0 < before.width <= code.block_size
  require after.count == before.count, after.width == before.width
  require every at in 0..after.width {
    after.section(at) == combined(before.section(at), count, code.weights(lost), sources)
  }

  claim is_summary(code, lost, share + before.span(0, count), sliver + after.span(count, 1))

  unfold is_summary(code, lost, share, sliver)
  stripes.adds_stripe(share, before.span(0, count), before, 0, count, code.block_size, sliver.size)
  (rows, longer) = (rows_in(code, share + before.span(0, count)), sliver + after.span(count, 1))
  prove every at, row in rows { longer[at] == dot(code.weights(lost), row, count) } by {
    if at < sliver.size {
      prove row == rows_in(code, share)[at]
    } else {
      prove longer[at] == after.section(at - sliver.size)[count]
      prove picked(before.section(at - sliver.size), sources) == row
    }
  }
}

proof fn summary_is_sliver(code: Code, helper: Int, lost: Int, share: [u8], sliver: [u8]) {
  require is_summary(code, lost, share, sliver)
  claim every collection: List<u8> {
    if is_share(code, helper, collection, share) {
      is_sliver(code, helper, lost, collection, sliver)
    }
  }
}
