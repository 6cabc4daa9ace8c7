part of regenerating

proof fn downloads_grow(earlier: [Stream], slivers: [Stream], blocks: Blocks, width: Int) {
  require have_read(earlier, slivers, blocks, 0, 1, slivers.size)
  require are_as_long(earlier, width)
  claim are_as_long(slivers, width + blocks.width)
  claim payload(slivers) == slivers.size * (width + blocks.width)

  payload_adds_up(slivers, width + blocks.width)
}
