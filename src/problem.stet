pub type Problem = impossible_code | bad_block_size(Int)

pub Problem is Shown {
  fn text(self) -> Text {
    match self {
      :impossible_code => "a code needs 1 <= needed <= helpers < libraries <= 256"
      :bad_block_size(size) => "block_size is {size}, and must be from 1 byte to 16 MiB"
    }
  }
}
