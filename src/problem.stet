pub type Problem =
  | impossible_code
  | bad_block_size(Int)
  | block_too_large(given: Int, largest: Int)
  | no_such_library(Int)
  | repeated_library(Int)
  | too_few_shares(given: Int, needed: Int)
  | wrong_cost_count(given: Int, libraries: Int)
  | too_few_helpers(available: Int, needed: Int)
  | short_share(Int)
  | damaged_share(Int)
  | short_sliver(Int)
  | damaged_sliver
  | wrong_manifest
  | too_few_copies(stripe: Int, good: Int, needed: Int)
  | no_such_stripe(Int)
  | repeated_stripe(Int)
  | stripe_out_of_order(Int)
  | damaged_stripe(library: Int, stripe: Int)
  | unsound_ledger(library: Int, stripe: Int)
  | short_patch_sliver(helper: Int, stripe: Int)
  | wrong_patch_sliver(stripe: Int)
  | no_such_range(offset: Int, length: Int, size: Int)

pub Problem is Shown {
  fn text(self) -> Text {
    match self {
      :impossible_code => "a code needs 1 <= needed <= helpers < libraries <= 256"
      :bad_block_size(size) => "block_size is {size}, and must be from 1 byte to 16 MiB"
      :block_too_large(given, largest) =>
        "block_size is {given}, and this code allows at most {largest}"
      :no_such_library(library) => "there's no library {library}"
      :repeated_library(library) => "library {library} is given twice"
      :too_few_shares(given, needed) => "restoring needs {needed} shares, and was given {given}"
      :wrong_cost_count(given, libraries) => "there are {given} costs for {libraries} libraries"
      :too_few_helpers(available, needed) => "a repair needs {needed} helpers, and has {available}"
      :short_share(library) => "library {library}'s share ends early"
      :damaged_share(library) => "library {library}'s share doesn't match its checksum"
      :short_sliver(helper) => "library {helper}'s sliver ends early"
      :damaged_sliver => "the rebuilt share doesn't match its checksum, so a sliver is wrong"
      :wrong_manifest => "the shares match their checksums, but the collection doesn't"
      :too_few_copies(stripe, good, needed) =>
        "stripe {stripe} needs {needed} good copies, and has {good}"
      :no_such_stripe(stripe) => "there's no stripe {stripe}"
      :repeated_stripe(stripe) => "stripe {stripe} is given twice"
      :stripe_out_of_order(stripe) => "stripe {stripe} is given after a later one"
      :damaged_stripe(library, stripe) => "library {library}'s share is damaged at stripe {stripe}"
      :unsound_ledger(library, stripe) => "library {library}'s ledger can't check stripe {stripe}"
      :short_patch_sliver(helper, stripe) =>
        "library {helper}'s sliver ends early, at stripe {stripe}"
      :wrong_patch_sliver(stripe) =>
        "the rebuilt stripe {stripe} doesn't match the ledger, so a sliver is wrong"
      :no_such_range(offset, length, size) =>
        "a collection of size {size} has no range of length {length} at offset {offset}"
    }
  }
}
