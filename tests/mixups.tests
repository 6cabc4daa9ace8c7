// Shares that are whole, but belong to another library or to an older edition of the collection.
import crc
import regenerating { Code, Problem }
import ./memory { Consortium, noise }

// Many formats end each page or record with its CRC-32C, as this does.
fn page(contents: [u8]) -> List<u8> { concat([contents, crc.crc32c(0, contents).le_bytes()]) }

test "an older edition's share is refused, though its pages end with their own checksums" {
  code = Code.new(6, 3, 4)
  older = Consortium.new(code, page("The deed goes to Ann.") + page(noise(500)))
  var current = Consortium.new(code, page("The deed goes to Bob.") + page(noise(500)))
  current.shares[0] = older.shares[0]
  expect current.restore([0, 1, 2]) fails Problem.damaged_share(0)
}

test "swapped shares are refused, though their pages end with their own checksums" {
  var consortium = Consortium.new(Code.new(4, 2, 2), page("one") + page("two") + page("six"))
  consortium.shares.swap(0, 1)
  expect consortium.restore([0, 1]) fails Problem.damaged_share(0)
}
