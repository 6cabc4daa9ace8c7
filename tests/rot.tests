// A consortium whose libraries have made their ledgers, and whose disks may then rot.
import regenerating { Code, Manifest }
import ./memory { Consortium, read_at }

// A share, a ledger or a sliver. Reading it fails the test if a call goes back.
pub data File {
  bytes: List<u8>,
  // Its source returns 0 at these offsets.
  bad_sector: (Int, Int) = (0, 0),
  // These two are about the latest call.
  position: Int = 0,
  asked: List<Int> = [],
}

pub fn File.read(edit self, at: Int, edit into: [u8]) -> Int {
  expect at >= @position
  @asked.push(at)
  (from, to) = @bad_sector
  count = if at >= @bytes.size or from <= at < to {
    0
  } else {
    read_at(if at < from { @bytes.first_items(from) } else { @bytes[..] }, at, edit into)
  }

  @position = at + count
  count
}

pub data Archive {
  original: Consortium,
  manifest: Manifest,
  shares: List<File>,
  ledgers: List<File>,
}

pub fn Archive.new(original: Consortium) -> Archive {
  shares = original.shares.map(bytes => File { bytes })
  var archive = Archive { original, manifest: original.manifest, shares, ledgers: [] }
  for library in 0..original.shares.size {
    ledger = File { bytes: archive.make_ledger(library) }
    archive.ledgers.push(ledger)
  }

  archive.rewind()
  archive
}

// A share has four stripes of 1,024 bytes, and one of 352.
pub fn sample() -> Archive {
  collection = List.filled_by(10_000, at => u8(at % 251))
  Archive.new(Consortium.new(Code.new(6, 3, 4, block_size: 256), collection))
}

fn Archive.rewind(edit self) {
  for edit file in @shares { (file.position, file.asked) = (0, []) }
  for edit file in @ledgers { (file.position, file.asked) = (0, []) }
}

pub fn Archive.make_ledger(edit self, library: Int) -> List<u8> {
  @rewind()
  var ledger = List<u8>()
  regenerating.make_ledger(
    @manifest,
    library,
    (at, edit into) => @shares[library].read(at, edit into),
    bytes => ledger.extend(bytes),
  )

  ledger
}
