// A ledger has a part for each stripe of a share, by which that stripe can be checked alone.
// docs/format.md gives the format.
import crc
import xxh
import ./manifest as manifests { Manifest }
import ./stream { Hash }

pub const part_size = 20

pub type Part = [u8; part_size]

// A stripe's CRC-32C and its XXH64, which the manifest has for a whole share.
pub data Fingerprint { checksum: u32, hash: u64 }

pub fn Fingerprint.of(stripe: [u8]) -> Fingerprint {
  Fingerprint { checksum: crc.crc32c(0, stripe), hash: xxh.xxh64(stripe) }
}

// Whose ledger it is: one library's, for one manifest.
pub data Owner { manifest_check: Hash, library: Size }

pub fn Owner.new(manifest: Manifest, library: Size) -> Owner {
  Owner { manifest_check: manifests.check_of(manifest), library }
}

// The seal at the end of a part shows damage to it, and keeps it from being taken for another
// manifest's, library's or stripe's. Either would get a healthy stripe called damaged.
pub fn Owner.part(self, stripe: Size, fingerprint: Fingerprint) -> Part {
  var part = [u8(0); part_size]
  part[..4].copy_from(fingerprint.checksum.be_bytes())
  part[4..12].copy_from(fingerprint.hash.be_bytes())

  var sealed = [u8(0); 36]
  sealed[..8].copy_from(@manifest_check)
  sealed[8..16].copy_from(u64(@library).be_bytes())
  sealed[16..24].copy_from(u64(stripe).be_bytes())
  sealed[24..].copy_from(part[..12])
  part[12..].copy_from(xxh.xxh64(sealed).be_bytes())
  part
}

// What a stripe's part of the ledger says of it, or none if the part isn't sound.
pub fn Owner.fingerprint_in(self, stripe: Size, part: [u8]) -> Fingerprint? {
  // It accepts just the parts that could have been made for this owner and stripe.
  claim every made: Fingerprint { (result == made) == (part == @part(stripe, made)) }

  fingerprint = Fingerprint { checksum: try part.be32(0), hash: try part.be64(4) }
  if part == @part(stripe, fingerprint) { fingerprint } else { none }
}

// Why a stripe isn't good. It's damaged if some of its bytes are missing, or its part of the ledger
// is sound and shows a change. Otherwise it's unchecked if that part isn't sound.
pub type Flaw = damaged | unchecked

// Judges a stripe that has all its bytes.
pub fn flaw_of(bytes: [u8], listed: Fingerprint?) -> Flaw? {
  fingerprint = listed else return :unchecked
  if Fingerprint.of(bytes) == fingerprint { none } else { :damaged }
}

// A stripe is good by the part that was made for it.
pub proof fn healthy_is_good(owner: Owner, stripe: Size, bytes: [u8]) {
  spec part = owner.part(stripe, Fingerprint.of(bytes))
  claim flaw_of(bytes, owner.fingerprint_in(stripe, part)) is none
}

// Whatever a ledger holds, a stripe is only good by the part that those bytes would be given, and
// only damaged by one that was sealed for other bytes.
pub proof fn needs_a_seal(owner: Owner, stripe: Size, bytes: [u8], part: [u8]) {
  spec listed = owner.fingerprint_in(stripe, part)
  claim if flaw_of(bytes, listed) is none { part == owner.part(stripe, Fingerprint.of(bytes)) }
  claim if flaw_of(bytes, listed) == :damaged {
    listed is some(other) and other != Fingerprint.of(bytes) and part == owner.part(stripe, other)
  }
}
