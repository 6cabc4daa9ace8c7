# The format
Shares are kept for decades, so these bytes must never change. [README.md](../README.md) explains the terms.

## Shares and slivers
With k for `needed` and d for `helpers`, the collection is cut into stripes of B = k(k + 1)/2 + k(d − k) blocks. The last stripe has the narrowest blocks that hold what's left, and is padded with zeros. A stripe's blocks fill the first k rows of a symmetric d × d matrix M, each from its diagonal on, and the remaining corner is zero.

Library i, counting from 0, stores the d blocks of w(i)·M for each stripe, with no header. Its sliver for library f has the one block w(i)·M·w(f) for each. Arithmetic is on bytes, in GF(2⁸) modulo 0x11d. Entry j of w(i) is the value at i of the lowest polynomial that's 1 at j and 0 at the other points below k, or below d if j ≥ k. So the first k shares hold the data as it is.

## The manifest
The manifest has two checksums of the collection and of each share: a CRC-32C, and under `hashes` an XXH64 with seed 0, whose bytes are saved high first, in base64.

A saved manifest's `check` is another XXH64 with seed 0, saved in the same way: standard base64, with padding. It's the hash of these values, 8 bytes each, with nothing between them:
1. The numbers, each as an unsigned integer with its high byte first: the `code`'s `libraries`, `needed`, `helpers` and `block_size`, then `size`, `checksum`, and each of `share_checksums` in order.
2. The `hashes`, decoded from base64: `collection`, and then each of `shares` in order.

Every field is required, and each list has one item for each library. Spacing, the order of fields and unknown fields don't matter. This is the manifest of an empty collection:

    {"code":{"libraries":3,"needed":1,"helpers":2,"block_size":4},
     "size":0,"checksum":0,"share_checksums":[0,0,0],
     "hashes":{"collection":"70bbN1HY6Zk=","shares":["70bbN1HY6Zk=","70bbN1HY6Zk=","70bbN1HY6Zk="]},
     "check":"DjhAa8VXlhk="}

## Ledgers
A ledger has a part of 20 bytes for each stripe, in order, with no header. Its numbers are unsigned, with their high bytes first:

| Bytes | What they hold |
|-|-|
| 0 to 3 | The CRC-32C of the library's stripe, which is its d blocks |
| 4 to 11 | The XXH64 of that stripe, with seed 0 |
| 12 to 19 | The part's *seal*, which is the XXH64, with seed 0, of 36 bytes: the manifest's `check`, the library's number and the stripe's number, at 8 bytes each, and then bytes 0 to 11 of the part |

A part is sound if it's all there and its seal is right. With (3, 1, 1) and blocks of 4, library 2's ledger for the collection "stripes" is these two parts, in hex:

    f69736356622b49e81321f578783948266dbba00
    899bde698d19875d1ab2e0213372efae600874b9
