# Notes

## Open questions
None.

## Rules that must always hold
1. Any set of the required number of shares restores the collection exactly.
2. A rebuilt share is identical to the lost one.
3. The helpers' combined payload is exactly the size of the lost share.
4. A dearer helper is never chosen over an available cheaper one.
5. Memory doesn't grow with the collection.
6. A damaged, short, stale or mislabeled share or sliver is never passed off as a good result, whatever the collection holds. The checks, including the manifest's own, guard against accidents and not against a dishonest member.
7. Damage to a saved manifest is never blamed on a healthy share or sliver, and never lets a bad one through.
8. A manifest that `encode` made, saved and read back unchanged, is always accepted.
9. No code that's accepted makes a call ask for a buffer of more than 1 GiB.

## Other rules
- A helper's cost is one whole number, given by the caller. Helpers that cost the same are chosen by lower library number. A cost may be zero or negative, and the lost library's cost is ignored.
- Given more libraries than it needs, `restore` reads only the first ones listed, and doesn't fall back on the others. A list with an unknown or repeated library is refused.
- An empty collection has empty shares and slivers.
- Nothing is read past a share's or a sliver's expected size, so extra bytes after it are ignored.
- A bad sliver fails the rebuild, but the newcomer can't tell whose it was. A helper whose own share is damaged finds that out itself.
- A block is from 1 byte to 16 MiB. Its size is part of the format, and is kept in the manifest.
- A source that reports a negative count, or more bytes than it had room for, causes a panic.
