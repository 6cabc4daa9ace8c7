# Notes

## Open questions
None.

## Rules that must always hold
1. Any set of the required number of shares restores the collection exactly. So does a salvage, whenever each stripe is good at `needed` of the listed libraries.
2. A rebuilt share is identical to the lost one.
3. The helpers' slivers add up to exactly the size of what they replace, whether that's a lost share or the stripes of a patch.
4. A dearer helper is never chosen over an available cheaper one.
5. Memory doesn't grow with the collection, and no code that's accepted makes a call ask for a buffer of more than 1 GiB.
6. A damaged, short, stale or mislabeled share or sliver is never passed off as a good result, whatever the collection holds. The checks, including the manifest's own, guard against accidents and not against a dishonest member.
7. A manifest that `encode` made, saved and read back unchanged, is always accepted. Damage to a saved manifest is never blamed on a healthy share or sliver, and never lets a bad one through.
8. Salvage, fetch and patch never write a wrong byte, even when they go on to fail, so a fetched range is exactly the bytes that were encoded at those offsets. A healthy stripe is never called damaged. Both rely on callers throwing away an unfinished ledger if its share changed while it was being made, or an earlier version made it.
9. How much a fetch reads depends on the range and the code, and doesn't grow with the rest of the collection.
10. Wherever the making of a ledger stops, nothing that it wrote vouches for damage that the share had when it began.
11. The example of mending, demo/mend.stet, never succeeds while its library's share or ledger is damaged.

## Other rules
- A helper's cost is one whole number, which may be zero or negative. The lost library's cost is ignored.
- Given more libraries than it needs, `restore` reads only the first ones listed, and doesn't fall back on the others. A list with an unknown or repeated library is refused.
- An empty collection has empty shares and slivers.
- Nothing is read past a share's, a sliver's or a ledger's expected size, so extra bytes after it are ignored. The example of mending cuts them off its library's share and ledger, once both are healthy.
- A bad sliver fails the rebuild, but the newcomer can't tell whose it was. A helper whose own share is damaged finds that out itself.
- An audit's answer about the whole share comes from the manifest alone, whatever state the ledger is in.
- A fetch works in whole stripes. It needs `needed` good copies of each stripe that holds some of the range, even if the damage is outside the range or fewer libraries hold those bytes as they are.
- A fetch checks its list of libraries before its range, so if both are bad, it names the list.
- A patch's list of stripes is refused for its first entry that's unknown, the same as the one before, or lower. An empty list reads and writes nothing, but a bad library number is still refused.
- If a stripe's slivers come out wrong, the example of mending tries it without each helper in turn, but never without two. It keeps the stripes that it has patched even if it then fails, and fills any gap before them with zeros.
- A source that reports a negative count, or more bytes than it had room for, causes a panic.
