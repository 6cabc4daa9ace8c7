# Notes

## Open questions
- SPEC.md doesn't say what happens when a share has rotted or is mislabeled. Here a manifest keeps checksums beside the shares, so that the call fails. They catch accidents and not forgery. Does the consortium need to guard against a dishonest member?
- SPEC.md doesn't say what makes a helper dear. Here the caller gives each available library one whole number, since every helper sends the same number of bytes.

## Rules that must always hold
1. Any set of the required number of shares restores the collection exactly.
2. A rebuilt share is identical to the lost one.
3. The helpers' combined payload is exactly the size of the lost share.
4. A dearer helper is never chosen over an available cheaper one.
5. Memory doesn't grow with the collection.
6. A damaged, short or mislabeled share or sliver is never passed off as a good result.
