# Notes

## Open questions
- SPEC.md doesn't say what to do if the original is already over the allowed data size. The command
  looks for an arrangement that fits and costs no more code. If it finds none, it proposes nothing.
- SPEC.md doesn't say whether a record may have several base pointers, or padding that's put in on
  purpose. Each record has one pointer, and only the padding that its order needs, so a proposal can
  be applied by reordering declarations.

## Rules that must always hold
1. Every field is aligned, lies inside its record and overlaps no other, however deeply it's nested.
2. A nested record has the same internal layout everywhere it appears.
3. The proposal never costs more code bytes than the original.
4. The proposal stays within the allowed data size.
5. The saving that's printed is what I get if I apply the printed offsets and aims.
6. The same input gives the same proposal, on any machine.
