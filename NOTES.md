# Notes

## Open questions
- SPEC.md doesn't say what to do if the original is already over the allowed data size. The command
  looks for an arrangement that fits and costs no more code. If it finds none, it proposes nothing.
  In a large group, one may exist all the same.
- SPEC.md doesn't say whether a record may have several base pointers, or padding that's put in on
  purpose. Each record has one pointer, and only the padding that its order needs, so a proposal can
  be applied by reordering declarations.
- Does the allowed data size include the linker's padding between instances? The command leaves it
  out, which is exact if the linker places the most aligned first. If it keeps the declared order, a
  proposal can need more: six records that took 32 bytes took 40, and were reported as 32. Counting
  it would need the link order in the input.
- May a pointer aim outside its record? The command never proposes that, and refuses an `aim` that
  does. It would save more only with a reach that leaves out some of the record's ends, as -4..-1
  does.
- Can an access by a computed index use a short instruction? The command assumes not. If it can, and
  it's left out as advised below, a proposal may move its array out of reach and save less than it
  says. It could then be listed as a use of element 0.
- Will a firmware have over 1,000 records that aren't nested together, each with padding that buys
  code? The data is then shared out only roughly, to bound the memory. In a trial, 1,000 of them got
  nearly all of the possible saving, 3,000 got two thirds, and 10,000 got none.

## Rules that must always hold
1. Every field is aligned, lies inside its record and overlaps no other, however deeply it's nested.
2. A nested record has the same internal layout everywhere it appears.
3. The proposal never costs more code bytes than the original.
4. The proposal stays within the allowed data size.
5. The saving that's printed is what I get if I apply the printed offsets and aims.
6. The same input gives the same proposal, on any machine.

## Other rules
- A record keeps its order unless a new one saves code or is needed to fit the data. A pointer keeps
  its aim unless another saves code, or its record has shrunk so that the aim would be outside it.
  In a large group, that's judged one record at a time.
- A pointer aims at a byte inside its record, and that byte needn't be aligned.
- The data size leaves out any padding between instances, which is the linker's. A record with no
  instances, of its own or inside others, takes no data, so it may grow freely.
- A line ends with LF, CR LF or a lone CR.
- Several `use` lines for one path add up.
- An index has to be a constant. An access by a computed index costs the same in any layout as far
  as the command knows, so leave it out.
- Numbers are decimal and at most 2^32. The code with every instruction long, the data without its
  padding and each record without its padding can each take at most 4 GiB.
- Lost output exits with 3, and a closed pipe with 141.
