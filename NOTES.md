# Notes

## Rules that must always hold
1. Every field is aligned, lies inside its record and overlaps no other, however deeply it's nested.
2. A nested record has the same internal layout everywhere it appears.
3. The proposal never costs more code bytes than the original. That's counted over the whole
   firmware, so with `--least-data` the code that one record saves can pay for another's padding to
   go.
4. The proposal stays within the allowed data size.
5. Applying the printed offsets and aims gives the saving that's printed.
6. The same input gives the same proposal, on any machine.
7. No proposal breaks a hold (`fixed`, `pinned`, `last` or `together`), at any depth of nesting. So
   a `last` field that ends an outer record today still ends it.
8. A firmware that fits today gets a proposal, whatever its holds.
9. A message that the records need at least so many bytes is true.
10. A firmware gets a proposal without `--least-data` exactly when it gets one with it, at the same
    effort, and the one with it takes no more data.
11. An effort above the default never loses the default's proposal, and with `--least-data` never
    takes more data.

## Other rules
- Without `--least-data`, a record keeps its order unless a new one saves code or is needed to fit
  the data. A pointer keeps its aim unless another saves code, or its record has shrunk so that the
  aim would be outside it. In a large group, these are judged one record at a time.
- The byte that a pointer aims at needn't be aligned.
- A record that's nested ahead of a pinned field can change its size only if other fields make up
  the difference, since no padding is put in to keep a hold.
- Two runs that share a field move as one. Two that are only next to each other may part.
- A `together` line ends its record's list of fields, as a `use` line does.
- For a large group with holds, the bytes that the records are said to need at least may be fewer
  than any order takes.
- A line ends with LF, CR LF or a lone CR.
- Several `use` lines for one path add up.
- Numbers are decimal and at most 2^32. The code with every instruction long, the data without its
  padding and each record without its padding can each take at most 4 GiB.
- Lost output exits with 3, and a closed pipe with 141.
