# Reviews

## 2027-01-09, at 404e62a
One bug, and some gaps for the owner. No proposal broke a rule of SPEC.md or a hold, and nothing
panicked.

### What was tried
- 3,741 small firmwares against a separate model that tries every order and aim, with and without
  `--least-data`. They had nesting, holds, odd reaches, tuned originals and `data` lines at the very
  edge. All were exact, and kept orders and aims as promised.
- 2,500 more of up to 6 records of 25 fields, with offsets, holds and totals worked out again. None
  broke the ticket's "must hold".
- Up to 10,000 separate records that share the data, 3,000 held records nested in one, and 5,000
  fields in one record. The slowest took 14 s at the default effort.
- Odd text and options: keywords as names, mixed line ends, a BOM, bytes that aren't UTF-8, a record
  given twice, lines cut short, the 4 GiB limits, a folder, and a report piped back in.

### Bug: 501 small records are refused though they fit

```sh
awk 'BEGIN {
  print "width 1 reach 0..0 short 2 long 4\nwidth 2 reach 2..2 short 2 long 4"
  for (r = 0; r < 500; r++) {
    print "record R" r, "instances", 1 + r * 37 % 100, "aim_cost 1000"
    print "flag: u8\ntotal: u16\nspare: u8[3]"
    print "use R" r ".flag 500\nuse R" r ".total", 1 + r * r * 7 % 97
  }
  print "record Saver\nlog: u8[4]\nuse Saver.log[3] 6000"
  print "data 174898"
}' > many
tmp/main many
```

- **Right answer:** a proposal of 174,898 data bytes and 572,772 code bytes, which is the original's
  code. `tmp/main --least-data many` prints it. Every group is small, and README.md allows a wrong
  refusal only in a large group, and a rough sharing of the data only above about 1,000 records.
- **What it did:** it exited with 1, at effort 10,000 too, and said "found no way to fit in 174898
  data bytes without more code than the original".
- With more room it saves a little too little, and doesn't say so. With `data 190000` it saves 9,160
  bytes, where an exact count gives 9,176.
- With drawn counts and `data` at the least that fits, 2 of 3 firmwares of 400 such records were
  refused, and 4 of 6 of 900. None of 300 or fewer was.

### Gaps, for the owner to decide
1. **Padding can stay in a large held record even where one free move takes it out.** The ticket
   allows that, but this record has only 10 fields. `--least-data` leaves it at 88 bytes at efforts
   10, 1,000 and 10,000, and refuses it with `data 80`. Declaring `i` before `c` and aiming at 64
   takes 80 bytes, for the same 120 of code. It's rare: 2 of 14,600 tuned firmwares had such a move.

   ```text
   width 1 reach -8..7 short 2 long 4
   width 2 reach -16..14 short 2 long 4 scaled
   width 4 reach -32..28 short 2 long 4 scaled
   width 8 reach -64..56 short 2 long 4 scaled
   record R aim 56
     a: u8
     b: u64[5] pinned
     c: u16
     d: u8[5]
     e: u8
     f: u16[5]
     g: u16
     h: u16[3]
     i: u32
     j: u8 last
   use R.b[3] 3
   use R.c 8
   use R.d[4] 3
   use R.e 21
   use R.f[1] 2
   use R.f[4] 9
   use R.g 3
   use R.h[1] 6
   use R.i 5
   ```
2. **Applying a usual proposal first can make padding harder to get back.** Of 12 held records of
   100 to 300 fields, 4 then ended 8 to 56 bytes larger than with `--least-data` from the start.
   Effort 100 closed the gap for 2 of them.
3. **`--least-data` never spends code that the firmware hasn't saved** (the open question in
   NOTES.md). 1,000 instances of a record kept 2,000 bytes of padding to avoid 2 bytes of code, and
   the report gave no sign of that trade.
4. **Unused records count toward the 1,000 too,** though README.md's Limits counts only those whose
   padding buys code. Two such records with 3,000 unused, padded ones declared between them saved
   200 bytes. Declared next to each other, they saved 400. A like firmware was wrongly refused.
5. **The linker's padding can swallow what `--least-data` saves.** The records `{u8, u32, u8}`,
   `{u8}` and `{u64}` are reported to go from 21 bytes to 17. Placed in that order, they take 24
   both before and after.
6. **`last` doesn't reach outward.** With `body: u8 last` in Msg, and `msg: Msg` at the end of Frame,
   a proposal put another of Frame's fields after `msg`. A body that runs past Msg's end would
   overwrite it, unless `msg` is marked `last` too. README.md doesn't warn of that.
7. **An access by a computed index can be moved out of reach unseen,** as README.md says. An unlisted
   array at offset 0 gave up its place to save 2 bytes.
