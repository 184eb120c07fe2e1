# Reviews

## 2027-01-09, at 404e62a
One bug, and some gaps for the owner. No proposal broke a rule of SPEC.md or a hold, and nothing
panicked.

### What was tried
- 3,741 small firmwares against a separate model that tries every order and aim, with and without
  `--least-data`. They had nesting, holds, odd reaches, tuned originals and `data` lines at the very
  edge. All were exact, and kept orders and aims as promised.
- 2,500 more of up to 6 records of 25 fields, with offsets, holds and totals worked out again. None
  broke the ticket's "must hold".
- Up to 10,000 separate records that share the data, 3,000 held records nested in one, and 5,000
  fields in one record. The slowest took 14 s at the default effort.
- Odd text and options: keywords as names, mixed line ends, a BOM, bytes that aren't UTF-8, a record
  given twice, lines cut short, the 4 GiB limits, a folder, and a report piped back in.

### Bug: 501 small records are refused though they fit

```sh
awk 'BEGIN {
  print "width 1 reach 0..0 short 2 long 4\nwidth 2 reach 2..2 short 2 long 4"
  for (r = 0; r < 500; r++) {
    print "record R" r, "instances", 1 + r * 37 % 100, "aim_cost 1000"
    print "flag: u8\ntotal: u16\nspare: u8[3]"
    print "use R" r ".flag 500\nuse R" r ".total", 1 + r * r * 7 % 97
  }
  print "record Saver\nlog: u8[4]\nuse Saver.log[3] 6000"
  print "data 174898"
}' > many
tmp/main many
```

- **Right answer:** a proposal of 174,898 data bytes and 572,772 code bytes, which is the original's
  code. `tmp/main --least-data many` prints it. Every group is small, and README.md allows a wrong
  refusal only in a large group, and a rough sharing of the data only above about 1,000 records.
- **What it did:** it exited with 1, at effort 10,000 too, and said "found no way to fit in 174898
  data bytes without more code than the original".
- With more room it saves a little too little, and doesn't say so. With `data 190000` it saves 9,160
  bytes, where an exact count gives 9,176.
- With drawn counts and `data` at the least that fits, 2 of 3 firmwares of 400 such records were
  refused, and 4 of 6 of 900. None of 300 or fewer was.

### Gaps, for the owner to decide
1. **Padding can stay in a large held record even where one free move takes it out.** The ticket
   allows that, but this record has only 10 fields. `--least-data` leaves it at 88 bytes at efforts
   10, 1,000 and 10,000, and refuses it with `data 80`. Declaring `i` before `c` and aiming at 64
   takes 80 bytes, for the same 120 of code. It's rare: 2 of 14,600 tuned firmwares had such a move.

   ```text
   width 1 reach -8..7 short 2 long 4
   width 2 reach -16..14 short 2 long 4 scaled
   width 4 reach -32..28 short 2 long 4 scaled
   width 8 reach -64..56 short 2 long 4 scaled
   record R aim 56
     a: u8
     b: u64[5] pinned
     c: u16
     d: u8[5]
     e: u8
     f: u16[5]
     g: u16
     h: u16[3]
     i: u32
     j: u8 last
   use R.b[3] 3
   use R.c 8
   use R.d[4] 3
   use R.e 21
   use R.f[1] 2
   use R.f[4] 9
   use R.g 3
   use R.h[1] 6
   use R.i 5
   ```
2. **Applying a usual proposal first can make padding harder to get back.** Of 12 held records of
   100 to 300 fields, 4 then ended 8 to 56 bytes larger than with `--least-data` from the start.
   Effort 100 closed the gap for 2 of them.
3. **`--least-data` never spends code that the firmware hasn't saved** (the open question in
   NOTES.md). 1,000 instances of a record kept 2,000 bytes of padding to avoid 2 bytes of code, and
   the report gave no sign of that trade.
4. **Unused records count toward the 1,000 too,** though README.md's Limits counts only those whose
   padding buys code. Two such records with 3,000 unused, padded ones declared between them saved
   200 bytes. Declared next to each other, they saved 400. A like firmware was wrongly refused.
5. **The linker's padding can swallow what `--least-data` saves.** The records `{u8, u32, u8}`,
   `{u8}` and `{u64}` are reported to go from 21 bytes to 17. Placed in that order, they take 24
   both before and after.
6. **`last` doesn't reach outward.** With `body: u8 last` in Msg, and `msg: Msg` at the end of Frame,
   a proposal put another of Frame's fields after `msg`. A body that runs past Msg's end would
   overwrite it, unless `msg` is marked `last` too. README.md doesn't warn of that.
7. **An access by a computed index can be moved out of reach unseen,** as README.md says. An unlisted
   array at offset 0 gave up its place to save 2 bytes.

## 2027-01-09, at b9f21b5
A second look at the same code. One new bug, and five more gaps. No proposal broke a rule of SPEC.md
or a hold, and nothing panicked. The findings above weren't tried again, and are still open.

### What was tried
- 5,000 records at the edge of "small", with 8 fields if a run counts as one, against an exact
  solver. Each was run as drawn, and again with its proposal applied.
- 1,500 firmwares of up to 8 records with nesting and holds, as drawn and tuned, at up to four
  `data` lines each. None was wrongly refused, every aim was the best for its orders, and no order
  or aim changed needlessly.
- 2,921 firmwares without holds, shuffled from a layout in which every use is short. All but 4 got
  the whole saving back, and those got at least 94% of it.
- 300 reports declared in C, where gcc agreed with every offset and size, and 200 firmwares on one
  to four cores, which gave the same reports.
- Large groups in the shapes of trees, chains, diamonds and shared headers, a path 3,000 records
  deep, and 20,000 levels of nesting.
- 12,000 damaged copies of the examples, control characters and odd spaces, repeated and misspelled
  options, a link, a pipe as the file, and closed input and output.

### Bug: one record of 8 fields and runs is refused though it fits

```sh
{
  echo 'width 1 reach -8..7 short 2 long 4'
  echo 'width 2 reach -16..14 short 2 long 4 scaled'
  echo 'width 4 reach -32..28 short 2 long 4 scaled'
  echo 'record R aim_cost 2'
  printf '%s: u%s\n' a 16 b 8 c 16 d 8 e 16 f 32 g 8 h 16 i 8 j 32 k 8 l 8 m 8 n 16 o 32 p 32 q 8
  printf 'together R %s %s\n' a d h k n q
  printf 'use R.%s %s\n' a 3 b 1 c 5 d 2 e 5 f 2 g 9 h 6 i 6 j 2 k 2 l 8 m 5 n 8 o 7 p 5 q 2
  echo 'data 40'
} > runs
tmp/main runs
```

- **Right answer:** 40 data bytes and 188 code bytes (was 272), by the order
  `n o p q l a b c d g h i j k m e f` and aim 20. `--effort 100` prints it. The record has three
  runs and five other fields. README.md says that every order is tried for "one record of up to 8
  scalars", where "a run counts as one field", and that small groups get the exact answer.
- **What it did:** it exited with 1, with `--least-data` too, and said "found no way to fit in 40
  data bytes without more code than the original or a broken hold".
- Without the `data` line, `--least-data` gives 44 bytes and no warning, where 40 is right.
- Without `use R.b 1`, it finds 40 bytes even at effort 1.
- Of the 5,000 such records, each with 17 used scalars, 31 got a wrong answer in some run. 5 of
  those were refused. One of the others saved 60 code bytes where 72 can be saved.

### Gaps, for the owner to decide
These go on from the seven above.

8. **Nesting a record drops its own instance from the data, and RAM can then grow unseen.** That's
   README.md's default for `instances`. Here Msg grows from 6 bytes to 8, and the report says
   `data bytes: 10 (was 10, allowed 10)`. If there's also a Msg outside Box, the real data goes from
   16 to 18. With `instances 1` it stays at 16.

   ```text
   width 1 reach 0..0 short 2 long 4
   width 2 reach 2..2 short 2 long 4
   record Msg aim_cost 10
     total: u16
     flag: u8
     spare: u8[3]
   record Box
     a: u8
     msg: Msg
     b: u8
   use Msg.flag 5
   use Msg.total 5
   ```
9. **A record with `instances 0` grows even under `--least-data`.** With that option, no Box and
   `instances 0`, the same Msg still goes from 6 bytes to 8. That's how one might describe a record
   on the stack or the heap. NOTES.md allows it, but README.md doesn't warn of it.
10. **A new size can make a computed index dearer, and that isn't counted.** `--least-data` took the
    elements of an array of `{u8, u32, u32, u8}` from 16 bytes to 12, and reported no change in
    code. Indexing it then takes more than one shift, so the real code could exceed the original's.
11. **Several large groups whose padding buys code can take gigabytes.** These 3,000 records took
    2.6 GB and 6 s, and 5,000 took 7 GB and 14 s. With `G = 1`, the 3,000 took 77 MB and 0.3 s.
    README.md's Limits says nothing of memory. Few firmwares would have so many records.

    ```sh
    awk 'BEGIN {
      G = 10
      print "width 1 reach 0..0 short 2 long 4\nwidth 2 reach 2..2 short 2 long 4"
      for (r = 0; r < 3000; r++) {
        if (r < G) print "record H" r "\nx: u8\ny: u8"
        print "record R" r, "instances", 1 + r * 37 % 101, "aim_cost 1000"
        print "flag: u8\ntotal: u16\nspare: u8[3]\nhead: H" r % G
        print "use R" r ".flag 500\nuse R" r ".total", 1 + r * r * 7 % 97
      }
    }' > groups
    ```
12. **One pin can make a very large group over 100 times slower.** This takes 30 s, and 0.2 s
    without `pinned`, for the same totals. With 3,000 records it takes 1.5 s, so it too matters
    only for a huge firmware.

    ```sh
    awk 'BEGIN {
      print "width 1 reach -8..7 short 2 long 4\nrecord Head\nkind: u8\nsize: u8"
      for (r = 0; r < 10000; r++) {
        print "record R" r "\nhead: Head"
        for (f = 0; f < 22; f++) print "f" f ": u8"
        print "use R" r ".f21 3"
      }
      print "record Msg\nhead: Head\nid: u32 pinned\ntag: u8[3]"
    }' > pin
    ```
