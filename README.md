# reach
Arranges a firmware's records and aims their base pointers, so that the most used fields fit short
instructions. It prints each field's new offset, each pointer's aim and the code bytes saved.

    stet build
    tmp/main examples/balance.txt

That prints a table for each record, and ends:

```text
record Balance: size 304 (was 316), aim 180 (was 0)
  offset  was  from aim  size  uses  short  field
       0  124      -180    80    12      0  coarse (Filter)
      80  212      -100    80    21     19  fine (Filter)
     160    0       -20    21     0      0  serial[21]
     181  120         1     1    17     17  unit
     182  312         2     1    14     14  errors
     183  208         3     1    26     26  is_stable
     184  306         4     2     8      8  temperature
     186  292         6    14     5      5  display[14]
     200  308        20     4    34     34  net
     204  204        24     4    21     21  tare
     208   24        28    96     3      3  calibration[24]

data bytes: 304 (was 316, allowed 400)
code bytes: 416 (was 758)
code bytes saved: 342
```

To apply it, declare the fields in that order, and point the base pointer `aim` bytes into the
record. `uses` counts the instructions that reach a field from this record's pointer, and `short`
those of them that are now short.

With no file, it reads standard input. `--effort N` sets how long it searches, and is 10 by default,
when 60 records of 300 fields take about 2 seconds on four cores. Above 10, it runs the default
search as well, and takes that proposal if it's better. It exits with 1 if it has no proposal that
fits the data size and keeps the holds, and with 2 for a mistake in the input.

## Saving data first
A proposal leaves padding in wherever the data size allows it. With `--least-data`, it takes as few
data bytes as it can, and of the arrangements that are that small, it's the one with the least code.

    tmp/main --least-data --effort 30 examples/balance.txt

- It may save less code than a run without the option, but it never costs more than the original.
  So some padding stays if taking it out would cost more code than the whole firmware saves.
- A record is reordered if that saves data, even one with no uses. It keeps its order if a new one
  saves neither data nor code.
- Holds apply as ever, so a fixed record keeps its padding. The `data` line is still a limit.
- Small groups get the exact answer, and large ones the best that the search finds (see below).
- A record that nesting links to no other keeps no padding that moving one field or run, and aiming
  afresh, would take out at no cost in code.
- A firmware gets a proposal with the option exactly when it gets one without it, at the same
  effort, and the one with it takes no more data.

## The input
Each line declares one thing, before any line that refers to it. `#` starts a comment.

```text
width 1 reach -8..7 short 2 long 4
width 4 reach -32..28 short 2 long 4 scaled
data 200

record Filter aim_cost 2
  taps: i32[16]
  depth: u8
record Channel instances 2
  gain: i32
  filter: Filter

use Filter.depth 6
use Channel.filter.taps[15] 3
```

| Line | Meaning |
|-|-|
| `width W reach LOW..HIGH short S long L` | An access of W bytes (1, 2, 4 or 8) takes S code bytes if it's from LOW to HIGH bytes past the pointer, both included, and L otherwise. With `scaled` at the end, a short one also has to be a multiple of W away. |
| `data BYTES` | The allowed size of all the records' instances together. By default, it's what they take today. |
| `record NAME` | Starts a record, and may go on with the four options below. |
| `instances N` | How many there are, apart from those inside other records. By default 1, or 0 if it's nested anywhere. |
| `aim OFFSET` | Where its pointer aims today. By default 0. |
| `aim_cost BYTES` | The code that it takes, in all, to aim anywhere but at offset 0. By default 0. |
| `fixed` | A hold, described below. |
| `NAME: TYPE` or `NAME: TYPE[N]` | A field, in today's order. A type is `u8` to `u64`, `i8` to `i64`, `f32`, `f64` or a record. It's laid out as in C, with each scalar aligned to its width. The holds `pinned` and `last` may follow the type. |
| `together RECORD FIRST LAST` | A hold, described below. |
| `use RECORD.PATH COUNT` | COUNT instructions in the code reach this scalar from RECORD's pointer. Count places in the code, and not how often they run. |

## Holds
A hold forbids the moves that something outside the code would notice.

| Hold | What stays as it is today |
|-|-|
| `fixed` | The record's size and every offset. It may still move as a whole inside another record. |
| `pinned` | The field's offset from the start of its own record. Other fields may pass it. |
| `last` | The record's last field stays last, though its offset may change. That reaches outward, as below. |
| `together RECORD FIRST LAST` | The order and distances of the fields from FIRST to LAST. No other field comes among them, even into their padding. This run may move as a whole. It ends with LAST's last byte, and another field may use the padding after it. |

Holds may overlap, and then they all apply. A record that's inside a fixed record, a pinned field or
a run is fixed too, at any depth and wherever else it appears. `last` fixes nothing inside its
field, and no hold restricts an aim.

A record's last field counts as `last` too if it's a record, or an array of records, whose own last
field is `last` or counts as such. So nothing is moved behind a body that runs past its record's
end, at any depth. A nested record that isn't last in its holder today doesn't count as `last`. The
report prints only the marks that were declared.

examples/holds.txt has these records:

```text
record Settings fixed     # saved in EEPROM
  version: u8
  span: u16
record State aim_cost 2
  mode: u8
  boot_flag: u16 pinned   # the bootloader reads offset 2
  log: u8[20]
  sum: u16
  count: u8
  settings: Settings
  unit: u8
  crc: u16 last
together State sum count  # cleared in one sweep
```

With its uses, it gets this report:

```text
record Settings: size 4 (was 4), aim 0 (was 0), fixed
  offset  was  from aim  size  uses  short  field
       0    0         0     1     0      0  version
       2    2         2     2     0      0  span

record State: size 34 (was 36), aim 4 (was 0)
  offset  was  from aim  size  uses  short  field
       0    0        -4     1     9      9  mode
       1   32        -3     1     8      8  unit
       2    2        -2     2     3      3  boot_flag pinned
       4   24         0     2     7      7  sum together
       6   26         2     1     5      5  count together
       8   28         4     4     4      4  settings (Settings)
      12    4         8    20     0      0  log[20]
      32   34        28     2     0      0  crc last

data bytes: 34 (was 36, allowed 36)
code bytes: 74 (was 120)
code bytes saved: 46
```

## Limits
- **The data size leaves out the linker's padding between instances.** It's exact when the most
  aligned instances are placed first. In another order a proposal can need more: six records that
  took 32 bytes took 40 in their declared order, and were reported as 32.
- If the original is already over the data size, the command looks for an arrangement that fits and
  costs no more code. If it finds none, it proposes nothing. In a large group, or among many
  records, one may exist all the same. Holds make that likelier: with the data size set to the very
  least that they allow, 5 of 720 trials were refused.
- Each record has one pointer, and only the padding that its order needs, so a proposal can be
  applied by reordering declarations.
- A pointer never aims outside its record, and an `aim` that does is refused. That would save more
  only with a reach that leaves out some of the record's ends, as -4..-1 does.
- An index has to be a constant. An access by a computed index is assumed never to be short, so
  leave it out. If it can be short, list it as a use of element 0, or a proposal may move its array
  out of reach and save less than it says.
- Among many records, the data may be shared out only roughly. That can begin once the number of
  groups (see below), used or not, times the number of different totals that their sizes can add up
  to, is over 2 million. For separate records with two sizes each, that's from 17 records if they
  have thousands of instances, about 200 with up to 100 each, and about 1,400 with one each. With
  more sizes it takes fewer. It can't happen while the number of groups times the spare bytes, which
  are those allowed beyond the least that was found, is under a million. In a trial, 1,000 records
  got nearly all of the possible saving, 3,000 got two thirds, and 10,000 got none.
- `--least-data` is exact among many records too, if the code can pay for the very least data. If it
  can't, the result may be a little off, though 8 trials of 300 to 10,000 records all got the least
  data that their code could pay for.
- A firmware that has been tuned already has little code to pay with, so `--least-data` may leave
  much of a large held group's padding in. More effort often helps there.

## The search
Records that nesting links are searched as one group, but a fixed record links nothing. In a small
group, every order and aim is tried, at any effort. A record that's linked to no other is small if
it has up to 8 fields and up to 64 used scalars, where a run or an array counts as one field, and
each used element as one scalar. So are some others, such as two linked records of 5 fields.

A large group gets simulated annealing, which isn't sure to find the best arrangement. More effort
usually finds a little more. When one of its larger moves would break a hold, the other fields are
fitted around that hold (src/fitting.stet).

Padding can buy code, so each group offers arrangements of several sizes, and the allowed data goes
where it saves most. Among many groups, that choice is only approximate (see Limits). Last, any data
that's spare is spent on giving records their old orders back, where that costs no code.

`--least-data` starts from that same search, and closes up large groups' padding in one more way.
Of all the offers, it takes the smallest that together cost no more code than the original
(src/data_first.stet). That takes up to about twice as long. A run without the option does the same
before it refuses, and if that fits, spends the spare data on code and on old orders.

In a record that's linked to no other and still has padding, that search also tries each field in
every other place (src/single_moves.stet). That time grows with the square of the fields, and can be a
second for 5,000 or 15 for 20,000.

The search (src/search.stet) only suggests orders and aims. src/layout.stet works out the offsets,
and src/proposal.stet decides whether they may be proposed.

## What's proved, and what isn't
**Proved,** for every input that's accepted, whatever orders and aims the search comes up with:
- Each field is aligned, lies inside its record and overlaps no other. Each record has one layout,
  which serves wherever it's nested, and at any depth every scalar is aligned and shares no byte
  with another.
- The offsets and sizes are exactly what declaring the fields in the proposed order gives, with no
  other padding. The original is laid out in the same way, from today's orders and aims.
- Each `use` leads from its pointer's record to a scalar, stays inside its arrays, and is priced by
  instructions of that scalar's width.
- The code bytes, the data bytes and the saving are counted as "The input" says, so the data leaves
  out the linker's padding between instances. An access counts as short only if a short instruction
  would land on its scalar.
- The records that count as fixed are just those that are declared so, or are inside a fixed record,
  a pinned field or a run, at any depth.
- A firmware that fits its data size today always gets a proposal, with any holds. That proposal may
  be the original.

**Checked on every run.** It's proved that no proposal skips these checks:
- The proposal costs no more code than the original, stays within the allowed data size, and aims
  each pointer inside its record. Without `--least-data`, it takes no more code than the search's
  answer, if that keeps these rules and the holds.
- It keeps every hold, at any depth. Each scalar in a fixed record or a pinned field is as far from
  that record's start as it is today. A `last` field is last in its own record, and no scalar lies
  beyond it in any record that it ends today. A run's fields stay in order with no other between
  them, and all their scalars move by the same amount.
- With `--least-data`, there's a proposal exactly when there'd be one without it. It takes less data
  than that one, or else as much data and no more code.
- An effort above the default gets a proposal whenever the default does. It takes no more code than
  the default's. With `--least-data` it takes less data instead, or else as much and no more code.

Every run also checks that the search's orders name each field once, and that its totals agree with
the proved count. If not, that's a bug, and the command stops with a panic.

**Not proved:**
- That a proposal has the least code or the least data, or saves anything.
- That a refusal is right. A firmware that's over its data size today may be refused though some
  arrangement fits, if it has a large group or its data is shared out roughly.
- That the input's text is read rightly and the report is printed rightly. The proofs cover what
  comes between.
- That the command always finishes, with no panic such as an overflow.

**Only tested:**
- That the reader takes the right names, numbers, holds and defaults from the text, and that the
  report prints the right ones, with its `uses` and `short` totals. A separate model makes up
  firmwares, and works out every column of their reports from the printed orders and aims.
- That the search finds the least code that small firmwares' holds allow, and the best aims for its
  orders. For larger ones, that it does no worse than aiming alone, saves a set amount on 30
  samples, and brings used fields together past pins and runs.
- That `--least-data` finds the least data and then the least code for small firmwares, and the
  least data for larger ones with no uses or holds. Also that it leaves no padding which one free
  move would take out of a record that's linked to no other.
- That a record of 8 fields, runs or arrays with up to 64 used scalars gets the exact answer, with
  `--least-data` or without. Twelve samples are compared with a separate solver.
- That a message that the records need at least so many bytes is true.
- That spare data goes to the padding that saves most, and that a tuned firmware which is over the
  limit gets a proposal if it's enough to reorder unused fields at the end of its outermost record.
- That a record keeps its order, and a pointer its aim, unless the change is needed.
- That the result is the same on every run and with any number of cores. The compiler does check
  that the search uses no clock or fresh random numbers. Only one kind of machine has been tried.
