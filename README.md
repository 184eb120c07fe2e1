# reach
`reach` saves code in a firmware by rearranging its records. It's for a processor that has a *short
instruction* for a field that's near a base pointer, and a longer one for any other field. The byte
of a record that its pointer points at is called the pointer's *aim*.

You describe the records, the instructions and how often each field is used. The command then
proposes an order for each record's fields and an aim for its pointer, so that the most used fields
get short instructions. A proposal never costs more code than the original, and it stays within the
data size that you allow.

## Running it
The file examples/channel.txt describes a small firmware:

```text
width 1 reach -8..7 short 2 long 4
width 4 reach -32..28 short 2 long 4 scaled
data 200

record Filter aim_cost 2
  taps: i32[16]
  depth: u8
record Channel instances 2 aim_cost 2
  gain: i32
  filter: Filter
  mode: u8

use Filter.depth 6
use Channel.filter.taps[15] 3
use Channel.gain 9
use Channel.mode 5
```

Build the command and give it that file. With no file, or with `-`, it reads standard input.

    stet build
    tmp/main examples/channel.txt

It prints this report:

```text
record Filter: size 68 (was 68), aim 0 (was 0)
  offset  was  from aim  size  uses  short  field
       0   64         0     1     6      6  depth
       4    0         4    64     0      0  taps[16]

record Channel: size 76 (was 76), aim 68 (was 0)
  offset  was  from aim  size  uses  short  field
       0    4       -68    68     3      3  filter (Filter)
      68    0         0     4     9      9  gain
      72   72         4     1     5      5  mode

data bytes: 152 (was 152, allowed 200)
code bytes: 48 (was 74)
code bytes saved: 26
```

To apply the proposal, declare each record's fields in the order shown, and point its base pointer
`aim` bytes into the record. The column `uses` counts the instructions that reach a field from this
record's pointer, and `short` counts those of them that are now short. There's a larger firmware in
examples/balance.txt.

The command exits with 1 if it has no proposal that fits the data size, and with 2 for a mistake in
the input. It has two options:

- `--effort N` sets how long it searches, from 1 to 10,000. The default is 10, at which 60 records
  of 300 fields take about 2 seconds on four cores. Above 10, it makes the default search as well,
  and takes the better proposal.
- `--least-data` takes as few data bytes as it can, and only then as little code. Without it, a
  proposal leaves padding in wherever the data size allows. The option may save less code, and
  padding stays if taking it out would cost more code than the whole firmware saves. Even a
  record with no uses is reordered if that saves data, but none is if that saves neither data nor
  code. The holds (see below) and the allowed data size still apply.

## The input
Each line declares one thing, before any line that refers to it. `#` starts a comment.

| Line | Meaning |
|-|-|
| `width W reach LOW..HIGH short S long L` | An access of W bytes (1, 2, 4 or 8) takes S code bytes if it's from LOW to HIGH bytes past the pointer, both included, and L otherwise. With `scaled` at the end, a short one also has to be a multiple of W away. |
| `data BYTES` | This is the allowed size of all the records' instances together. By default, it's what they take today. |
| `record NAME` | This starts a record. It may go on with the options in the next table, and with the hold `fixed`. |
| `NAME: TYPE` or `NAME: TYPE[N]` | This is a field, in today's order. A type is `u8` to `u64`, `i8` to `i64`, `f32`, `f64` or a record. It's laid out as in C, with each scalar aligned to its width. The holds `pinned` and `last` may follow the type. |
| `together RECORD FIRST LAST` | This is a hold. |
| `use RECORD.PATH COUNT` | COUNT instructions in the code reach this scalar from RECORD's pointer. Count places in the code, and not how often they're executed. |

| A record's option | Meaning | Default |
|-|-|-|
| `instances N` | There are N of this record, apart from those inside other records. | 1, or 0 if it's nested anywhere |
| `aim OFFSET` | Its pointer aims at this offset today. | 0 |
| `aim_cost BYTES` | It takes this much code, in all, to aim anywhere but at offset 0. | 0 |

### Holds
A *hold* forbids the moves that something outside the code would notice, as when a record is saved
in EEPROM. The file examples/holds.txt has one of each kind.

| Hold | What stays as it is today |
|-|-|
| `fixed` | The record keeps its size and every offset. It may still move as a whole inside another record. |
| `pinned` | The field keeps its offset from the start of its own record. Other fields may pass it. |
| `last` | The record's last field stays last, though its offset may change. |
| `together RECORD FIRST LAST` | The fields from FIRST to LAST are a *run*, which keeps its order and distances but may move as a whole. No other field comes among them, even into their padding. The run ends with LAST's last byte, and another field may use the padding after it. |

Holds may overlap, and then they all apply. A record that's inside a fixed record, a pinned field or
a run is fixed too, at any depth and wherever else it appears. `last` fixes nothing inside its
field, and no hold restricts an aim.

A record's last field counts as `last` too if it's a record, or an array of records, whose own last
field is `last` or counts as such. So nothing is moved behind a body that goes on past its record's
end. A nested record that isn't last in its holder today doesn't count as `last`. The report marks
only the fields that were declared `last`.

## Limits
Records that nesting links are searched together, as one *group*. A fixed record links nothing, and
a record that's linked to no other is a *lone* record, which is a group by itself. A lone record is
*small* if it has up to 8 fields and up to 64 used scalars. There, a run or an array counts as one
field, and each used element as one scalar. Some other groups are small too, such as two linked
records of 5 fields. The rest are *large*.

### What isn't counted
- **The data size leaves out the linker's padding between instances.** It's exact when the most
  aligned instances are placed first. In another order, a proposal can need more than it says.
- **A nested record's own instance isn't counted unless `instances` declares it,** so the real data
  can grow unseen.
- A record with no instances, of its own or inside others, takes no data. So one that's only on the
  stack may grow, even with `--least-data`.
- An index has to be a constant. An access by a computed index is assumed never to be short, so
  leave it out. If it can be short, list it as a use of element 0, or a proposal may move its array
  out of reach and save less than it says.
- A record's new size can make a computed index dearer, and that isn't counted.

### What's never proposed
- Each record has one pointer, and only the padding that its order needs.
- A pointer never aims outside its record, and an `aim` that does is refused. That would save more
  only with a reach that leaves out some of the record's ends, as -4..-1 does.

### What the search can miss
- A small group has every order and aim tried, at any effort. A large one gets the best that the
  search finds, and more effort usually finds a little more.
- If the original is already over the data size, the command looks for an arrangement that fits,
  keeps the holds and costs no more code. If it finds none, it proposes nothing. In a large group,
  or among many records, one may exist all the same. Holds make that likelier.
- The allowed data goes to the groups whose padding saves most code, but among many records it may
  be shared out only roughly. With thousands of them, that can lose much or all of the saving. It
  can begin once the number of groups, used or not, times the number of different totals that their
  sizes can add up to, is over 2 million. For lone records with two sizes each, that's from 17
  records if they have thousands of instances, about 200 with up to 100 each, and about 1,400 with
  one each. With more sizes it takes fewer. It can't happen while the number of groups times the
  spare bytes, which are those allowed beyond the least that was found, is under a million.
- `--least-data` is exact among many small groups too, if the code can pay for the very least data.
  If it can't, the result may be a little off.
- A firmware that has been tuned already has little code to pay with, so `--least-data` may leave
  much of a large held group's padding in. More effort often helps there.

### Time and memory
- `--least-data` takes up to about twice as long, and so can a firmware that barely fits or is
  refused. If padding is stuck in a lone record, their time also grows with the square of its
  fields, and can be a second for 5,000 or 15 for 20,000.
- Thousands of linked records can take gigabytes of memory, or most of a minute if one has a pin.

## What's proved, and what's only tested
The search only suggests orders and aims. Proved code lays them out, and decides whether they may be
proposed. The top of src/search.stet outlines the search's steps.

**These are proved** for every input that's accepted, whatever the search suggests:
- The proposal is for the firmware that was read.
- Each field is aligned, lies inside its record and overlaps no other. Each record has one layout,
  which serves wherever it's nested, and at any depth every scalar is aligned and shares no byte
  with another.
- The offsets and sizes are exactly what declaring the fields in the proposed order gives. The
  original is laid out in the same way, from today's orders and aims.
- Each `use` leads from its pointer's record to a scalar, stays inside its arrays, and is priced by
  instructions of that scalar's width.
- The code bytes, the data bytes and the saving are counted as "The input" says. An access counts as
  short only if a short instruction would land on its scalar.
- The records that count as fixed are just those that "Holds" says.
- A firmware that fits its data size today always gets a proposal, which may be the original.

**These are checked every time,** and it's proved that no proposal skips the checks:
- The proposal costs no more code than the original, stays within the allowed data size, and aims
  each pointer inside its record.
- It keeps every hold, for every scalar at any depth.
- Without `--least-data`, it takes no more code than the search's suggestion, if that keeps the
  rules above.
- With `--least-data`, there's a proposal exactly when there'd be one without it, at the same
  effort. It takes less data than that one, or else as much data and no more code.
- An effort above the default gets a proposal whenever the default does. It takes no more code than
  the default's. With `--least-data` it takes less data instead, or else as much and no more code.

The command also checks that the search's orders name each field once, and that its totals agree
with the proved count. If they don't, that's a bug, and it stops with a panic.

It isn't proved that a proposal is the best or saves anything, or that a refusal is right. **These
are only tested,** mostly against a separate model that makes up firmwares, solves the small ones
and works out every column of their reports:
- The input's text is read rightly, and the report is printed rightly.
- Small firmwares get the least code that their holds allow, or with `--least-data` the least data
  and then the least code. They're refused only if nothing fits. That goes for lone records at the
  edge of small too.
- Larger firmwares get the best aims for their orders, do no worse than aiming alone, and have their
  used fields brought together past pins and runs. A fixed set of them has to save a set amount.
- With `--least-data`, a larger firmware with no uses or holds gets the least data. A lone record
  keeps no padding that moving one field or run, and aiming afresh, would take out at no cost in
  code.
- A message that the records need at least so many bytes is true.
- Spare data goes to the padding that saves most. A tuned firmware that's over the limit gets a
  proposal if it's enough to reorder unused fields at the end of its outermost record.
- A record keeps its order, and a pointer its aim, unless the change is needed.
- The result is the same every time and with any number of cores, though only one kind of machine
  has been tried. The compiler does check that the search uses no clock or fresh random numbers.
- The command finishes with no panic, such as an overflow.
