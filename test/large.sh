#!/bin/sh
# Runs the built program, $PROGRAM, on a large firmware and on the largest sizes that it accepts.
set -eu

# 60 records of 300 fields, where each of the last 30 nests two of the first 30.
awk 'BEGIN {
  for (w = 1; w <= 4; w *= 2) print "width", w, "reach", -16 * w ".." 15 * w, "short 2 long 4 scaled"
  for (r = 0; r < 60; r++) {
    print "record R" r, "aim_cost 4"
    for (f = 0; f < 300; f++) print "f" f ": u" 8 * 2 ^ (draw() % 3)
    if (r >= 30) print "a: R" draw() % 30 "\nb: R" draw() % 30
    for (f = 0; f < 300; f++) {
      print "use R" r ".f" f, int(200 / (1 + draw() % 200))
      if (r >= 30 && f % 5 == 0) print "use R" r "." (f % 2 ? "a" : "b") ".f" f, 1 + draw() % 9
    }
  }
}
function draw() { seed = (seed * 75 + 74) % 65537; return seed }' > large

"$PROGRAM" large > out

# Each field starts after the one before it, and the code shrinks by over a quarter.
awk '
  $1 == "record" { end = 0; size = $4 }
  $1 ~ /^[0-9]+$/ {
    if ($1 < end || $1 + $4 > size || (NF == 7 && $1 % $4 != 0)) { print "misplaced:", $0; bad = 1 }
    end = $1 + $4
    fields++
  }
  $1 == "data" && $3 > $7 + 0 { print "too much data:", $0; bad = 1 }
  $1 == "code" && $2 == "bytes:" { saves_enough = $3 < 0.75 * $5 }
  END { exit bad || fields != 18060 || !saves_enough }' out || { tail -n 3 out; exit 1; }

# The proposal doesn't depend on the run, or on the number of cores.
one_core=
if taskset -c 0 true 2> /dev/null; then one_core='taskset -c 0'; fi
"$PROGRAM" --effort 1 large > first
$one_core "$PROGRAM" --effort 1 large > second
cmp first second

# With three pins and two runs in each record, the holds are kept and the saving is nearly as large.
awk '
  $1 == "record" { name = $2 }
  $1 == "use" && name { print "together", name, "f20 f24\ntogether", name, "f200 f215"; name = "" }
  { print $0 ($1 ~ /^f(50|120|250):$/ ? " pinned" : "") }' large > held
"$PROGRAM" held > held_out
awk -v unheld="$(awk 'END { print $4 }' out)" '
  $NF == "pinned" { pins++; if ($1 != $2) { print "moved:", $0; bad = 1 } }
  $NF == "together" && $7 != "f20" && $7 != "f200" {
    tied++
    if ($1 - $2 != shift || substr($7, 2) != substr(before, 2) + 1) { print "parted:", $0; bad = 1 }
  }
  { shift = $1 - $2; before = $7; saved = $4 }
  END { exit bad || pins != 180 || tied != 1140 || saved < 0.95 * unheld }' held_out ||
  { tail -n 3 out held_out; exit 1; }

"$PROGRAM" --effort 1 held > first
$one_core "$PROGRAM" --effort 1 held > second
cmp first second

# With data first, the proposal is no larger than the usual one, and as repeatable.
data_in() { awk '$1 == "data" { print $3 }' "$1"; }
"$PROGRAM" --effort 1 --least-data held > lean
$one_core "$PROGRAM" --effort 1 --least-data held > second
cmp lean second
[ "$(data_in lean)" -le "$(data_in first)" ]

# A trader's 2 bytes of padding make the uses of its `total` short (see src/trader.tests).
traders='
  BEGIN { print "width 1 reach 0..0 short 2 long 4\nwidth 2 reach 2..2 short 2 long 4" }
  function trader(name, options, flag_uses, total_uses) {
    print "record", name, options "aim_cost 1000\nflag: u8\ntotal: u16\nspare: u8[3]"
    print "use", name ".flag", flag_uses "\nuse", name ".total", total_uses
  }'

# Each of 10,000 records can lose 2 bytes of padding for 2 or 4 of code, and 6,000 bytes of code are
# saved elsewhere. That pays for 3,000 of the cheap ones.
awk "$traders"'
BEGIN {
  for (r = 0; r < 10000; r++) trader("R" r, "", 9, 1 + r % 2)
  print "record Saver\nlog: u8[4]\nuse Saver.log[3] 3000"
}' > many
"$PROGRAM" --least-data many > out
grep -qF 'data bytes: 74004 (was 80004, allowed 80004)' out
grep -qxF 'code bytes saved: 0' out

# These 501 records fit only if the data is shared out exactly, with --least-data or without.
awk "$traders"'
BEGIN {
  for (r = 0; r < 500; r++) {
    trader("R" r, "instances " (1 + r * 37 % 100) " ", 500, 1 + r * r * 7 % 97)
  }
  print "record Saver\nlog: u8[4]\nuse Saver.log[3] 6000\ndata 174898"
}' > snug
"$PROGRAM" snug > out
grep -qF 'data bytes: 174898 (' out
grep -qF 'code bytes: 572772 (was 572772)' out

# Each of 5,000 fields is tried in every place, and only the padding that buys code stays.
awk 'BEGIN {
  print "width 1 reach 0..0 short 2 long 4\nwidth 4 reach 4..4 short 2 long 4"
  print "record R aim 15004\nid: u32 pinned"
  for (f = 0; f < 2503; f++) {
    if (f == 1250) print "flag: u8\ntotal: u32"
    print "name" f ": u8[5]\nvalue" f ": u32"
  }
  print "use R.flag 9\nuse R.total 9"
}' > long
"$PROGRAM" --least-data long > out
grep -qF 'data bytes: 22540 (was 30048, allowed 30048)' out
grep -qF 'code bytes: 36 (was 36)' out

# A record of 4 GiB of scalars, with uses that take 4 GiB of code.
awk 'BEGIN {
  print "width 1 reach -8..7 short 2 long 4"
  print "width 8 reach -4294967296..4294967296 short 2 long 4"
  print "record Huge"
  for (f = 0; f < 16; f++) print "flag" f ": u8\nlog" f ": u64[" (f < 2 ? 33554431 : 33554432) "]"
  for (f = 0; f < 16; f++) print "use Huge.flag" f, 67108864
}' > huge
"$PROGRAM" huge > out
grep -qF 'data bytes: 4294967296 (was 4294967408, allowed 4294967408)' out
grep -qF 'code bytes: 2147483648 (was 4160749568)' out
"$PROGRAM" --least-data huge > lean
[ "$(tail -n 3 lean)" = "$(tail -n 3 out)" ]

# The same with holds. Fitting it to the pin mustn't take time for each byte.
sed 's/^log7: .*/& pinned/' huge > held
echo 'together Huge flag12 log13' >> held
"$PROGRAM" held > out
grep -qE '^ *1879048240 +1879048240 .* log7\[33554432\] pinned$' out
awk 'END { exit $4 <= 0 }' out
"$PROGRAM" --least-data held > lean
grep -qE '^ *1879048240 +1879048240 .* log7\[33554432\] pinned$' lean
[ "$(data_in lean)" -le "$(data_in out)" ]
