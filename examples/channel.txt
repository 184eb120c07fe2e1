width 1 reach -8..7 short 2 long 4
width 4 reach -32..28 short 2 long 4 scaled
data 200

record Filter aim_cost 2
  taps: i32[16]
  depth: u8
record Channel instances 2 aim_cost 2
  gain: i32
  filter: Filter
  mode: u8

use Filter.depth 6
use Channel.filter.taps[15] 3
use Channel.gain 9
use Channel.mode 5
