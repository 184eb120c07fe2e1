# The firmware of a laboratory balance. Its short instructions have a signed 4-bit displacement,
# which is scaled by the field's width.
width 1 reach -8..7 short 2 long 4
width 2 reach -16..14 short 2 long 4 scaled
width 4 reach -32..28 short 2 long 4 scaled

data 400

record Filter aim_cost 2
  history: i32[16]
  depth: u8
  sum: i32
  next: u8
  output: i32

record Balance aim_cost 4
  serial: u8[21]
  calibration: i32[24]
  unit: u8
  coarse: Filter
  tare: i32
  is_stable: u8
  fine: Filter
  display: u8[14]
  temperature: i16
  net: i32
  errors: u8

use Filter.depth 6
use Filter.next 11
use Filter.sum 9
use Filter.output 4

use Balance.calibration[0] 3
use Balance.unit 17
use Balance.coarse.output 12
use Balance.tare 21
use Balance.is_stable 26
use Balance.fine.output 19
use Balance.fine.depth 2
use Balance.display[0] 5
use Balance.temperature 8
use Balance.net 34
use Balance.errors 14
