width 1 reach -4..3 short 2 long 4
width 2 reach -8..6 short 2 long 4 scaled

record Settings fixed     # saved in EEPROM
  version: u8
  span: u16
record State aim_cost 2
  mode: u8
  boot_flag: u16 pinned   # the bootloader reads offset 2
  log: u8[20]
  sum: u16
  count: u8
  settings: Settings
  unit: u8
  crc: u16 last
together State sum count  # cleared in one sweep

use State.mode 9
use State.sum 7
use State.count 5
use State.unit 8
use State.boot_flag 3
use State.settings.span 4
