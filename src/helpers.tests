// Shortcuts through the command's own code, which several modules' tests share. The model mustn't
// use them, since it checks that code.
import ./firmware { Arrangement, Firmware }
import ./group { Group }
import ./layout
import ./proposal
import ./reader
import ./report

pub fn groups_in(description: Str) -> List<Group> { group.split(reader.read_firmware(description)) }

pub fn first_group_in(description: Str) -> Group { groups_in(description)[0] }

// The report on what a search suggested, or none if there's no proposal. It expects that the judge
// never has to fall back on the original.
pub fn report_on_suggestion(firmware: Firmware, suggested: [Arrangement]) -> Text? {
  accepted = try proposal.judge(firmware, suggested)
  expect accepted.layouts == layout.lay_out(firmware.records, suggested)
  report.write(accepted)
}
