// A refusal's words have to point to what's really wrong.

import shademask { BadPlan, OnKeepOut, SkyMasks, SunTable }
import ./places { at }

const month_names: List<Text> = [
  "January", "February", "March", "April", "May", "June", "July", "August", "September", "October",
  "November", "December",
]

fn table_refusal(rows: [[u32; 12]]) -> Text? {
  _ = SunTable.new(rows) catch e { return "{e}" }
  none
}

fn masks_refusal(width: Int, height: Int, directions: Int, bytes: [u8]) -> Text? {
  _ = SkyMasks.from_bytes(width, height, directions, bytes) catch e { return "{e}" }
  none
}

test "a table's refusal names the month that's too bright" {
  month = each(0..12)
  var extra = [u32(0); 12]
  extra[month] = 1
  expect table_refusal([[u32.max_value(); 12], extra])
    == "{month_names[month]}'s sunlight adds up to 2^32 or more: use a larger unit"
}

test "a refusal of masks names the limit or the place" {
  (width, height, directions, bytes, words) = each(
    (1, 1, 0, List<u8>(), "at least one direction"),
    (-1, 1, 1, [], "from 0 to 2^31 points"),
    (1 << 16, 1 << 16, 1, [], "from 0 to 2^31 points"),
    (2, 2, 1 << 47, [], "at most 2^48 bits"),
    (2, 1, 8, [0, 0, 0], "3 bytes"),
    (2, 2, 7, [0, 0x80, 0, 0], "(1, 0)"),
  )

  expect masks_refusal(width, height, directions, bytes) is some(text) and text.contains(words)
}

expect "{OnKeepOut { point: at(3, 1) }}" == "that place covers the keep-out point (3, 1)"

test "a plan's refusal counts its panels from 1" {
  expect "{BadPlan { panel: 0, fault: :off_roof }}"
    == "panel 1 of the plan isn't wholly on the roof"
  expect "{BadPlan { panel: 1, fault: :on_keep_out(at(3, 1)) }}"
    == "panel 2 of the plan covers the keep-out point (3, 1)"
  expect "{BadPlan { panel: 2, fault: :overlaps(0) }}" == "panel 3 of the plan overlaps panel 1"
}
