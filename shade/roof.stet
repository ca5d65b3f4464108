// The packed roof. A point's decoded mask is one of the shared masks, with a few directions flipped
// by that point's corrections. This file has what a roof holds, and each part has one of its jobs.

part assembling
part decoding
part marks
part patching
part plans
part proposals
part roof_index
part roof_model
part saving
part totals
part proofs/assembling
part proofs/plans
part proofs/proposing
part proofs/reading

import parallel
import ./allowance { Allowance, BasisPoints }
import ./bit_string { BitString, BitWriter, FieldWidth, field, fields, start_of }
import ./bits { as_bools, bits_to_choose, first_bits, flip_bit, has_bit, is_set, words_for }
import ./grid as grids { Grid }
import ./packed_numbers { Number, PackedNumbers }
import ./packing { DirectionsDiffer, pack, pack_exactly }
import ./panel as panels { Panel, is_in_rows }
import ./point_set { PointSet }
import ./rail { Score }
import ./rows as row_search { ScoredPlan, Shape, Site }
import ./running_totals { RunningTotals }
import ./sky_masks { MaskList, OffRoof, Point, SkyMasks, is_possible_size, max_points, point_index }
import ./sun as sunlight {
  MonthlyLight, MonthlyTotals, SunTable, add_to_light, add_to_totals, is_wrapped, max_light, months,
}

// An indexed roof takes 64 more bytes for each point, and reads a panel's total in a few steps. A
// compact one adds up the points under the panel.
pub type Layout = compact | indexed

// Work on every core is divided into runs of this many points, or of this many shared masks.
const run_of_points = 1024
const run_of_masks = 64

pub type Roof {
  pub readonly width: Size,
  pub readonly height: Size,
  pub readonly sun: SunTable,
  shared: List<u64>,
  shared_light: List<MonthlyLight>,
  choices: PackedNumbers,
  starts: PackedNumbers,

  // Each is twice its direction, plus 1 if it blocks that direction and 0 if it opens it.
  corrections: PackedNumbers,
  index: RunningTotals? = none,

  // The keep-out points.
  marks: PointSet,
}
  claim @marks.width == @width and @marks.height == @height
  claim @choices.size == @width * @height <= max_points
  claim @starts.size == @choices.size + 1 and @starts.number(@choices.size) == @corrections.size
  claim @code().is_valid()
  claim if @index is some(index) { index.grid == @code().grid(@width, @height) }

// An index changes no answer, so it isn't compared.
Roof is Equal {
  fn equals(self, other: Roof) -> Bool {
    claim if result { @is_like(other) }

    (@width, @height) == (other.width, other.height)
      and @sun == other.sun
      and @shared == other.shared
      and @choices == other.choices
      and @starts == other.starts
      and @corrections == other.corrections
      and @marks == other.marks
  }
}

pub fn Roof.shared_mask_count(self) -> Size { @shared_light.size }

pub fn Roof.correction_count(self) -> Size { @corrections.size }

// Returns the bytes that the roof's lists take in memory, including its table, index and marks.
pub fn Roof.memory_size(self) -> Size {
  (@sun.directions() + @shared_light.size) * months * 4
    + @shared.size * 8
    + @choices.memory_size()
    + @starts.memory_size()
    + @corrections.memory_size()
    + (@index?.memory_size() else 0)
    + @marks.memory_size()
}
