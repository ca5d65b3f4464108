// The packed roof. A point's decoded mask is one of the shared masks, with a few directions flipped
// by that point's corrections. Totals are read without decoding anything: they're the shared
// masks' sunlight, plus or minus a row of the table for each correction. An index has those sums
// worked out ahead.

part saving

import parallel
import ./bit_string { BitString, BitWriter }
import ./bits { bits_to_choose, first_bits, flip_bit, has_bit, words_for }
import ./packed_numbers { Number, PackedNumbers }
import ./running_totals { RunningTotals }
import ./sky_masks { OffRoof, Point, SkyMasks, is_possible_size, max_points, point_index }
import ./sun { MonthlyLight, MonthlyTotals, SunTable, months }

// A rectangle of roof points, from (x, y) up to but not including (x + width, y + height).
pub data Panel { x: Int, y: Int, width: Int, height: Int }

// An indexed roof takes 64 more bytes for each point, and reads a panel's total in a few steps. A
// compact one adds up the points under the panel.
pub type Layout = compact | indexed

// Work on every core is divided into runs of this many points, or of this many shared masks.
const run_of_points = 1024
const run_of_masks = 64

// What a roof is made from, apart from the directions that its corrections flip.
internal data Coding {
  // The shared masks, one after another.
  shared: List<u64> = [],

  // Which shared mask each point uses.
  choices: List<Number> = [],

  // Point p has starts[p + 1] - starts[p] corrections.
  starts: List<Number> = [0],
}

// A point's corrections aren't for directions of the sky in rising order.
internal data BadFlips {}

pub type Roof {
  pub readonly width: Size,
  pub readonly height: Size,
  pub readonly sun: SunTable,
  shared: List<u64>,
  shared_light: List<MonthlyLight>,
  choices: PackedNumbers,
  starts: PackedNumbers,

  // Each is twice its direction, plus 1 if it blocks that direction and 0 if it opens it.
  corrections: PackedNumbers,
  index: RunningTotals? = none,
}

// An index changes no answer, so it isn't compared.
Roof is Equal {
  fn equals(self, other: Roof) -> Bool {
    (@width, @height) == (other.width, other.height)
      and @sun == other.sun
      and @shared == other.shared
      and @choices == other.choices
      and @starts == other.starts
      and @corrections == other.corrections
  }
}

// `flip_at(point, k)` is the direction of a point's correction number k.
internal inline fn Roof.assemble(
  width: Size,
  height: Size,
  take sun: SunTable,
  take coding: Coding,
  flip_at: pure fn(Size, Size) -> Int,
) -> Roof fails BadFlips {
  require coding.choices.size == width * height, coding.starts.size == width * height + 1

  directions = sun.directions()
  parts = parallel.filled_by(coding.choices.size.ceil_div(run_of_points), run => {
    coding.corrections(run * run_of_points, directions, flip_at)
  })

  ((choices, starts), (corrections, shared_light)) = parallel.both_complete(
    () => (PackedNumbers.new(coding.choices), PackedNumbers.new(coding.starts)),
    () => (BitString.joined(parts), lights_through(sun, coding.shared)),
  )

  count = coding.starts[width * height]
  Roof {
    width,
    height,
    sun,
    shared: take coding.shared,
    shared_light,
    choices,
    starts,
    corrections: PackedNumbers.of_bits(corrections, count, bits_to_choose(2 * directions)),
  }
}

// Returns the corrections of the run of points that begins at `first`.
simd fn Coding.corrections(
  self,
  first: Size,
  directions: Size,
  flip_at: pure fn(Size, Size) -> Int,
) -> BitString fails BadFlips {
  end = min(first + run_of_points, @choices.size)
  (words, width) = (words_for(directions), bits_to_choose(2 * directions))
  var writer = BitWriter.new((@starts[end] - @starts[first]) * width)
  for point in first..end {
    mask = @shared.chunk(@choices[point], words)
    var previous = -1
    for k in 0..@starts[point + 1] - @starts[point] {
      direction = flip_at(point, k)

      // A direction that was flipped twice would count twice in totals, but not at all in the mask.
      if not (previous < direction < directions) { fail BadFlips {} }
      writer.put(u64(2 * direction + Int(has_bit(mask, direction))), width)
      previous = direction
    }
  }

  writer.finish()
}

// Returns the sunlight through each shared mask. Each is much like the one before it.
fn lights_through(sun: SunTable, shared: [u64]) -> List<MonthlyLight> {
  words = words_for(sun.directions())
  var lights = List.filled(shared.size / words, [u32(0); months])
  lights.parallel_chunks(run_of_masks, (first, edit run) => {
    run[0] = sun.light_through(shared.chunk(first, words))
    for k in 1..run.size {
      (before, after) = (shared.chunk(first + k - 1, words), shared.chunk(first + k, words))
      run[k] = sun.light_after(run[k - 1], before, after)
    }
  })

  lights
}

// Makes a compact roof an indexed one.
pub fn Roof.add_index(edit self) {
  if @index is not none or @choices.size == 0 { return }
  @index = RunningTotals.new(@width, @height, @sun.open_sky, (y, edit lights) => {
    @read_lights(y * @width, edit lights)
  })
}

// Returns the sunlight that reaches the points under a panel.
pub simd fn Roof.panel_total(self, panel: Panel) -> MonthlyTotals fails OffRoof {
  claim succeeds
    == (panel.x >= 0
      and panel.width >= 0
      and panel.x + panel.width <= @width
      and panel.y >= 0
      and panel.height >= 0
      and panel.y + panel.height <= @height)
  claim never allocates

  if not panel.fits(@width, @height) { fail OffRoof {} }
  if @index is some(index) {
    return index.rectangle(panel.x, panel.y, panel.width, panel.height)
  }

  var totals = [0; months]
  for y in panel.y..panel.y + panel.height {
    first = y * @width + panel.x
    @add_points(first, first + panel.width, edit totals)
  }

  totals
}

// Returns the sunlight that shade keeps from the points under a panel.
pub fn Roof.panel_shading_loss(self, panel: Panel) -> MonthlyTotals fails OffRoof {
  var losses = @panel_total(panel)
  for month, edit loss in losses {
    loss = panel.width * panel.height * Int(@sun.open_sky[month]) - loss
  }

  losses
}

// Returns the sunlight that reaches some points, such as those under a panel at an angle. A point
// that's listed twice counts twice.
pub simd fn Roof.points_total(self, points: [Point]) -> MonthlyTotals fails OffRoof {
  require points.size <= max_points

  if @index is some(index) { return index.points(points) }
  var totals = [0; months]
  for point in points {
    at = point_index(@width, @height, point.x, point.y)
    @add_points(at, at + 1, edit totals)
  }

  totals
}

// Returns whether each direction is open at a point, after rounding.
pub fn Roof.mask_at(self, x: Int, y: Int) -> List<Bool> fails OffRoof {
  var mask = List.filled(words_for(@sun.directions()), u64(0))
  @decode_point(point_index(@width, @height, x, y), edit mask)
  List.filled_by(@sun.directions(), direction => has_bit(mask, direction))
}

// Returns every point's mask, after rounding.
pub fn Roof.decode(self) -> SkyMasks {
  SkyMasks.build(@width, @height, @sun.directions(), (point, edit mask) => {
    @decode_point(point, edit mask)
  })
}

pub fn Roof.shared_mask_count(self) -> Size { @shared_light.size }

pub fn Roof.correction_count(self) -> Size { @corrections.size }

// Returns the bytes that the roof's lists take in memory, including its sunlight table and index.
pub fn Roof.memory_size(self) -> Size {
  (@sun.directions() + @shared_light.size) * months * 4
    + @shared.size * 8
    + @choices.memory_size()
    + @starts.memory_size()
    + @corrections.memory_size()
    + (@index?.memory_size() else 0)
}

fn Panel.fits(self, roof_width: Size, roof_height: Size) -> Bool {
  0 <= @x <= roof_width
    and 0 <= @y <= roof_height
    and 0 <= @width <= roof_width - @x
    and 0 <= @height <= roof_height - @y
}

// Adds the sunlight at the points first..end. Their corrections lie side by side, so one loop
// covers them without asking which point each belongs to.
//
// The true totals fit in an Int (see max_points), so wrapping arithmetic gives them exactly.
inline fn Roof.add_points(self, first: Size, end: Size, edit totals: MonthlyTotals) {
  @choices.each_in(first, end, choice => {
    light = @shared_light[choice]
    for month in 0..months { totals[month] = totals[month] +% Int(light[month]) }
  })

  @corrections.each_in(@starts.at(first), @starts.at(end), correction => {
    light = @sun.rows[correction / 2]

    // Negating by a mask of all ones avoids a branch that can't be predicted.
    sign = -(correction & 1)
    for month in 0..months {
      totals[month] = totals[month] +% ((Int(light[month]) ^ sign) -% sign)
    }
  })
}

// Gives the sunlight at the points from `first` on. A loop over each point's corrections would end
// unpredictably, so this keeps running sums of many points' corrections, and subtracts those.
//
// A point's sunlight fits in 32 bits, so wrapping arithmetic gives it exactly.
internal simd fn Roof.read_lights(self, first: Size, edit lights: [MonthlyLight]) {
  var sums = List<MonthlyLight>()
  for at in 0..lights.size by 64 {
    end = min(at + 64, lights.size)
    (start, stop) = (@starts.at(first + at), @starts.at(first + end))
    sums.grow_to(stop - start + 1, [0; months])
    var sum = [u32(0); months], count = 0
    @corrections.each_in(start, stop, correction => {
      light = @sun.rows[correction >> 1]
      sign = u32.wrap(-(correction & 1))
      for month in 0..months { sum[month] = sum[month] +% ((light[month] ^ sign) -% sign) }
      count += 1
      sums[count] = sum
    })

    var before = [u32(0); months]
    for i in at..end {
      after = sums[@starts.at(first + i + 1) - start]
      shared = @shared_light[@choices.at(first + i)]
      edit light = lights[i]
      for month in 0..months {
        light[month] = shared[month] +% after[month] -% before[month]
      }

      before = after
    }
  }
}

internal fn Roof.decode_point(self, point: Size, edit mask: [u64]) {
  choice = @choices.at(point)
  mask.copy_from(@shared[choice * mask.size..(choice + 1) * mask.size])
  for i in @starts.at(point)..@starts.at(point + 1) { flip_bit(edit mask, @corrections.at(i) / 2) }
}
