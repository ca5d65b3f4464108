// The packed roof. A point's decoded mask is one of the shared masks, with a few directions flipped
// by that point's corrections. Totals are read without decoding anything: they're the shared
// masks' sunlight, plus or minus a row of the table for each correction. An index has those sums
// worked out ahead.

part marks
part patching
part plans
part proposals
part roof_model
part saving
part proofs/assembling
part proofs/plans
part proofs/proposing
part proofs/reading

import parallel
import ./allowance { Allowance, BasisPoints }
import ./bit_string { BitString, BitWriter, FieldWidth, field, fields, start_of }
import ./bits {
  as_bools, bits_to_choose, each_bit, first_bits, flip_bit, has_bit, is_set, words_for,
}
import ./grid as grids { Grid }
import ./packed_numbers { Number, PackedNumbers }
import ./packing { DirectionsDiffer, pack, pack_exactly }
import ./panel as panels { Panel, is_in_rows }
import ./point_set { PointSet }
import ./rail { Score }
import ./rows as row_search { ScoredPlan, Shape, Site }
import ./running_totals { RunningTotals }
import ./sky_masks { MaskList, OffRoof, Point, SkyMasks, is_possible_size, max_points, point_index }
import ./sun as sunlight {
  MonthlyLight, MonthlyTotals, SunTable, add_to_light, add_to_totals, is_wrapped, max_light, months,
}

// An indexed roof takes 64 more bytes for each point, and reads a panel's total in a few steps. A
// compact one adds up the points under the panel.
pub type Layout = compact | indexed

// Work on every core is divided into runs of this many points, or of this many shared masks.
const run_of_points = 1024
const run_of_masks = 64

// What a roof is made from, apart from the directions that its corrections flip.
internal data Coding {
  // The shared masks, one after another.
  shared: List<u64> = [],

  // Which shared mask each point uses.
  choices: List<Number> = [],

  // Point p has starts[p + 1] - starts[p] corrections.
  starts: List<Number> = [0],
}

// A point's corrections aren't for directions of the sky in rising order.
internal data BadFlips {}

pub type Roof {
  pub readonly width: Size,
  pub readonly height: Size,
  pub readonly sun: SunTable,
  shared: List<u64>,
  shared_light: List<MonthlyLight>,
  choices: PackedNumbers,
  starts: PackedNumbers,

  // Each is twice its direction, plus 1 if it blocks that direction and 0 if it opens it.
  corrections: PackedNumbers,
  index: RunningTotals? = none,

  // The keep-out points.
  marks: PointSet,
}
  claim @marks.width == @width and @marks.height == @height
  claim @choices.size == @width * @height <= max_points
  claim @starts.size == @choices.size + 1 and @starts.number(@choices.size) == @corrections.size
  claim @code().is_valid()
  claim if @index is some(index) { index.grid == @code().grid(@width, @height) }

// An index changes no answer, so it isn't compared.
Roof is Equal {
  fn equals(self, other: Roof) -> Bool {
    claim if result { @is_like(other) }

    (@width, @height) == (other.width, other.height)
      and @sun == other.sun
      and @shared == other.shared
      and @choices == other.choices
      and @starts == other.starts
      and @corrections == other.corrections
      and @marks == other.marks
  }
}

// `flip_at(point, k)` is the direction of a point's correction number k.
internal inline fn Roof.assemble(
  width: Size,
  height: Size,
  take sun: SunTable,
  take coding: Coding,
  flip_at: pure fn(Size, Size) -> Int,
) -> Roof fails BadFlips {
  require is_possible_size(width, height, sun.directions())
  require coding.choices.size == width * height, coding.starts.size == width * height + 1
  require coding.starts[0] == 0
  claim if succeeds {
    result.width == width and result.height == height and result.sun == sun
  }

  claim if succeeds { result.has_no_marks() and result.has_no_index() }

  directions = sun.directions()
  correction_bits = bits_to_choose(2 * directions)
  parts = parallel.filled_by(coding.choices.size.ceil_div(run_of_points), run => {
    coding.corrections(run * run_of_points, directions, correction_bits, flip_at)
  })

  ((choices, starts), (joined, shared_light)) = parallel.both_complete(
    () => (PackedNumbers.new(coding.choices), PackedNumbers.new(coding.starts)),
    () => (BitString.joined(parts), lights_through(sun, coding.shared)),
  )

  proof joined_runs_have_every_point(coding, parts, joined, directions, correction_bits)
  spec bytes = joined.bytes
  corrections = PackedNumbers.of_bits(joined, coding.starts[width * height], correction_bits)
  spec code = Code { sun, shared: coding.shared, shared_light, choices, starts, corrections }
  proof coded_points_are_valid(code, coding, bytes, correction_bits)
  Roof {
    width,
    height,
    sun,
    shared: take coding.shared,
    shared_light,
    choices,
    starts,
    corrections,
    marks: PointSet.new(width, height),
  }
}

// Returns the corrections of the run of points that begins at `first`, in `width` bits each.
simd fn Coding.corrections(
  self,
  first: Size,
  directions: Size,
  width: FieldWidth,
  flip_at: pure fn(Size, Size) -> Int,
) -> BitString fails BadFlips {
  require first < @choices.size, @starts.size == @choices.size + 1
  require 0 < 2 * directions <= 1 << width
  claim if succeeds { @has_run(result, first, directions, width) }

  end = min(first + run_of_points, @choices.size)
  var writer = BitWriter.new((@starts[end] - @starts[first]) * width)
  for point in first..end {
    invariant writer.is_sound() and writer.size() == (@starts[point] - @starts[first]) * width
    invariant every p in first..point {
      @starts[first] <= @starts[p] and @starts[p + 1] <= @starts[point]
    }

    invariant every p in first..point {
      @has_point(writer.written(), p, -@starts[first], directions, width)
    }

    spec before = writer.written()
    spec done = @starts[point] - @starts[first]
    mask = @shared.chunk(@choices[point], words_for(directions))
    count = Size(@starts[point + 1] - @starts[point])
    put_corrections(
      edit writer,
      proof_only(done),
      mask,
      count,
      directions,
      width,
      k => flip_at(point, k),
    )
    proof chunk_is_shared_mask(@shared, directions, @choices[point])
    prove every p in first..point {
      @has_point(writer.written(), p, -@starts[first], directions, width)
    } by {
      point_is_copied(
        self,
        p,
        before,
        -@starts[first],
        writer.written(),
        -@starts[first],
        directions,
        width,
      )
    }
  }

  bits = writer.finish()

  bits
}

// Writes one point's corrections, after the `done` that have been written.
inline fn put_corrections(
  edit writer: BitWriter,
  done: ProofOnly<Int>,
  mask: [u64],
  count: Size,
  directions: Size,
  width: FieldWidth,
  flip_at: fn(Size) -> Int,
) fails BadFlips {
  proved require writer.is_sound(),
    done >= 0,
    writer.size() == done * width,
    2 * directions <= 1 << width
  claim if succeeds {
    writer.is_sound()
      and writer.size() == (done + count) * width
      and (every i in 0..done {
        field(writer.written(), width, i) == field((old writer).written(), width, i)
      })
      and are_corrections_of(
        as_bools(mask, directions),
        fields(writer.written(), width, done, done + count),
      )
  }

  spec var corrections: [Int] = []
  var previous = -1
  for k in 0..count {
    invariant writer.is_sound() and writer.size() == (done + k) * width
    invariant every i in 0..done {
      field(writer.written(), width, i) == field((old writer).written(), width, i)
    }

    invariant corrections.size == k
      and every i in 0..k { corrections[i] == field(writer.written(), width, done + i) }
    invariant are_corrections_of(as_bools(mask, directions), corrections)
    invariant previous == if k == 0 { -1 } else { corrections[k - 1] / 2 }

    direction = flip_at(k)

    // A direction that was flipped twice would count twice in totals, but not at all in the mask.
    if not (previous < direction < directions) { fail BadFlips {} }
    correction = 2 * direction + Int(has_bit(mask, direction))
    spec before = writer.written()
    writer.put(u64(correction), width)
    proof bit_string.field_is_added(before, writer.written(), done + k, width)
    spec corrections = corrections + [correction]
    previous = direction
  }
}

// Returns the sunlight through each shared mask. Each is much like the one before it.
fn lights_through(sun: SunTable, shared: [u64]) -> List<MonthlyLight> {
  claim result.size == shared.size / words_for(sun.directions())
  claim every number, light in result {
    sun.is_light(light, shared_mask(shared, sun.rows.size, number))
  }

  words = words_for(sun.directions())
  var lights = List.filled(shared.size / words, [u32(0); months])
  lights.parallel_chunks(run_of_masks, (first, edit run) => {
    invariant every n in 0..min(first, lights.size) {
      sun.is_light(lights[n], shared_mask(shared, sun.rows.size, n))
    }

    light_run(sun, shared, first, edit run)
  })

  lights
}

inline fn light_run(sun: SunTable, shared: [u64], first: Size, edit run: [MonthlyLight]) {
  claim every k, light in run {
    sun.is_light(light, shared_mask(shared, sun.rows.size, first + k))
  }

  words = words_for(sun.directions())
  run[0] = sun.light_through(shared.chunk(first, words))
  proof chunk_is_shared_mask(shared, sun.rows.size, first)
  for k in 1..run.size {
    (before, after) = (shared.chunk(first + k - 1, words), shared.chunk(first + k, words))
    run[k] = sun.light_after(run[k - 1], before, after)
  }
}

// Makes a compact roof an indexed one.
pub fn Roof.add_index(edit self) {
  claim @is_like(old self)
  claim not @has_no_index() or @width * @height == 0

  if @index is not none or @choices.size == 0 { return }
  spec grid = @code().grid(@width, @height)
  @index = RunningTotals.new(@width, @height, @sun.open_sky, proof_only(grid), y => @row_lights(y))
}

fn Roof.row_lights(self, y: Size) -> List<MonthlyLight> {
  require y < @height
  claim @code().grid(@width, @height).has_row(y, result)

  var lights = List.filled(@width, [u32(0); months])
  @read_lights(y * @width, edit lights)
  lights
}

// Returns the sunlight that reaches the points under a panel.
pub simd fn Roof.panel_total(self, panel: Panel) -> MonthlyTotals fails OffRoof | OnKeepOut {
  claim succeeds == @has_room_for(panel)
  claim (fails OffRoof {}) == not @has_panel(panel)
  claim if fails OnKeepOut { point } { @marks.is_first_under(panel, point) }
  claim if succeeds {
    every month in 0..months { result[month] == @panel_light(panel, month) }
  }

  claim never panics
  claim never allocates

  if not panel.fits(@width, @height) { fail OffRoof {} }
  if @marks.first_under(panel) is some(point) { fail OnKeepOut { point } }
  if @index is some(index) {
    proof grid_has_panel(self, panel)
    return index.rectangle(panel.x, panel.y, panel.width, panel.height)
  }

  // A roof with no points can still have 2^31 rows.
  var totals = [0; months]
  if panel.width == 0 { return totals }
  for y in panel.y..panel.y + panel.height {
    invariant every month in 0..months {
      totals[month] == @panel_light(Panel { ..panel, height: y - panel.y }, month)
    }

    invariant every month in 0..months { 0 <= totals[month] <= (y - panel.y) * @width * max_light }

    first = y * @width + panel.x
    prove (y - panel.y) * @width + panel.width <= max_points
    proof row_is_run(@code(), y * @width, panel.x, panel.x + panel.width)
    proof run_light_is_bounded(@code(), first, first + panel.width)
    @add_points(first, first + panel.width, edit totals)
  }

  totals
}

// Returns the sunlight that shade keeps from the points under a panel.
pub fn Roof.panel_shading_loss(self, panel: Panel) -> MonthlyTotals fails OffRoof | OnKeepOut {
  claim succeeds == @has_room_for(panel)
  claim (fails OffRoof {}) == not @has_panel(panel)
  claim if fails OnKeepOut { point } { @marks.is_first_under(panel, point) }
  claim if succeeds {
    every month in 0..months {
      result[month]
        == panel.width * panel.height * @sun.open_sky[month] - @panel_light(panel, month)
    }
  }

  claim never panics

  var losses = @panel_total(panel)
  proof panel_light_is_bounded(self, panel)
  for month, edit loss in losses {
    loss = panel.width * panel.height * Int(@sun.open_sky[month]) - loss
  }

  losses
}

// Returns the sunlight that reaches some points, such as those under a panel at an angle. A point
// that's listed twice counts twice.
pub fn Roof.points_total(self, points: [Point]) -> MonthlyTotals fails OffRoof | OnKeepOut {
  require points.size <= max_points
  claim succeeds
    == (@has_points(points) and every point in points { not @is_keep_out(point.x, point.y) })
  claim (fails OffRoof {}) == not @has_points(points)
  claim if fails OnKeepOut { point } {
    points.first_where(each => @is_keep_out(each.x, each.y)) == point
  }

  claim if succeeds {
    every month in 0..months { result[month] == @points_light(points, month) }
  }

  claim never panics

  // This comes first, since it refuses a point that's off the roof wherever it is in the list.
  totals = @sum_points(points)
  if @marks.is_empty() { return totals }
  for point in points {
    if @marks.contains(point) { fail OnKeepOut { point } }
  }

  totals
}

simd fn Roof.sum_points(self, points: [Point]) -> MonthlyTotals fails OffRoof {
  proved require points.size <= max_points
  claim succeeds == @has_points(points)
  claim if succeeds {
    every month in 0..months { result[month] == @points_light(points, month) }
  }

  claim never panics

  if @index is some(index) { return index.points(points) }

  var totals = [0; months]
  for done, point in points {
    invariant every month in 0..months { 0 <= totals[month] <= done * max_light }

    at = point_index(@width, @height, point.x, point.y)
    proof run_light_is_bounded(@code(), at, at + 1)
    @add_points(at, at + 1, edit totals)
  }

  totals
}

// Returns whether each direction is open at a point, after rounding.
pub fn Roof.mask_at(self, x: Int, y: Int) -> List<Bool> fails OffRoof {
  claim succeeds == (0 <= x < @width and 0 <= y < @height)
  claim if succeeds { result == @mask(y * @width + x) }

  var mask = List.filled(words_for(@sun.directions()), u64(0))
  @decode_point(point_index(@width, @height, x, y), edit mask)
  List.filled_by(@sun.directions(), direction => has_bit(mask, direction))
}

// Returns every point's mask, after rounding.
pub fn Roof.decode(self) -> SkyMasks {
  claim result.has_size(@width, @height, @sun.rows.size)
  claim every point in 0..@width * @height { result.mask(point) == @mask(point) }

  var list = MaskList.new(@choices.size, @sun.directions())
  var mask = List.filled(words_for(@sun.directions()), u64(0))
  for point in 0..@choices.size {
    invariant every p in 0..point {
      every d in 0..@sun.rows.size { list.is_open(p, d) == @mask(p)[d] }
    }

    @decode_point(point, edit mask)
    list.put(point, mask)
  }

  list.to_masks(@width, @height)
}

pub fn Roof.shared_mask_count(self) -> Size { @shared_light.size }

pub fn Roof.correction_count(self) -> Size { @corrections.size }

// Returns the bytes that the roof's lists take in memory, including its table, index and marks.
pub fn Roof.memory_size(self) -> Size {
  (@sun.directions() + @shared_light.size) * months * 4
    + @shared.size * 8
    + @choices.memory_size()
    + @starts.memory_size()
    + @corrections.memory_size()
    + (@index?.memory_size() else 0)
    + @marks.memory_size()
}

// Adds the sunlight at the points first..end. Their corrections lie side by side, so one loop
// covers them without asking which point each belongs to.
inline fn Roof.add_points(self, first: Size, end: Size, edit totals: MonthlyTotals) {
  spec code = @code()

  require first <= end <= @choices.size
  claim never panics

  // The sums wrap, which does no harm if the true totals fit in an Int.
  claim every month in 0..months {
    is_wrapped(totals[month], (old totals)[month] + code.run_light(first, end, month))
  }

  @choices.each_in(first, end, (point, choice) => {
    invariant every month in 0..months {
      is_wrapped(
        totals[month],
        (old totals)[month] + code.chosen_light(point, month) - code.chosen_light(first, month),
      )
    }

    proof light_is_read(code, point)
    add_to_totals(edit totals, @shared_light[choice], sign: 0)
  })

  proof starts_rise(code, end, @choices.size)
  proof corrections_are_in_the_sky(code, first, end)
  @add_corrections(@starts.at(first), @starts.at(end), edit totals)
  proof run_light_is_read(code, first, end)
}

inline fn Roof.add_corrections(self, start: Size, stop: Size, edit totals: MonthlyTotals) {
  spec code = @code()

  proved require start <= stop <= @corrections.size
  proved require every i in start..stop { @corrections.number(i) < 2 * @sun.rows.size }
  claim never panics
  claim every month in 0..months {
    is_wrapped(
      totals[month],
      (old totals)[month] + code.change(stop, month) - code.change(start, month),
    )
  }

  @corrections.each_in(start, stop, (next, correction) => {
    invariant every month in 0..months {
      is_wrapped(
        totals[month],
        (old totals)[month] + code.change(next, month) - code.change(start, month),
      )
    }

    add_to_totals(edit totals, @sun.rows[correction >> 1], sign: -(correction & 1))
  })
}

// Gives the sunlight at the points from `first` on. A loop over each point's corrections would end
// unpredictably, so this keeps running sums of many points' corrections, and subtracts those.
internal simd fn Roof.read_lights(self, first: Size, edit lights: [MonthlyLight]) {
  require first + lights.size <= @choices.size
  claim every i, light in lights { @sun.is_light(light, @mask(first + i)) }

  spec code = @code()
  var sums = List<MonthlyLight>()
  for at in 0..lights.size by 64 {
    invariant sums.size == 0 or sums[0] == [0; months]

    end = min(at + 64, lights.size)
    (start, stop) = (@starts.at(first + at), @starts.at(first + end))
    sums.grow_to(stop - start + 1, [0; months])
    @sum_corrections(start, stop, edit sums)
    var before = [u32(0); months]
    for i in at..end {
      invariant every k in 0..i { @sun.is_light(lights[k], @mask(first + k)) }
      invariant code.is_change(before, start, @starts.number(first + i))

      proof starts_rise(code, first + i + 1, first + end)
      after = sums[@starts.at(first + i + 1) - start]
      shared = @shared_light[@choices.at(first + i)]
      proof light_is_read(code, first + i)
      lights[i] = changed(shared, before, after)
      before = after
    }
  }
}

// Sets sums[k] to what the k corrections from `start` on change, modulo 2^32. It leaves sums[0].
inline fn Roof.sum_corrections(self, start: Size, stop: Size, edit sums: [MonthlyLight]) {
  spec code = @code()

  claim every k in 1..stop - start + 1 {
    k < sums.size and code.is_change(sums[k], start, start + k)
  }

  claim sums.size == 0 or sums[0] == (old sums)[0]

  var sum = [u32(0); months]
  @corrections.each_in(start, stop, (next, correction) => {
    invariant code.is_change(sum, start, next)
    invariant every k in 1..next - start + 1 {
      k < sums.size and code.is_change(sums[k], start, start + k)
    }

    add_to_light(edit sum, @sun.rows[correction >> 1], sign: u32.wrap(-(correction & 1)))
    sums[next + 1 - start] = sum
  })
}

inline fn changed(light: MonthlyLight, before: MonthlyLight, after: MonthlyLight) -> MonthlyLight {
  claim every month in 0..months {
    result[month] == light[month] +% after[month] -% before[month]
  }

  var sum = light
  for month in 0..months { sum[month] = light[month] +% after[month] -% before[month] }
  sum
}

internal fn Roof.decode_point(self, point: Size, edit mask: [u64]) {
  require mask.size == words_for(@sun.directions())
  claim as_bools(mask, @sun.rows.size) == @mask(point)

  choice = @choices.at(point)
  mask.copy_from(@shared.chunk(choice, mask.size))
  (start, stop) = (@starts.at(point), @starts.at(point + 1))
  proof chunk_is_shared_mask(@shared, @sun.rows.size, choice)
  for i in start..stop {
    invariant as_bools(mask, @sun.rows.size)
      == with_flips(@code().chosen_mask(point), @corrections.numbers(start, i))

    prove @corrections.numbers(start, i + 1)[..i - start] == @corrections.numbers(start, i)
    flip_bit(edit mask, @corrections.at(i) / 2)
  }
}
