// Gives a roof its index, by feeding each point's sunlight to running_totals.stet. The audit reads
// that sunlight the same way.

part of roof

// Makes a compact roof an indexed one.
pub fn Roof.add_index(edit self) {
  claim @is_like(old self)
  claim not @has_no_index() or @width * @height == 0

  if @index is not none or @choices.size == 0 { return }
  spec grid = @code().grid(@width, @height)
  @index = RunningTotals.new(@width, @height, @sun.open_sky, proof_only(grid), y => @row_lights(y))
}

fn Roof.row_lights(self, y: Size) -> List<MonthlyLight> {
  require y < @height
  claim @code().grid(@width, @height).has_row(y, result)

  var lights = List.filled(@width, [u32(0); months])
  @read_lights(y * @width, edit lights)
  lights
}

// Gives the sunlight at the points from `first` on. A loop over each point's corrections would end
// unpredictably, so this keeps running sums of many points' corrections, and subtracts those.
internal simd fn Roof.read_lights(self, first: Size, edit lights: [MonthlyLight]) {
  require first + lights.size <= @choices.size
  claim every i, light in lights { @sun.is_light(light, @mask(first + i)) }

  spec code = @code()
  var sums = List<MonthlyLight>()
  for at in 0..lights.size by 64 {
    invariant sums.size == 0 or sums[0] == [0; months]

    end = min(at + 64, lights.size)
    (start, stop) = (@starts.at(first + at), @starts.at(first + end))
    sums.grow_to(stop - start + 1, [0; months])
    @sum_corrections(start, stop, edit sums)
    var before = [u32(0); months]
    for i in at..end {
      invariant every k in 0..i { @sun.is_light(lights[k], @mask(first + k)) }
      invariant code.is_change(before, start, @starts.number(first + i))

      proof starts_rise(code, first + i + 1, first + end)
      after = sums[@starts.at(first + i + 1) - start]
      shared = @shared_light[@choices.at(first + i)]
      proof light_is_read(code, first + i)
      lights[i] = changed(shared, before, after)
      before = after
    }
  }
}

// Sets sums[k] to what the k corrections from `start` on change, modulo 2^32. It leaves sums[0].
inline fn Roof.sum_corrections(self, start: Size, stop: Size, edit sums: [MonthlyLight]) {
  spec code = @code()

  claim every k in 1..stop - start + 1 {
    k < sums.size and code.is_change(sums[k], start, start + k)
  }

  claim sums.size == 0 or sums[0] == (old sums)[0]

  var sum = [u32(0); months]
  @corrections.each_in(start, stop, (next, correction) => {
    invariant code.is_change(sum, start, next)
    invariant every k in 1..next - start + 1 {
      k < sums.size and code.is_change(sums[k], start, start + k)
    }

    add_to_light(edit sum, @sun.rows[correction >> 1], sign: u32.wrap(-(correction & 1)))
    sums[next + 1 - start] = sum
  })
}

inline fn changed(light: MonthlyLight, before: MonthlyLight, after: MonthlyLight) -> MonthlyLight {
  claim every month in 0..months {
    result[month] == light[month] +% after[month] -% before[month]
  }

  var sum = light
  for month in 0..months { sum[month] = light[month] +% after[month] -% before[month] }
  sum
}
