// Why a roof's sunlight can be read without decoding its masks.

part of roof

// The sunlight through the decoded masks of the points first..end.
spec fn Code.run_light(self, first: Int, end: Int, month: Int) -> Int {
  range_list(first, end).sum(point => @light(point, month))
}

// The stored sunlight of the shared masks that the points before `end` use.
spec fn Code.chosen_light(self, end: Int, month: Int) -> Int {
  decreases end

  if end <= 0 { return 0 }
  choice = @choices.number(end - 1)
  is_stored = choice < @shared_light.size and 0 <= month < months
  @chosen_light(end - 1, month) + if is_stored { Int(@shared_light[choice][month]) } else { 0 }
}

// What one correction adds to a month's sunlight.
spec fn change_by(sun: SunTable, correction: Int, month: Int) -> Int {
  if correction % 2 == 1 {
    -sun.entry(correction / 2, month)
  } else {
    sun.entry(correction / 2, month)
  }
}

// What all the corrections before `end` add.
spec fn Code.change(self, end: Int, month: Int) -> Int {
  decreases end

  if end <= 0 { return 0 }
  @change(end - 1, month) + change_by(@sun, @corrections.number(end - 1), month)
}

// Whether `sum` is what the corrections start..stop add, modulo 2^32.
spec fn Code.is_change(self, sum: MonthlyLight, start: Int, stop: Int) -> Bool {
  every month in 0..months {
    (sum[month] - (@change(stop, month) - @change(start, month))) % (1 << 32) == 0
  }
}

proof fn starts_rise(code: Code, first: Int, end: Int) {
  require code.is_valid(), 0 <= first <= end <= code.choices.size
  decreases end
  claim code.starts.number(first) <= code.starts.number(end)

  if first < end { starts_rise(code, first, end - 1) }
}

// The directions rise, so each correction finds its direction as the shared mask had it.
proof fn corrections_change_light(code: Code, mask: [Bool], start: Int, stop: Int, month: Int) {
  spec corrections = code.corrections.numbers(start, stop)

  require 0 <= start <= stop, 0 <= month < months, are_corrections_of(mask, corrections)
  decreases stop

  claim code.sun.light(with_flips(mask, corrections), month)
    == code.sun.light(mask, month) + code.change(stop, month) - code.change(start, month)
  claim every d in 0..mask.size {
    if start == stop or d > code.corrections.number(stop - 1) / 2 {
      with_flips(mask, corrections)[d] == mask[d]
    }
  }

  if start < stop {
    earlier = code.corrections.numbers(start, stop - 1)
    last = corrections[stop - start - 1]
    prove corrections[..stop - start - 1] == earlier
    corrections_change_light(code, mask, start, stop - 1, month)
    sunlight.flip_changes_light(
      code.sun,
      with_flips(mask, earlier),
      with_flips(mask, corrections),
      last / 2,
    )
  }
}

// A point's sunlight is its shared mask's, plus what its corrections add.
proof fn light_is_read(code: Code, point: Int) {
  require code.is_valid(), 0 <= point < code.choices.size

  spec (start, stop) = (code.starts.number(point), code.starts.number(point + 1))
  claim code.choices.number(point) < code.shared_light.size
  claim every month in 0..months { 0 <= code.light(point, month) <= code.sun.open_sky[month] }
  claim every month in 0..months {
    code.light(point, month)
      == code.shared_light[code.choices.number(point)][month]
        + code.change(stop, month)
        - code.change(start, month)
  } by {
    corrections_change_light(code, code.chosen_mask(point), start, stop, month)
  }

  sunlight.light_is_bounded(code.sun, code.mask(point))
}

proof fn run_light_is_read(code: Code, first: Int, end: Int) {
  require code.is_valid(), 0 <= first <= end <= code.choices.size
  decreases end
  claim every month in 0..months {
    code.run_light(first, end, month)
      == code.chosen_light(end, month)
        - code.chosen_light(first, month)
        + code.change(code.starts.number(end), month)
        - code.change(code.starts.number(first), month)
  }

  if first < end {
    run_light_is_read(code, first, end - 1)
    light_is_read(code, end - 1)
  }
}

proof fn run_light_is_bounded(code: Code, first: Int, end: Int) {
  require first <= end
  decreases end - first
  claim every month in 0..months {
    0 <= code.run_light(first, end, month) <= (end - first) * max_light
  }

  if first < end {
    run_light_is_bounded(code, first, end - 1)
    sunlight.light_is_bounded(code.sun, code.mask(end - 1))
  }
}

proof fn row_is_run(code: Code, first: Int, left: Int, right: Int) {
  require left <= right
  decreases right - left
  claim every month in 0..months {
    range_list(left, right).sum(x => code.light(first + x, month))
      == code.run_light(first + left, first + right, month)
  }

  if left < right { row_is_run(code, first, left, right - 1) }
}

proof fn grid_has_light(code: Code, width: Int, height: Int, x: Int, y: Int, month: Int) {
  spec grid = code.grid(width, height)

  require 0 <= x < width, 0 <= y < height, 0 <= month < months

  about code.grid(width, height).light(x, y, month)
  claim grid.light(x, y, month) == code.light(y * width + x, month)
  claim 0 <= grid.light(x, y, month) <= grid.open_sky[month]

  sunlight.light_is_bounded(code.sun, code.mask(y * width + x))
}

proof fn grid_has_panel(roof: Roof, panel: Panel) {
  spec grid = roof.code().grid(roof.width, roof.height)
  spec (right, bottom) = (panel.x + panel.width, panel.y + panel.height)

  require grid.has(panel.x, right, panel.y, bottom)

  claim every month in 0..months {
    grid.total(panel.x, right, panel.y, bottom, month) == roof.panel_light(panel, month)
  } by {
    prove every y in panel.y..bottom {
      grid.strip(panel.x, right, y, month)
        == range_list(panel.x, right).sum(x => roof.light(y * roof.width + x, month))
    }
  }
}

proof fn corrections_are_in_the_sky(code: Code, first: Int, end: Int) {
  require code.is_valid(), 0 <= first <= end <= code.choices.size

  spec (start, stop) = (code.starts.number(first), code.starts.number(end))

  decreases end

  claim start <= stop
    and every i in start..stop { code.corrections.number(i) < 2 * code.sun.rows.size }

  if first < end {
    corrections_are_in_the_sky(code, first, end - 1)
    unfold code.is_valid()
  }
}

proof fn panel_light_is_bounded(roof: Roof, panel: Panel) {
  spec grid = roof.code().grid(roof.width, roof.height)

  require roof.has_panel(panel)

  claim panel.width * panel.height <= max_points
  claim every month in 0..months {
    0
      <= roof.panel_light(panel, month)
      <= panel.width * panel.height * roof.sun.open_sky[month]
      <= max_points * max_light
  } by {
    grid_has_panel(roof, panel)
    grids.total_is_bounded(
      grid,
      panel.x,
      panel.x + panel.width,
      panel.y,
      panel.y + panel.height,
      month,
    )
  }

  prove panel.width * panel.height <= roof.width * roof.height
}
