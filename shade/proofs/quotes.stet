// Why what's promised of each point holds for a whole panel, and for a loaded or patched roof.

part of proved

proof fn promises_carry_over(
  roof: Roof,
  other: Roof,
  masks: SkyMasks,
  allowance: Allowance,
  point: Int,
) {
  require other.is_like(roof), 0 <= point < roof.width * roof.height
  require keeps_shade(roof, masks, point), keeps_light(roof, masks, allowance, point)
  claim keeps_shade(other, masks, point) and keeps_light(other, masks, allowance, point)
}

proof fn row_is_fair(
  roof: Roof,
  masks: SkyMasks,
  allowance: Allowance,
  first: Int,
  left: Int,
  right: Int,
  month: Int,
) {
  require 0 <= month < months, left <= right
  require every point in first + left..first + right { keeps_light(roof, masks, allowance, point) }
  decreases right - left
  claim is_fair_total(
    range_list(left, right).sum(x => roof.light(first + x, month)),
    range_list(left, right).sum(x => roof.sun.light(masks.mask(first + x), month)),
    right - left,
    allowance,
    month,
  )

  if left < right {
    row_is_fair(roof, masks, allowance, first, left, right - 1, month)
    unfold keeps_light(roof, masks, allowance, first + right - 1)
  }
}

proof fn panel_is_fair(
  roof: Roof,
  masks: SkyMasks,
  allowance: Allowance,
  panel: Panel,
  month: Int,
) {
  require 0 <= month < months, roof.has_panel(panel), masks.width == roof.width
  require every point in 0..roof.width * roof.height { keeps_light(roof, masks, allowance, point) }
  decreases panel.height
  claim is_fair_total(
    roof.panel_light(panel, month),
    real_total(masks, roof.sun, panel, month),
    panel.width * panel.height,
    allowance,
    month,
  )

  if panel.height > 0 {
    above = Panel { ..panel, height: panel.height - 1 }
    (first, columns) =
      ((panel.y + above.height) * roof.width, range_list(panel.x, panel.x + panel.width))
    panel_is_fair(roof, masks, allowance, above, month)
    row_is_fair(roof, masks, allowance, first, panel.x, panel.x + panel.width, month)
    prove range_list(panel.y, panel.y + panel.height)
      == range_list(panel.y, panel.y + above.height) + [panel.y + above.height]
    prove real_total(masks, roof.sun, panel, month)
      == real_total(masks, roof.sun, above, month)
        + columns.sum(x => roof.sun.light(masks.mask(first + x), month))
  }
}

proof fn row_is_spliced(
  roof: Roof,
  before: Roof,
  patch: Roof,
  area: Panel,
  row: Int,
  left: Int,
  right: Int,
  month: Int,
) {
  require roof.is_spliced(before, patch, area), roof.has_panel(area), roof.sun == patch.sun
  require 0 <= row < area.height, 0 <= left <= right <= area.width
  decreases right - left
  claim range_list(area.x + left, area.x + right)
      .sum(x => roof.light((area.y + row) * roof.width + x, month))
    == range_list(left, right).sum(x => patch.light(row * area.width + x, month))

  if left < right {
    row_is_spliced(roof, before, patch, area, row, left, right - 1, month)
    prove roof.is_spliced_at(before, patch, area, area.x + right - 1, area.y + row)
  }
}

proof fn panel_is_spliced(
  roof: Roof,
  before: Roof,
  patch: Roof,
  x: Int,
  y: Int,
  panel: Panel,
  month: Int,
) {
  spec area = Panel { x, y, width: patch.width, height: patch.height }

  require roof.is_spliced(before, patch, area), roof.has_panel(area), roof.sun == patch.sun
  require patch.has_panel(panel)
  decreases panel.height

  claim roof.panel_light(Panel { ..panel, x: x + panel.x, y: y + panel.y }, month)
    == patch.panel_light(panel, month)

  if panel.height > 0 {
    above = Panel { ..panel, height: panel.height - 1 }
    panel_is_spliced(roof, before, patch, x, y, above, month)
    row_is_spliced(
      roof,
      before,
      patch,
      area,
      panel.y + above.height,
      panel.x,
      panel.x + panel.width,
      month,
    )
  }
}

proof fn splices_agree(
  roof: Roof,
  before: Roof,
  other: Roof,
  other_before: Roof,
  patch: Roof,
  area: Panel,
) {
  require roof.is_spliced(before, patch, area), other.is_spliced(other_before, patch, area)
  require before.differs_only_in(other_before, area)
  require roof.width == other.width == before.width, roof.height == other.height == before.height
  claim every point in 0..roof.width * roof.height { roof.mask(point) == other.mask(point) } by {
    (x, y) = (point % roof.width, point / roof.width)

    // Both have the patch's mask there, or else the one that they already shared.
    prove roof.is_spliced_at(before, patch, area, x, y)
    prove other.is_spliced_at(other_before, patch, area, x, y)
  }
}
