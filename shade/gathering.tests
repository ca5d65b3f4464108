import random
import ./bits { has_bit, items_at, positions_where }

fn plain_tally(masks: SkyMasks, points: [Size]) -> Tally {
  rows = points.map(point => masks.mask_at(point % masks.width, point / masks.width))
  counts = List.filled_by(masks.directions, direction => rows.count(row => row[direction]))
  directions = List<Size>.filled_by(counts.size, i => i).filter(i => 0 < counts[i] < points.size)
  var columns = List.filled(words_for(points.size) * directions.size, u64(0))
  for lane, row in rows {
    for i, direction in directions {
      columns[lane / 64 * directions.size + i] |= u64(row[direction]) << (lane % 64)
    }
  }

  Tally {
    sheet: Sheet { points, directions, columns },
    open_counts: directions.map(i => counts[i]),
  }
}

// Each direction has a straight shadow, so it varies in some tiles and not in others.
fn shadows() -> SkyMasks {
  SkyMasks.new(32, 24, 70, (x, y, direction) => x * (direction % 3) + y > direction)
}

test "a tally has the disputes of any parts, and so does a selection from it" (seed: u32) {
  masks = shadows()
  var rng = random.new(seed), gatherer = Gatherer.new(masks)
  for thinning in [0, 1, 4] {
    parts = List.filled_by(1 + rng.below(12), tile => {
      var lanes = u64.max_value()
      for _ in 0..thinning { lanes &= rng.next() }
      Part { tile, lanes: lanes | (u64(1) << rng.below(64)) }
    })

    var points = List<Size>()
    for part in parts {
      each_lane(part.lanes, lane => points.push(masks.tiling.frame(part.tile).point(lane)))
    }

    tally = gatherer.tally(parts)
    expect tally == plain_tally(masks, points)

    lanes = tally.sheet.first_lanes(points.size).map(word => word & rng.next())
    expect Tally.of_lanes(tally.sheet, lanes) == plain_tally(
      masks,
      items_at(points, positions_where(points.size, lane => has_bit(lanes, lane))),
    )
  }
}
