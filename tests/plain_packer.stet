// The packer and the saved format, written one direction at a time. The package has to give exactly
// these bytes. This shares no code with it, so that one slip can't change both.

import crc { crc32 }
import leb128
import shademask { Allowance, MonthlyLight, SkyMasks }
import cursor/low_bits

type Mask = List<Bool>
type Light = [Int; 12]

data Cluster { members: List<Int>, mask: Mask, corrections: Int }

// For each direction, how many members are thought to need a correction to the mask.
data Census { mask: Mask, costs: List<Int> }

type Packer {
  width: Int,
  masks: List<Mask>,
  rows: List<MonthlyLight>,
  allowance: Allowance,
  limits: List<Light>,
  burdens: List<Int>,
  weights: List<Int>,
  lightest_first: List<Int>,
  mask_price: Int,
}

pub fn plain_pack(sky: SkyMasks, rows: [MonthlyLight], allowance: Allowance) -> List<u8> {
  var masks = List.filled_by(sky.width * sky.height, i => sky.mask_at(i % sky.width, i / sky.width))
  var width = sky.width, places = List.filled_by(masks.size, point => point)
  if looks_scattered(masks, width, rows.size) {
    order = sorted_points(masks, rows.size)
    sorted = List.filled_by(order.size.round_up(8), i => masks[order[min(i, order.size - 1)]])
    if count_varying(sorted, 8) < count_varying(masks, width) {
      for place, point in order { places[point] = place }
      (masks, width) = (sorted, 8)
    }
  }

  packer = Packer.new(masks, width, rows, allowance)
  points = List.filled_by(packer.masks.size, point => point)
  clusters = if points.is_empty() { List<Cluster>() } else { packer.clusters(points, 0) }
  packer.save(sky.width, sky.height, places, packer.refine(packer.refine(clusters)))
}

fn looks_scattered(masks: [Mask], width: Int, directions: Int) -> Bool {
  var edges = 0
  for direction in 0..directions {
    open = masks.count(mask => mask[direction])
    edges += (open * (masks.size - open)).isqrt()
  }

  8 * count_varying(masks, width) * masks.size.isqrt() > 20 * edges
}

// Returns the sum over the tiles of the directions that vary in each.
fn count_varying(masks: [Mask], width: Int) -> Int {
  if masks.is_empty() { return 0 }
  height = masks.size / width
  across = if height < 8 {
    64 >> bits_to_choose(height)
  } else {
    min(1 << bits_to_choose(width), 8)
  }

  var count = 0
  for top in 0..height by 64 / across {
    for left in 0..width by across {
      first = masks[top * width + left]
      var varies = List.filled(first.size, false)
      for y in top..min(top + 64 / across, height) {
        for x in left..min(left + across, width) {
          for i, is_open in masks[y * width + x] { varies[i] |= is_open != first[i] }
        }
      }

      count += varies.count(it_does => it_does)
    }
  }

  count
}

// Masks are compared 64 directions at a time, from the last of those to the first.
fn sorted_points(masks: [Mask], directions: Int) -> List<Int> {
  by_weight = List.filled_by(directions, i => i).sorted_by(i => (i / 64, -i))
  keys = masks.map(mask => by_weight.map(direction => mask[direction]))
  List.filled_by(masks.size, point => point).sorted_by(point => keys[point][..])
}

fn Packer.new(
  take masks: List<Mask>,
  width: Int,
  rows: [MonthlyLight],
  allowance: Allowance,
) -> Packer {
  unshaded = limit_of(List.filled(rows.size, true), rows, allowance)
  burdens = rows.map(row => {
    List.filled_by(12, month => (Int(row[month]) << 24).ceil_div(unshaded[month] + 1)).max() else 0
  })

  Packer {
    width,
    limits: masks.map(mask => limit_of(mask, rows, allowance)),
    masks,
    rows,
    allowance,
    weights: burdens.map(burden => min((burden * 15).ceil_div(1 << 24), 15)),
    lightest_first: List.filled_by(rows.size, i => i).sorted_by(direction => burdens[direction]),
    burdens,
    mask_price: (rows.size.round_up(64) + 12 * 32) / bits_to_choose(2 * rows.size),
  }
}

fn limit_of(mask: [Bool], rows: [MonthlyLight], allowance: Allowance) -> Light {
  var light = [0; 12]
  for direction, row in rows {
    if mask[direction] {
      for month in 0..12 { light[month] += row[month] }
    }
  }

  for month, edit amount in light {
    amount = match allowance {
      :fixed(amounts) => Int(amounts[month])
      :basis_points(share) => amount * share / 10_000
    }
  }

  light
}

// allow(may-not-terminate): every split shrinks a group.
fn Packer.clusters(self, members: [Int], depth: Int) -> List<Cluster> {
  count = min(members.size, 32)
  sample = List.filled_by(count, i => members[i * members.size / count])
  if @cluster(sample).corrections <= @mask_price {
    whole = @cluster(members)
    if whole.corrections <= @mask_price { return [whole] }
  }

  poles = @poles(sample)
  (near, far) = if members.size > 512 and (depth >= 32 or @difference(poles.0, poles.1) == 0) {
    census = @census(members)
    if census.costs.sum() == 0 {
      return [Cluster { members, mask: census.mask, corrections: 0 }]
    }

    @peel(members, census)
  } else {
    @split(members, sample, depth)
  }

  (first, second) = (@clusters(near, depth + 1), @clusters(far, depth + 1))
  if first.size == 1 and second.size == 1 {
    whole = @cluster(members)
    if whole.corrections <= first[0].corrections + second[0].corrections + @mask_price {
      return [whole]
    }
  }

  first + second
}

fn Packer.split(self, members: [Int], sample: [Int], depth: Int) -> (List<Int>, List<Int>) {
  var poles = @poles(sample)
  if @difference(poles.0, poles.1) == 0 { poles = @poles(members) }
  leanings = Map.of(members, point => {
    (point, @difference(point, poles.0) - @difference(point, poles.1))
  })

  if depth < 32 {
    far = members.filter(point => leanings[point] > 0)
    return (members.filter(point => leanings[point] <= 0), far)
  }

  keys = Map.of(members, point => (point, (leanings[point], @masks[point])))
  middle = keys.values().sorted()[members.size / 2]
  before = members.filter(point => keys[point] < middle)
  after = members.filter(point => keys[point] > middle)
  if before.size < after.size {
    (members.filter(point => keys[point] <= middle), after)
  } else {
    (before, members.filter(point => keys[point] >= middle))
  }
}

fn Packer.peel(self, members: [Int], census: Census) -> (List<Int>, List<Int>) {
  costly = List.filled_by(@rows.size, i => i).filter(i => census.costs[i] > 0)
  var far = Set<Int>()
  for direction in costly {
    more = members.filter(point => {
      @masks[point][direction] != census.mask[direction] and not far.has(point)
    })

    if 2 * (far.size + more.size) > members.size { break }
    far.extend(more)
  }

  (members.filter(point => not far.has(point)), members.filter(point => far.has(point)))
}

fn Packer.poles(self, points: [Int]) -> (Int, Int) {
  a = points.max_by(point => @difference(point, points[0])) else panic("a group has members")
  (a, points.max_by(point => @difference(point, a)) else panic("a group has members"))
}

fn Packer.difference(self, a: Int, b: Int) -> Int {
  (first, second) = (@masks[a][..], @masks[b][..])
  var total = 0
  for direction, weight in @weights { total += weight * Int(first[direction] != second[direction]) }
  total
}

fn Packer.open_counts(self, members: [Int]) -> List<Int> {
  var open = List.filled(@rows.size, 0)
  for point in members {
    for direction, is_open in @masks[point] { open[direction] += Int(is_open) }
  }

  open
}

fn Packer.census(self, members: [Int]) -> Census {
  open = @open_counts(members)
  var mask = open.map(count => count >= members.size - count)
  var costs = open.map(count => min(count, members.size - count))
  disputes = List.filled_by(open.size, i => i).filter(i => costs[i] > 0)
  var closed = List<Int>()
  for direction in disputes.sorted_by(i => F64(@burdens[i]) / F64(costs[i])) {
    closed.push(direction)
    var brightest = copy mask
    for i in closed { brightest[i] = true }
    var slack = limit_of(brightest, @rows, @allowance)
    if closed.all(i => spend(edit slack, @rows[i])) {
      (mask[direction], costs[direction]) = (false, 0)
    } else {
      _ = closed.pop()
    }
  }

  Census { mask, costs }
}

fn Packer.cluster(self, members: [Int]) -> Cluster {
  if members.size > 4096 {
    census = @census(members)
    return Cluster { members, mask: census.mask, corrections: census.costs.sum() }
  }

  open = @open_counts(members)
  disputes = List.filled_by(open.size, i => i).filter(i => 0 < open[i] < members.size)
  ordered = disputes.sorted_by(i => {
    F64(@burdens[i]) * max(1.0, F64(open[i]) / F64(members.size - open[i]))
  })

  var mask = open.map(count => count > 0), corrections = 0
  var slacks = members.map(point => @limits[point])
  for direction in ordered {
    (light, blocked) = (@rows[direction], members.size - open[direction])
    var reopenings = 0
    for i, point in members {
      if @masks[point][direction] and not fits(light, slacks[i]) { reopenings += 1 }
    }

    corrections += min(reopenings, blocked)
    if reopenings >= blocked { continue }
    mask[direction] = false
    for i, point in members {
      if @masks[point][direction] { _ = spend(edit slacks[i], light) }
    }
  }

  Cluster { members, mask, corrections }
}

fn Packer.refine(self, clusters: [Cluster]) -> List<Cluster> {
  choices = @choices(clusters)
  var groups = List.filled(clusters.size, List<Int>())
  for point in 0..choices.size {
    var offers = [point, point - 1, point + 1, point - @width, point + @width].filter_map(
      neighbor => choices.get(neighbor)
    )
    offers.dedup()
    best = offers.min_by(choice => @flips(clusters[choice].mask, point).size)
      else panic("a point can stay where it is")
    groups[best].push(point)
  }

  groups.filter(members => not members.is_empty()).map(members => @cluster(members))
}

fn Packer.choices(self, clusters: [Cluster]) -> List<Int> {
  var choices = List.filled(@masks.size, 0)
  for choice, cluster in clusters {
    for point in cluster.members { choices[point] = choice }
  }

  choices
}

fn Packer.flips(self, shared: [Bool], point: Int) -> List<Int> {
  mask = @masks[point]
  var slack = @limits[point], flips = List<Int>()
  for direction in @lightest_first {
    if shared[direction] == mask[direction] { continue }
    if shared[direction] or not spend(edit slack, @rows[direction]) { flips.push(direction) }
  }

  flips.sorted()
}

// `places` has the place of each of the roof's points among the masks.
fn Packer.save(self, width: Int, height: Int, places: [Int], clusters: [Cluster]) -> List<u8> {
  var header = concat(["SHM", [1]])
  for number in [width, height, @rows.size, clusters.size] { leb128.put(edit header, u64(number)) }
  for row in @rows {
    for light in row { leb128.put(edit header, light) }
  }

  var writer = low_bits.Writer.append_to(header), previous = 0
  for cluster in clusters {
    for is_open in cluster.mask { writer.put(Int(is_open), 1) }
  }

  choices = @choices(clusters)
  for point in places {
    choice = choices[point]
    writer.put(Int(choice != previous), 1)
    if choice != previous { writer.put(choice, bits_to_choose(clusters.size)) }
    previous = choice
    flips = @flips(clusters[choice].mask, point)
    writer.unary(u32(flips.size))
    for direction in flips { writer.put(direction, bits_to_choose(@rows.size)) }
  }

  body = writer.finish()
  concat([body, crc32(0, body).le_bytes()])
}

fn fits(light: MonthlyLight, slack: Light) -> Bool {
  every month in 0..12 { light[month] <= slack[month] }
}

fn spend(edit slack: Light, light: MonthlyLight) -> Bool {
  if not fits(light, slack) { return false }
  for month in 0..12 { slack[month] -= light[month] }
  true
}

fn bits_to_choose(count: Int) -> Int { u64(count - 1).bit_width() }
