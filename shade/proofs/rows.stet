// Why no plan in rows scores more than the table says.

part of rows

spec fn Site.rail_best(self, shape: Shape, y: Int, price: Int, budget: Int, x: Int) -> Int {
  scores = shape.scores.get(y) else return 0
  best_from(scores, shape.width + @gap, price, budget, x)
}

// Whether `best` is at least what each budget gets from a row of this shape at y, and those below.
spec fn Site.bounds_shape(
  self,
  best: [Score],
  below: [Score],
  shape: Shape,
  y: Int,
  price: Int,
) -> Bool {
  opaque
  scores = shape.scores.get(y) else return true
  best.size == below.size and every n in 0..best.size {
    every spent in 0..n + 1 {
      if spent <= price * room_for(scores.size, shape.width + @gap) {
        best[n] >= @rail_best(shape, y, price, spent, 0) + below[n - spent]
      }
    }
  }
}

spec fn Site.bounds_row(self, best: [Score], table: [List<Score>], y: Int, price: Int) -> Bool {
  0 <= y < @depth()
    and table.size == @depth() + 1
    and best.size == table[y + 1].size
    and (every n in 0..best.size { best[n] >= table[y + 1][n] })
    and every shape in @shapes {
      @bounds_shape(best, table[min(y + shape.height + @gap, @depth())], shape, y, price)
    }
}

// Whether the table's rows from `top` on are high enough.
spec fn Site.is_bound(self, table: [List<Score>], top: Int, price: Int, budget: Int) -> Bool {
  table.size == @depth() + 1
    and (every best in table {
      best.size == budget + 1 and every score in best { score >= 0 }
    })
    and every y in max(top, 0)..@depth() { @bounds_row(table[y], table, y, price) }
}

// How many panels are in a plan's first row.
spec fn row_size(plan: [Panel]) -> Int {
  claim min(plan.size, 1) <= result <= plan.size

  if plan.size > 1 and plan[1].y == plan[0].y { 1 + row_size(plan[1..]) } else { min(plan.size, 1) }
}

proof fn first_row_is_bounded(site: Site, plan: [Panel], price: Price, x: Int) {
  require site.has_plan(plan), plan.size > 0, 0 <= x <= plan[0].x

  spec (shape, y, count) = (site.shape_of(plan[0]), plan[0].y, row_size(plan))

  decreases (plan.size, plan[0].x - x)

  claim site.plan_score(plan)
    <= site.rail_best(shape, y, price, price * count, x) + site.plan_score(plan[count..])
  claim x + (count - 1) * (shape.width + site.gap) < shape.scores[y].size
  claim count == plan.size or plan[count].y >= y + shape.height + site.gap

  if x < plan[0].x {
    first_row_is_bounded(site, plan, price, x + 1)
  } else if count > 1 {
    first_row_is_bounded(site, plan[1..], price, x + shape.width + site.gap)
  }
}

proof fn plan_is_bounded(
  site: Site,
  table: [List<Score>],
  price: Price,
  budget: Int,
  plan: [Panel],
  y: Int,
  left: Int,
) {
  require site.is_bound(table, 0, price, budget), site.has_plan(plan)
  require price * plan.size <= left <= budget,
    0 <= y <= site.depth(),
    plan.size == 0 or y <= plan[0].y
  decreases site.depth() - y
  claim site.plan_score(plan) <= table[y][left]

  if plan.size > 0 and y < plan[0].y {
    plan_is_bounded(site, table, price, budget, plan, y + 1, left)
  } else if plan.size > 0 {
    (shape, count) = (site.shape_of(plan[0]), row_size(plan))
    below = min(y + shape.height + site.gap, site.depth())
    first_row_is_bounded(site, plan, price, 0)
    plan_is_bounded(site, table, price, budget, plan[count..], below, left - price * count)
    prove count <= room_for(shape.scores[y].size, shape.width + site.gap)
    prove site.bounds_shape(table[y], table[below], shape, y, price)
    prove table[y][left]
      >= site.rail_best(shape, y, price, price * count, 0) + table[below][left - price * count]
  }
}
