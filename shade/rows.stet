// The plan in rows that has the highest score. Each row is solved by itself for every number of
// panels, and then the panels are shared out among the rows, from the bottom up.

part proofs/rows

import ./panel as panels { Panel, is_in_rows }
import ./rail { Price, Rail, Score, best_from, room_for }

// One way round for a panel, with the score of each place for it, by y and then by x.
pub data Shape { width: Size where it > 0, height: Size where it > 0, scores: List<List<Score>> }

// The upright shape is first, and wins a tie.
pub data Site { shapes: [Shape; 2], gap: Size }

pub data ScoredPlan { panels: List<Panel>, score: Score }

// table[y][n] is the most that a budget of n can score with rows that begin at y or below.
type Table = List<List<Score>>

pub spec fn Site.shape_of(self, panel: Panel) -> Shape {
  if panel.width == @shapes[0].width { @shapes[0] } else { @shapes[1] }
}

// Whether a panel is at one of the places that have a score.
pub spec fn Site.has_place(self, panel: Panel) -> Bool {
  shape = @shape_of(panel)
  (panel.width, panel.height) == (shape.width, shape.height)
    and 0 <= panel.y < shape.scores.size
    and 0 <= panel.x < shape.scores[panel.y].size
}

pub spec fn Site.score(self, panel: Panel) -> Int {
  if @has_place(panel) { @shape_of(panel).scores[panel.y][panel.x] } else { 0 }
}

pub spec fn Site.has_plan(self, plan: [Panel]) -> Bool {
  is_in_rows(plan, @gap) and every panel in plan { @has_place(panel) }
}

pub spec fn Site.plan_score(self, plan: [Panel]) -> Int { plan.sum(panel => @score(panel)) }

// Among plans with the same score, the first panel that differs decides.
pub fn Site.best_plan(self, max_panels: Int) -> ScoredPlan {
  require max_panels >= 0
  claim every other: List<Panel> {
    if @has_plan(other) and other.size <= max_panels { @plan_score(other) <= result.score }
  }

  // Time and memory grow with the budget, so panels are only counted if there'd be too many.
  unlimited = @solve(price: 0, budget: 0)
  if unlimited.panels.size <= max_panels { return unlimited }
  @solve(price: 1, budget: max_panels)
}

fn Site.solve(self, price: Price, budget: Size) -> ScoredPlan {
  claim every other: List<Panel> {
    if @has_plan(other) and price * other.size <= budget { @plan_score(other) <= result.score }
  }

  table = @table(price, budget)
  prove every other: List<Panel> {
    if @has_plan(other) and price * other.size <= budget { @plan_score(other) <= table[0][budget] }
  } by {
    plan_is_bounded(self, table, price, budget, other, 0, budget)
  }

  var plan = List<Panel>(), y = 0, left = budget
  while table[y][left] > 0 {
    row = @first_row(table, y, price, left)
    y = if row.first() is some(panel) { @below(y, panel.height) } else { y + 1 }
    left -= price * row.size
    plan.extend(row)
  }

  ScoredPlan { panels: plan, score: table[0][budget] }
}

fn Site.table(self, price: Price, budget: Size) -> Table {
  claim @is_bound(result, 0, price, budget)

  var table = List.filled(@depth() + 1, List<Score>.filled(budget + 1, 0))
  for y in reverse 0..@depth() {
    // The table is finished from y on.
    invariant @is_bound(table, y, price, budget)

    var best = copy table[y + 1]
    for done, shape in @shapes {
      invariant best.size == budget + 1 and every n in 0..best.size { best[n] >= table[y + 1][n] }
      invariant every i in 0..done {
        @bounds_shape(
          best,
          table[min(y + @shapes[i].height + @gap, @depth())],
          @shapes[i],
          y,
          price,
        )
      }

      if y < shape.scores.size {
        add_row(edit best, @rail(shape, y, price, budget), table[@below(y, shape.height)])
      }
    }

    table[y] = best
  }

  table
}

// Raises each budget's best score to what it gets from this row and those below it.
fn add_row(edit best: [Score], row: Rail, below: [Score]) {
  require best.size == below.size
  claim every n in 0..best.size { best[n] >= (old best)[n] }
  claim every n in 0..best.size {
    every k in 0..min(row.budget(), n) + 1 {
      best[n] >= best_from(row.scores, row.pitch, row.price, k, 0) + below[n - k]
    }
  }

  for spent in 0..row.budget() + 1 {
    score = row.best_score(spent)
    for n in spent..best.size { best[n] = max(best[n], score + below[n - spent]) }
  }
}

// Returns the row at y of the plan that wins from there on, which is empty if it begins lower down.
fn Site.first_row(self, table: Table, y: Size, price: Price, budget: Size) -> List<Panel> {
  var winner = List<Panel>()
  for shape in @shapes {
    if y >= shape.scores.size { continue }
    (rail, below) = (@rail(shape, y, price, budget), table[@below(y, shape.height)])
    for spent in 0..=rail.budget() {
      if rail.best_score(spent) + below[budget - spent] < table[y][budget] { continue }
      row = rail.best_places(spent)
        .map(x => Panel { x, y, width: shape.width, height: shape.height })
      if wins_tie(row, winner) { winner = row }
    }
  }

  winner
}

// If two shapes begin at the same x, `other` wins, since the upright one is tried first.
fn wins_tie(row: [Panel], other: [Panel]) -> Bool {
  for i in 0..min(row.size, other.size) {
    if row[i] != other[i] { return row[i].x < other[i].x }
  }

  // After the shorter row, its plan's next panel would have a larger y.
  row.size > other.size
}

fn Site.rail(self, shape: read Shape, y: Size, price: Price, budget: Size) -> Rail {
  Rail.new(shape.scores[y], shape.width + @gap, price, budget)
}

// No row can begin at this y, or below it.
fn Site.depth(self) -> Size { max(@shapes[0].scores.size, @shapes[1].scores.size) }

// Where the next row can begin, after one at y.
fn Site.below(self, y: Size, height: Size) -> Size { min(y + height + @gap, @depth()) }
