// The plan in rows that has the highest score. Each row is solved by itself for every number of
// panels, and then the panels are shared out among the rows, from the bottom up.

import ./panel as panels { Panel }
import ./rail { Price, Rail, Score }

// One way round for a panel, with the score of each place for it, by y and then by x.
pub data Shape { width: Size where it > 0, height: Size where it > 0, scores: List<List<Score>> }

// The upright shape is first, and wins a tie.
pub data Site { shapes: [Shape; 2], gap: Size }

pub data ScoredPlan { panels: List<Panel>, score: Score }

// table[y][n] is the most that a budget of n can score with rows that begin at y or below.
type Table = List<List<Score>>

// Among plans with the same score, the first panel that differs decides.
pub fn Site.best_plan(self, max_panels: Int) -> ScoredPlan {
  require max_panels >= 0

  // Time and memory grow with the budget, so panels are only counted if there'd be too many.
  unlimited = @solve(price: 0, budget: 0)
  if unlimited.panels.size <= max_panels { return unlimited }
  @solve(price: 1, budget: max_panels)
}

fn Site.solve(self, price: Price, budget: Size) -> ScoredPlan {
  table = @table(price, budget)
  var plan = List<Panel>(), y = 0, left = budget
  while table[y][left] > 0 {
    row = @first_row(table, y, price, left)
    y = if row.first() is some(panel) { @below(y, panel.height) } else { y + 1 }
    left -= price * row.size
    plan.extend(row)
  }

  ScoredPlan { panels: plan, score: table[0][budget] }
}

fn Site.table(self, price: Price, budget: Size) -> Table {
  var table = List.filled(@depth() + 1, List<Score>.filled(budget + 1, 0))
  for y in reverse 0..@depth() {
    var best = copy table[y + 1]
    for shape in @shapes {
      if y < shape.scores.size {
        add_row(edit best, @rail(shape, y, price, budget), table[@below(y, shape.height)])
      }
    }

    table[y] = best
  }

  table
}

// Raises each budget's best score to what it gets from this row and those below it.
fn add_row(edit best: [Score], row: Rail, below: [Score]) {
  require best.size == below.size

  for spent in 0..row.budget() + 1 {
    score = row.best_score(spent)
    for n in spent..best.size { best[n] = max(best[n], score + below[n - spent]) }
  }
}

// Returns the row at y of the plan that wins from there on, which is empty if it begins lower down.
fn Site.first_row(self, table: Table, y: Size, price: Price, budget: Size) -> List<Panel> {
  var winner = List<Panel>()
  for shape in @shapes {
    if y >= shape.scores.size { continue }
    (rail, below) = (@rail(shape, y, price, budget), table[@below(y, shape.height)])
    for spent in 0..=rail.budget() {
      if rail.best_score(spent) + below[budget - spent] < table[y][budget] { continue }
      row = rail.best_places(spent)
        .map(x => Panel { x, y, width: shape.width, height: shape.height })
      if wins_tie(row, winner) { winner = row }
    }
  }

  winner
}

// If two shapes begin at the same x, `other` wins, since the upright one is tried first.
fn wins_tie(row: [Panel], other: [Panel]) -> Bool {
  for i in 0..min(row.size, other.size) {
    if row[i] != other[i] { return row[i].x < other[i].x }
  }

  // After the shorter row, its plan's next panel would have a larger y.
  row.size > other.size
}

fn Site.rail(self, shape: read Shape, y: Size, price: Price, budget: Size) -> Rail {
  Rail.new(shape.scores[y], shape.width + @gap, price, budget)
}

// No row can begin at this y, or below it.
fn Site.depth(self) -> Size { max(@shapes[0].scores.size, @shapes[1].scores.size) }

// Where the next row can begin, after one at y.
fn Site.below(self, y: Size, height: Size) -> Size { min(y + height + @gap, @depth()) }
