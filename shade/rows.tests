// Panels are 1 by 2, or 2 by 1 if they're turned.
fn site(take upright: List<List<Score>>, take turned: List<List<Score>>, gap: Size = 0) -> Site {
  Site {
    shapes: [
      Shape { width: 1, height: 2, scores: upright },
      Shape { width: 2, height: 1, scores: turned },
    ],
    gap,
  }
}

fn upright_at(x: Int, y: Int) -> Panel { Panel { x, y, width: 1, height: 2 } }

fn turned_at(x: Int, y: Int) -> Panel { Panel { x, y, width: 2, height: 1 } }

test "panels are shared out among the rows" {
  roof = site([[5, 1], [8, 2], [6, 4]], [])
  expect roof.best_plan(0) == ScoredPlan { panels: [], score: 0 }
  expect roof.best_plan(1) == ScoredPlan { panels: [upright_at(0, 1)], score: 8 }
  expect roof.best_plan(2) == ScoredPlan { panels: [upright_at(0, 0), upright_at(0, 2)], score: 11 }
  expect roof.best_plan(3).score == 15 and roof.best_plan(Int.max_value()).score == 16
}

test "the gap lies between rows, and between neighbors" {
  expect site([[5, 1], [8, 2], [6, 4]], [], gap: 1).best_plan(4).panels == [upright_at(0, 1)]
}

test "a tie goes to the smaller y, then the smaller x, and then to upright" {
  expect site([[-1, -1, -1], [5, 5, 5]], [[-1, 5], [5, 5]]).best_plan(1).panels == [turned_at(1, 0)]
  expect site([[-1, 5, 5]], [[5, 5]]).best_plan(1).panels == [turned_at(0, 0)]
  expect site([[-1, 5, 5]], [[-1, 5]]).best_plan(1).panels == [upright_at(1, 0)]
  expect site([[5, 5], [5, 5], [5, 5]], []).best_plan(2).panels
    == [upright_at(0, 0), upright_at(1, 0)]
}
