test "the best two panels needn't include the best one" {
  scores: List<Score> = [14, 18, 14]
  rail = Rail.new(scores, 2, 1, 1_000_000_000)
  expect rail.budget() == 2
  expect rail.best_score(0) == 0 and rail.best_places(0) == []
  expect rail.best_score(1) == 18 and rail.best_places(1) == [1]
  expect rail.best_score(2) == 28 and rail.best_places(2) == [0, 2]
}

test "equal scores go to the left, and negative ones are passed over" {
  scores: List<Score> = [-1, 5, 5, 5, 5, -1]
  expect Rail.new(scores, 2, 1, 1).best_places(1) == [1]
  expect Rail.new(scores, 2, 1, 3).best_places(3) == [1, 3]
}

test "panels with no price need no budget" {
  scores: List<Score> = [3, 4, 3, -1, 1]
  rail = Rail.new(scores, 2, 0, 0)
  expect rail.best_score(0) == 7 and rail.best_places(0) == [0, 2, 4]
}

test "a row with no places scores nothing" {
  scores = List<Score>()
  rail = Rail.new(scores, 1, each(0, 1), 5)
  expect rail.budget() == 0 and rail.best_score(0) == 0 and rail.best_places(0) == []
}
