// The best places for panels along one row.

// What a panel adds to a plan. A place where no panel should go has a negative score.
pub type Score = i128

// How much of a budget a panel uses. At 0, there's no limit on the number of panels.
pub type Price = Int where 0 <= it <= 1

pub type Rail {
  // The score of a panel that begins at each x.
  pub readonly scores: [Score],

  // The least distance from the start of one panel to the start of the next.
  pub readonly pitch: Size where it > 0,
  pub readonly price: Price,

  // best[k][x] is the most that a budget of k can score from x on.
  best: List<List<Score>>,
}
  claim @best.size > 0
  claim every k, best in @best { is_best_from(best, @scores, @pitch, @price, k, 0) }

// The most that a budget can score from x on. Either a panel begins at x, or none does.
pub spec fn best_from(scores: [Score], pitch: Int, price: Int, budget: Int, x: Int) -> Int {
  decreases scores.size - x
  claim result >= 0

  if not (0 <= x < scores.size) or budget < price or pitch < 1 { return 0 }
  max(
    best_from(scores, pitch, price, budget, x + 1),
    scores[x] + best_from(scores, pitch, price, budget - price, min(x + pitch, scores.size)),
  )
}

spec fn is_best_from(
  best: [Score],
  scores: [Score],
  pitch: Int,
  price: Int,
  budget: Int,
  first: Int,
) -> Bool {
  best.size == scores.size + 1 and every x in max(first, 0)..best.size {
    best[x] == best_from(scores, pitch, price, budget, x)
  }
}

// The most panels that a row has room for.
pub spec fn room_for(places: Int, pitch: Int) -> Int {
  if pitch < 1 { 0 } else { places.ceil_div(pitch) }
}

pub fn Rail.new(scores: [Score], pitch: Size, price: Price, budget: Size) -> Rail {
  require pitch > 0
  claim result.scores == scores and result.pitch == pitch and result.price == price
  claim result.budget() == min(budget, price * room_for(scores.size, pitch))

  places = scores.size
  useful = min(budget, price * places.ceil_div(pitch))
  var best = List.filled(useful + 1, List<Score>.filled(places + 1, 0))
  for k in price..useful + 1 {
    for x in reverse 0..places {
      invariant every n, row in best {
        is_best_from(
          row,
          scores,
          pitch,
          price,
          n,
          if n < k { 0 } else if n == k { x } else { places },
        )
      }

      best[k][x] = max(best[k][x + 1], scores[x] + best[k - price][min(x + pitch, places)])
    }
  }

  Rail { scores, pitch, price, best }
}

// Returns the budget that it was given, or less if the row has no room for that many panels.
pub fn Rail.budget(self) -> Size { @best.size - 1 }

pub fn Rail.best_score(self, budget: Size) -> Score {
  claim result == best_from(@scores, @pitch, @price, budget, 0)

  @best[budget][0]
}

// Returns where the panels begin that get the best score, each as far left as it can be.
pub fn Rail.best_places(self, budget: Size) -> List<Size> {
  var places = List<Size>(), x = 0, left = budget
  while @best[left][x] > 0 {
    next = min(x + @pitch, @scores.size)
    if @scores[x] + @best[left - @price][next] == @best[left][x] {
      places.push(x)
      (x, left) = (next, left - @price)
    } else {
      x += 1
    }
  }

  places
}
