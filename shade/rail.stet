// The best places for panels along one row.

// What a panel adds to a plan. A place where no panel should go has a negative score.
pub type Score = i128

// How much of a budget a panel uses. At 0, there's no limit on the number of panels.
pub type Price = Int where 0 <= it <= 1

pub type Rail {
  // The score of a panel that begins at each x.
  scores: [Score],

  // The least distance from the start of one panel to the start of the next.
  pitch: Size where it > 0,
  price: Price,

  // best[k][x] is the most that a budget of k can score from x on.
  best: List<List<Score>>,
}

pub fn Rail.new(scores: [Score], pitch: Size, price: Price, budget: Size) -> Rail {
  require pitch > 0

  places = scores.size
  useful = min(budget, price * places.ceil_div(pitch))
  var best = List.filled(useful + 1, List<Score>.filled(places + 1, 0))
  for k in price..useful + 1 {
    for x in reverse 0..places {
      best[k][x] = max(best[k][x + 1], scores[x] + best[k - price][min(x + pitch, places)])
    }
  }

  Rail { scores, pitch, price, best }
}

// Returns the budget that it was given, or less if the row has no room for that many panels.
pub fn Rail.budget(self) -> Size { @best.size - 1 }

pub fn Rail.best_score(self, budget: Size) -> Score { @best[budget][0] }

// Returns where the panels begin that get the best score, each as far left as it can be.
pub fn Rail.best_places(self, budget: Size) -> List<Size> {
  var places = List<Size>(), x = 0, left = budget
  while @best[left][x] > 0 {
    next = min(x + @pitch, @scores.size)
    if @scores[x] + @best[left - @price][next] == @best[left][x] {
      places.push(x)
      (x, left) = (next, left - @price)
    } else {
      x += 1
    }
  }

  places
}
