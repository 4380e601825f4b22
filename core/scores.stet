// Weighs how well a destination explains a key. Every weight is here, and a lower cost is better.

import ./names { Likeness }

// An exact name one level away beats a typo in place, which beats an exact name two levels away.
const step_cost = 2

// A destination that takes any value is weaker evidence than one that asks for this type.
const untyped_cost = 1

// A map takes an entry of any name, so the name is no evidence. That counts as much as a typo.
internal const entry_cost = 3

table spelling_cost(likeness: Likeness) -> Size {
  :same      => 0
  :restyled  => 1
  :one_typo  => 3
  :two_typos => 6
}

internal fn property_cost(likeness: Likeness, is_untyped: Bool) -> Size {
  spelling_cost(likeness) + if is_untyped { untyped_cost } else { 0 }
}

internal fn cost_alone(name_cost: Size, distance: Size) -> Int { name_cost + distance * step_cost }

// A key that would go to a section together with its neighbors shares the cost of the way with
// them, since one slip explains them all. `company` counts those keys, including this one.
internal data Score { name_cost: Size, distance: Size, company: Size } where company >= 1

// Costs are fractions, which are compared exactly so that no tie is lost to rounding.
internal fn Score.beats(self, other: Score) -> Bool {
  @cost_for_all() * other.company < other.cost_for_all() * @company
}

fn Score.cost_for_all(self) -> Int { @name_cost * @company + @distance * step_cost }

// Returns the rank of each score. The best have rank 1, the next best 2, and so on.
internal fn ranks(scores: [Score]) -> List<Int> {
  claim result.size == scores.size
  claim every i in 0..scores.size, j in 0..scores.size {
    if is_tie(scores[i], scores[j]) { result[i] == result[j] }
  }

  var distinct = List<Score>()
  for score in scores {
    if not distinct.any(other => not other.beats(score) and not score.beats(other)) {
      distinct.push(score)
    }
  }

  scores.map(score => 1 + distinct.count(other => other.beats(score)))
}

spec fn is_tie(a: Score, b: Score) -> Bool {
  (a.name_cost * a.company + a.distance * step_cost) * b.company
    == (b.name_cost * b.company + b.distance * step_cost) * a.company
}
