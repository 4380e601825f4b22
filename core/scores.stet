// Weighs how well a destination explains a key. Every weight is here, and a lower cost is better.

import ./names { Likeness }

// An exact name one level away beats a typo in place, which beats an exact name two levels away.
const step_cost = 2

// A destination that takes any value is weaker evidence than one that asks for this type.
const untyped_cost = 1

// A map takes an entry of any name, so the name is no evidence. That counts as much as a typo.
internal const entry_cost = 3

table spelling_cost(likeness: Likeness) -> Size {
  :same      => 0
  :restyled  => 1
  :one_typo  => 3
  :two_typos => 6
}

internal fn property_cost(likeness: Likeness, is_untyped: Bool) -> Size {
  spelling_cost(likeness) + if is_untyped { untyped_cost } else { 0 }
}

// A key that would go to a section together with its neighbors shares the cost of the way with
// them, since one slip explains them all. `company` counts those keys, including this one.
internal data Score { name_cost: Size, distance: Size, company: Size } where company >= 1

internal fn Score.cost_alone(self) -> Int { @name_cost + @distance * step_cost }

// Costs are fractions, which are compared exactly so that no tie is lost to rounding.
internal fn Score.beats(self, other: Score) -> Bool {
  @cost_for_all() * other.company < other.cost_for_all() * @company
}

fn Score.cost_for_all(self) -> Int { @name_cost * @company + @distance * step_cost }

// Returns the rank of each score. The best have rank 1, the next best 2, and so on.
internal fn ranks(scores: [Score]) -> List<Int> {
  // A better score always ranks ahead, and nothing else does, so ties share a rank.
  claim result.size == scores.size
  claim every i in 0..scores.size, j in 0..scores.size {
    (result[i] < result[j]) == costs_less(scores[i], scores[j])
  }

  // Callers look for a rank of 1, which is for just the scores that nothing beats.
  claim every i in 0..scores.size {
    (result[i] == 1) == every other in scores { not costs_less(other, scores[i]) }
  }

  var distinct = List<Score>()
  for position, score in scores {
    invariant every earlier in scores[..position] { has_tie(distinct, earlier) }
    invariant every each in distinct { scores.has(each) }

    if not distinct.any(other => not other.beats(score) and not score.beats(other)) {
      distinct.push(score)
    }
  }

  prove every a in scores, b in scores {
    (distinct.count(other => costs_less(other, a)) < distinct.count(other => costs_less(other, b)))
      == costs_less(a, b)
  } by {
    counts_follow_costs(distinct, a, b)
  }

  scores.map(score => 1 + distinct.count(other => other.beats(score)))
}

// Whether `name_cost + 2 * distance / company` is lower for `a`, worked out without dividing.
spec fn costs_less(a: Score, b: Score) -> Bool {
  (a.name_cost * a.company + 2 * a.distance) * b.company
    < (b.name_cost * b.company + 2 * b.distance) * a.company
}

spec fn has_tie(scores: [Score], score: Score) -> Bool {
  any other in scores {
    not costs_less(other, score) and not costs_less(score, other)
  }
}

proof fn costs_are_ordered(a: Score, b: Score, c: Score) {
  claim if costs_less(a, c) { costs_less(a, b) or costs_less(b, c) }
}

proof fn counts_follow_costs(scores: [Score], a: Score, b: Score) {
  spec ahead_of_a = scores.count(other => costs_less(other, a))
  spec ahead_of_b = scores.count(other => costs_less(other, b))

  decreases scores.size

  claim if not costs_less(b, a) { ahead_of_a <= ahead_of_b }
  claim if not costs_less(a, b) { ahead_of_b <= ahead_of_a }
  claim if costs_less(a, b) and has_tie(scores, a) { ahead_of_a < ahead_of_b }

  if scores.last() is some(last) {
    counts_follow_costs(scores[..scores.size - 1], a, b)
    costs_are_ordered(last, b, a)
  }
}
