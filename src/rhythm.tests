import ./designs
import ./helpers { design }

// The steps are +3 -1 -1 +3, twice.
expect of(design([3, 2, 1, 4, 7, 6, 5])) == Rhythm { sway: 40, variety: 30, echo: 30 }

// Every step is +1.
expect of(design([1, 2, 3, 4, 5, 6, 7])) == Rhythm { sway: 0, variety: 0, echo: 30 }
expect of(design([1])) == Rhythm { sway: 0, variety: 0, echo: 30 }

// The steps are +5 -1 -1 -1 -1 +5. Two of the four runs swing, two of the six steps are long, and
// three of five repeat the one before.
expect of(design([5, 4, 3, 2, 1])) == Rhythm { sway: 20, variety: 20, echo: 18 }

// The steps are +1 +5 -3 +1 +1 -3 +5 +1. Every run swings, half the steps are long, and three of
// five repeat the one that's three before.
expect of(design([1, 6, 3, 4, 5, 2, 7])) == Rhythm { sway: 40, variety: 30, echo: 18 }

test "the classical labyrinth has the best rhythm of those with seven rings" {
  best = designs.all(7).filter(other => of(other).total() == 100)
  expect best == [design([3, 2, 1, 4, 7, 6, 5])]
}

test "every score is from 0 to 100" {
  for other in designs.all(each(1..=11)) { expect 0 <= of(other).total() <= 100 }
}

test "a design and its reversal have the same rhythm" {
  for other in designs.all(each(1..=11)) { expect of(other.reversed()) == of(other) }
}
