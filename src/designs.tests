import ./helpers

// These are the open meandric numbers (OEIS A005316), which count the same thing.
test "finds as many designs as are known to exist" {
  counts = List.filled_by(max_rings, index => all(index + 1).size)
  expect counts == [1, 1, 2, 3, 8, 14, 42, 81, 262, 538, 1828]
}

expect all(1).map(design => "{design}") == ["1"]
expect all(4).map(design => "{design}") == ["1 2 3 4", "1 4 3 2", "3 2 1 4"]

test "finds the classical labyrinths" {
  expect all(7).any(design => "{design}" == "3 2 1 4 7 6 5")
  expect all(11).any(design => "{design}" == "5 2 3 4 1 6 11 8 9 10 7")
}

expect "{helpers.design([3, 2, 1, 4, 5]).reversed()}" == "1 2 5 4 3"
expect "{helpers.design([3, 2, 1, 4, 7, 6, 5]).reversed()}" == "3 2 1 4 7 6 5"

fn permutations(rings: Int) -> List<List<Int>> {
  if rings == 0 { return [[]] }
  var found = List<List<Int>>()
  for shorter in permutations(rings - 1) {
    for at in 0..rings { found.push(shorter[..at] + [rings] + shorter[at..]) }
  }

  found
}

// Read from the outside in, the ends of one side's turns have to match as brackets do.
fn nests_like_brackets(stops: [Int], side: Int) -> Bool {
  var open = List<Int>()
  for stop in 0..stops.size {
    for turn in side..stops.size - 1 by 2 {
      if stop == min(stops[turn], stops[turn + 1]) { open.push(turn) }
      if stop == max(stops[turn], stops[turn + 1]) and open.pop() != turn { return false }
    }
  }

  true
}

test "matches trying every order of the rings" {
  rings = each(1..9)
  expected = permutations(rings)
    .map(order => [0] + order + [rings + 1])
    .filter(stops => nests_like_brackets(stops, 0) and nests_like_brackets(stops, 1))
  expect all(rings).map(design => design.stops) == expected.sorted()
}

test "finds the design for an order just when its turns nest" {
  rings = each(1..7)
  for order in permutations(rings) {
    stops = [0] + order + [rings + 1]
    if nests_like_brackets(stops, 0) and nests_like_brackets(stops, 1) {
      expect with_order(order)?.stops == stops
    } else {
      expect with_order(order) is none
    }
  }
}
