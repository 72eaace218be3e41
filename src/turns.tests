import ./helpers { design }

test "the classical labyrinth's turns nest two deep" {
  classical = of(design([3, 2, 1, 4, 7, 6, 5]))
  expect classical.map(turn => turn.lane(classical)) == [-1, 1, -2, 0, -1, 1, -2, 0]
}

test "with an even number of rings, the entrance is in line with the center" {
  even = of(design([1, 4, 3, 2]))
  expect even.map(turn => turn.lane(even)) == [0, -1, 1, -2, 0]
}

test "counts the turns that share a corner" {
  // On the left, 4-3 is inside 2-5, which is inside 6-1, which is inside the way in to ring 7.
  spiral = of(design([7, 6, 1, 2, 5, 4, 3]))
  expect spiral[0].nested_at(7, spiral) == 3
  expect spiral[2].nested_at(6, spiral) == 2
  expect spiral[1].nested_at(6, spiral) == 0
}
