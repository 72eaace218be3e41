import ./helpers { design }

test "the classical labyrinth's turns nest two deep" {
  classical = of(design([3, 2, 1, 4, 7, 6, 5]))
  expect classical.map(turn => turn.lane(classical)) == [-1, 1, -2, 0, -1, 1, -2, 0]
}

test "with an even number of rings, the entrance is in line with the center" {
  even = of(design([1, 4, 3, 2]))
  expect even.map(turn => turn.lane(even)) == [0, -1, 1, -2, 0]
}
