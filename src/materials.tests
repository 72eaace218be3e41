import ./designs { RingCount }
import ./helpers { StakableMillimeters }
import ./widths { Meters }

// The square route takes a step for each cell around the clearing, and two more to the center.
// These sizes are doubled, to keep half of the clearing whole.
fn square_amounts(rings: Int, path: Int, gap: Int) -> Amounts {
  clearing = 3 * path + 2 * gap
  twice_length = 2 * ((2 * rings + 3).pow(2) - 9 + 2) * (path + gap) - clearing
  Amounts {
    surface: (twice_length * path + 2 * clearing * clearing).ceil_div(2_000_000),
    edging: (twice_length + 4 * clearing - path).ceil_div(1000),
  }
}

fn expect_square_amounts(design: Design, path: Int, gap: Int) {
  widths = Widths { path_width: Meters.units(path), gap: Meters.units(gap) }
  expect amounts(design, :square, widths) == square_amounts(design.ring_count(), path, gap)
}

// Many of these amounts are whole, and the odd millimeters put others just past a whole number.
test "the square form's amounts are exact, and one that's whole stays" {
  design = helpers.any_design(each(1..=11), 1000)
  for path in List.filled_by(20, at => 100 * (at + 1)) + [1, 501, 999, 19_000] {
    for gap in List.filled_by(20, at => 50 * (at + 1)) + [1, 301, 19_000] {
      expect_square_amounts(design, path, gap)
    }
  }
}

test "the amounts are the fewest that are enough, at any widths" (
  rings: RingCount,
  pick: u16,
  path: StakableMillimeters,
  gap: StakableMillimeters,
) {
  design = helpers.any_design(rings, pick)
  expect_square_amounts(design, path, gap)

  widths = Widths { path_width: Meters.units(path), gap: Meters.units(gap) }
  (width, radius) = (F64(path) / 1000.0, F64(3 * path + 2 * gap) / 2000.0)
  length = widths.walking_length(design, :round) - radius
  told = amounts(design, :round, widths)
  expect 0.0 <= F64(told.surface) - (length * width + pi * radius * radius) < 1.0
  expect 0.0 <= F64(told.edging) - (2.0 * length + 2.0 * pi * radius - width) < 1.0
}
