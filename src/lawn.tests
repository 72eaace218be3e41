import ./helpers { StakableMillimeters, expect_lawn_fits }

const sample = Widths { path_width: 1.25, gap: 0.25 }

// With one ring, the square route takes 18 steps of 1.5 m: 1 in, 15 around and 2 to the center.
expect sample.walking_length(designs.all(1)[0], :square) == 27.0

expect sample.describe(7, :round)
  == "A path 1.25 m wide, with 0.25 m of grass between rings, needs a lawn 27.0 m across."

expect sample.describe(7, :square)
  == "A path 1.25 m wide, with 0.25 m of grass between rings, needs a square lawn 27.0 m on each side."

fn expect_both_lawns_fit(rings: RingCount, widths: Widths) {
  for form in Form.all {
    expect_lawn_fits(widths.describe(rings, form), rings, widths, form)
  }
}

test "the lawn holds the labyrinth, whatever the widths" (rings: RingCount, widths: Widths) {
  expect_both_lawns_fit(rings, widths)
}

// Each run of gaps meets every way that a size can fall between two tenths. A float can't count the
// millimeters of the wider paths.
test "the lawn holds the labyrinth to the millimeter, up to the widest path" {
  rings = each(1..=11)
  path_width: Width = each(0.001, 0.6, 9_007_199_254_740.993, 9_223_372_036_854_775.807)
  for millimeters in 1..=100 {
    narrow = Widths { path_width, gap: Meters.units(millimeters) }
    expect_both_lawns_fit(rings, narrow)
  }

  wide = Widths { path_width, gap: path_width }
  expect_both_lawns_fit(rings, wide)
}

expect fitted(15.0, 7, 0.3) == Widths { path_width: 0.53, gap: 0.3 }

// An exact fit counts.
expect fitted(14.0, 5, 0.3) == Widths { path_width: 0.7, gap: 0.3 }
expect fitted(14.0, 5, 0.301) == Widths { path_width: 0.69, gap: 0.301 }
expect fitted(1.8, 1, 0.29) == Widths { path_width: 0.01, gap: 0.29 }

// A path of 9 mm would fit.
expect fitted(1.8, 1, 0.291) is none and not has_room(1.8, 1, 0.291)

// With a tenth more, the path is wider than any Width.
expect fitted(55_340_232_221_128_656.6, 1, 0.3)
  == Widths { path_width: 9_223_372_036_854_775.8, gap: 0.3 }

expect fitted(55_340_232_221_128_656.7, 1, 0.3) is none
expect has_room(55_340_232_221_128_656.7, 1, 0.3)

test "the path that's fitted is the one that's found by trying each centimeter" {
  rings = each(1..=11)
  gap: Width = each(0.001, 0.122, 0.3, 0.999)
  for tenths in 1..=300 {
    span = Span.units(tenths)
    widest = helpers.widest_by_trial(span, rings, gap)
    expect fitted(span, rings, gap) == widest
    expect has_room(span, rings, gap) == (widest is not none)
  }
}

// The square route takes a step for each cell around the clearing, and two more to the center.
// These sizes are doubled, to keep half of the clearing whole.
fn square_amounts(rings: Int, path: Int, gap: Int) -> Amounts {
  clearing = 3 * path + 2 * gap
  twice_length = 2 * ((2 * rings + 3).pow(2) - 9 + 2) * (path + gap) - clearing
  Amounts {
    surface: (twice_length * path + 2 * clearing * clearing).ceil_div(2_000_000),
    edging: (twice_length + 4 * clearing - path).ceil_div(1000),
  }
}

fn expect_square_amounts(design: Design, path: Int, gap: Int) {
  widths = Widths { path_width: Meters.units(path), gap: Meters.units(gap) }
  expect widths.amounts(design, :square) == square_amounts(design.ring_count(), path, gap)
}

// Many of these amounts are whole, and the odd millimeters put others just past a whole number.
test "the square form's amounts are exact, and one that's whole stays" {
  design = helpers.any_design(each(1..=11), 1000)
  for path in List.filled_by(20, at => 100 * (at + 1)) + [1, 501, 999, 19_000] {
    for gap in List.filled_by(20, at => 50 * (at + 1)) + [1, 301, 19_000] {
      expect_square_amounts(design, path, gap)
    }
  }
}

test "the amounts are the fewest that are enough, at any widths" (
  rings: RingCount,
  pick: u16,
  path: StakableMillimeters,
  gap: StakableMillimeters,
) {
  design = helpers.any_design(rings, pick)
  expect_square_amounts(design, path, gap)

  widths = Widths { path_width: Meters.units(path), gap: Meters.units(gap) }
  (width, radius) = (F64(path) / 1000.0, F64(3 * path + 2 * gap) / 2000.0)
  length = widths.walking_length(design, :round) - radius
  told = widths.amounts(design, :round)
  expect 0.0 <= F64(told.surface) - (length * width + pi * radius * radius) < 1.0
  expect 0.0 <= F64(told.edging) - (2.0 * length + 2.0 * pi * radius - width) < 1.0
}
