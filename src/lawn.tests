import ./helpers { expect_lawn_fits }

const site = Lawn { path_width: 1.25, gap: 0.25 }

// With one ring, the square route takes 18 steps of 1.5 m: 1 in, 15 around and 2 to the center.
expect site.walking_length(designs.all(1)[0], :square) == 27.0

expect site.describe(7)
  == "A path 1.25 m wide, with 0.25 m of grass between rings, needs a lawn 27.0 m across."

test "the lawn holds the labyrinth, whatever the widths" (rings: RingCount, any_site: Lawn) {
  expect_lawn_fits(any_site.describe(rings), rings, any_site)
}

// Each run of gaps meets every way that a size can fall between two tenths. A float can't count the
// millimeters of the wider paths.
test "the lawn holds the labyrinth to the millimeter, up to the widest path" {
  rings = each(1..=11)
  path_width: Width = each(0.001, 0.6, 9_007_199_254_740.993, 9_223_372_036_854_775.807)
  for millimeters in 1..=100 {
    narrow = Lawn { path_width, gap: Meters.units(millimeters) }
    expect_lawn_fits(narrow.describe(rings), rings, narrow)
  }

  wide = Lawn { path_width, gap: path_width }
  expect_lawn_fits(wide.describe(rings), rings, wide)
}
