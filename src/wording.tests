import ./helpers { expect_lawn_fits }
import ./widths { Meters, Width }

const sample = Widths { path_width: 1.25, gap: 0.25 }

expect lawn_for_form(7, sample, :round)
  == "A path 1.25 m wide, with 0.25 m of grass between rings, needs a lawn 27.0 m across."

expect lawn_for_form(7, sample, :square)
  == "A path 1.25 m wide, with 0.25 m of grass between rings, needs a square lawn 27.0 m on each side."

expect lawn_for_both_forms(7, sample)
  == "A path 1.25 m wide, with 0.25 m of grass between rings, needs a lawn 27.0 m across."

fn expect_every_lawn_fits(rings: RingCount, widths: Widths) {
  for form in Form.all {
    expect_lawn_fits(lawn_for_form(rings, widths, form), rings, widths, form)
  }

  expect_lawn_fits(lawn_for_both_forms(rings, widths), rings, widths)
}

test "the lawn holds the labyrinth, whatever the widths" (rings: RingCount, widths: Widths) {
  expect_every_lawn_fits(rings, widths)
}

// Each run of gaps meets every way that a size can fall between two tenths. A float can't count the
// millimeters of the wider paths.
test "the lawn holds the labyrinth to the millimeter, up to the widest path" {
  rings = each(1..=11)
  path_width: Width = each(0.001, 0.6, 9_007_199_254_740.993, 9_223_372_036_854_775.807)
  for millimeters in 1..=100 {
    narrow = Widths { path_width, gap: Meters.units(millimeters) }
    expect_every_lawn_fits(rings, narrow)
  }

  wide = Widths { path_width, gap: path_width }
  expect_every_lawn_fits(rings, wide)
}
