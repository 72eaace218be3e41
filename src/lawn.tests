import ./helpers

expect fitted(15.0, 7, 0.3) == Widths { path_width: 0.53, gap: 0.3 }

// An exact fit counts.
expect fitted(14.0, 5, 0.3) == Widths { path_width: 0.7, gap: 0.3 }
expect fitted(14.0, 5, 0.301) == Widths { path_width: 0.69, gap: 0.301 }
expect fitted(1.8, 1, 0.29) == Widths { path_width: 0.01, gap: 0.29 }

// A path of 9 mm would fit.
expect fitted(1.8, 1, 0.291) is none and not has_room(1.8, 1, 0.291)

// With a tenth more, the path is wider than any Width.
expect fitted(55_340_232_221_128_656.6, 1, 0.3)
  == Widths { path_width: 9_223_372_036_854_775.8, gap: 0.3 }

expect fitted(55_340_232_221_128_656.7, 1, 0.3) is none
expect has_room(55_340_232_221_128_656.7, 1, 0.3)

test "the path that's fitted is the one that's found by trying each centimeter" {
  rings = each(1..=11)
  gap: Width = each(0.001, 0.122, 0.3, 0.999)
  for tenths in 1..=300 {
    span = Span.units(tenths)
    widest = helpers.widest_by_trial(span, rings, gap)
    expect fitted(span, rings, gap) == widest
    expect has_room(span, rings, gap) == (widest is not none)
  }
}
