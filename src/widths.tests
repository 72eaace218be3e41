const sample = Widths { path_width: 1.25, gap: 0.25 }

// With one ring, the square route takes 18 steps of 1.5 m: 1 in, 15 around and 2 to the center.
expect sample.walking_length(designs.all(1)[0], :square) == 27.0
