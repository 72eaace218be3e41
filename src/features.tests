import ./designs
import ./helpers { design }

expect of(design([3, 2, 1, 4, 7, 6, 5])) == [:deep_entry, :far_finish, :gentle, :symmetric]
expect of(design([1, 2, 3, 4, 5, 6, 7])) == [:gentle, :symmetric]
expect of(design([5, 6, 7, 4, 3, 2, 1])) == [:early_center, :late_edge, :deep_entry, :far_finish]
expect of(design([5, 2, 3, 4, 1, 6, 7])) == [:late_edge, :deep_entry]
expect of(design([1])) == [:early_center, :late_edge, :gentle, :symmetric]

// A third is rounded up, so it's four rings of ten, and three of nine.
expect has(design([1, 2, 3, 10, 9, 8, 7, 6, 5, 4]), :early_center)
expect not has(design([1, 2, 3, 4, 9, 8, 7, 6, 5]), :early_center)

// The way in and the way to the center count as moves.
expect not has(design([5, 4, 1, 2, 3]), :gentle)
expect not has(design([3, 4, 5, 2, 1]), :gentle)

test "reversing a design swaps its features at the start for those at the end" {
  for other in designs.all(each(1..=11)) {
    expect has(other, :early_center) == has(other.reversed(), :late_edge)
    expect has(other, :deep_entry) == has(other.reversed(), :far_finish)
    expect has(other, :gentle) == has(other.reversed(), :gentle)
  }
}

expect Feature.early_center.label() == "early-center"
