import sim

fn orders(rings: RingCount, wishes: Wishes) -> List<Text> {
  rank(rings, wishes).best_first.map(design => "{design}")
}

// "1 4 3 2" and "3 2 1 4" are each other's reversals.
expect orders(4, Wishes {}) == ["1 4 3 2", "1 2 3 4"]

test "a design isn't set aside for a reversal that lacks a required feature" {
  expect orders(4, Wishes { required: [:deep_entry] }) == ["3 2 1 4"]
}

test "the preferred one of two reversals is kept" {
  expect orders(4, Wishes { preferred: [:deep_entry] }) == ["3 2 1 4", "1 2 3 4"]
}

test "a preference outranks rhythm" {
  expect orders(7, Wishes {})[0] == "3 2 1 4 7 6 5"
  expect orders(7, Wishes { preferred: [:early_center] })[0] == "1 2 7 4 5 6 3"
}

test "no preference brings back a design that lacks a required feature" {
  expect orders(4, Wishes { required: [:symmetric], preferred: Feature.all.list() }) == ["1 2 3 4"]
}

test "a repeated preference counts once" {
  repeated = Wishes { preferred: [:gentle, :gentle, :early_center] }
  expect orders(7, repeated) == orders(7, Wishes { preferred: [:early_center, :gentle] })
}

expect orders(2, Wishes { required: [:deep_entry] }).is_empty()

test "one of each pair of reversals is left" {
  rings = each(1..=11)
  ranking = rank(rings, Wishes {})
  symmetric = designs.all(rings).count(design => design == design.reversed())
  expect 2 * ranking.best_first.size == ranking.possible + symmetric
}

// The model goes through the designs from best to worst, and skips any whose reversal it has seen.
test "matches a simple model" (wishes: Wishes) {
  rings = 1 + Sim.below(7)
  var scored = List<(Int, List<Int>, Design)>()
  for design in designs.all(rings) {
    found = features.of(design)
    if not Set.of(found).has_all(Set.of(wishes.required)) { continue }
    bonus = 1000 * Set.of(found).intersection(Set.of(wishes.preferred)).size
    scored.push((-bonus - rhythm.of(design).total(), design.stops, design))
  }

  var expected = List<Design>()
  for (_, _, design) in scored.sorted_by(row => (row.0, row.1)) {
    if not expected.has(design.reversed()) { expected.push(design) }
  }

  expect rank(rings, wishes).best_first == expected
}
