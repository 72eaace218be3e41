import ./designs { Design }

// Returns the design that walks its rings in this order.
pub fn design(order: [Int]) -> Design {
  designs.all(order.size).first_where(found => found.order() == order)
    else panic("the order's turns don't cross")
}

// Returns one of the designs with this many rings. Any number picks one.
pub fn any_design(rings: designs.RingCount, pick: u16) -> Design {
  found = designs.all(rings)
  found[Int(pick) % found.size]
}
