import ./designs { Design }

// Returns the design that walks its rings in this order.
pub fn design(order: [Int]) -> Design {
  designs.all(order.size).first_where(found => found.order() == order)
    else panic("the order's turns don't cross")
}
