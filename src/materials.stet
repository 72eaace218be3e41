// Counts the surface and the edging that a labyrinth takes.
import math { pi }
import ./designs { Design }
import ./route { Form }
import ./widths { Widths }

// The surface is in square meters and the edging in meters, each rounded up.
pub data Amounts { surface: Int, edging: Int }

// This works in millimeters. The square form's sizes are then whole numbers or halves, which a
// float holds exactly on any lawn that can be staked, so an amount that's whole isn't rounded up.
pub fn amounts(design: Design, form: Form, widths: Widths) -> Amounts {
  (width, clearing) = (F64(widths.path_width.units), F64(widths.clearing().units))
  pitch = F64((widths.path_width + widths.gap).units)
  length = route.of(design, form).length() * pitch - clearing / 2.0
  perimeter = match form {
    :round => pi * clearing
    :square => 4.0 * clearing
  }

  area = perimeter * clearing / 4.0  // This is true of both a circle and a square.
  Amounts {
    surface: rounded_up((length * width + area) / 1_000_000.0),
    edging: rounded_up((2.0 * length + perimeter - width) / 1000.0),
  }
}

fn rounded_up(amount: F64) -> Int { amount.ceil().to_int() else panic("the lawn can be staked") }
