// Puts sizes into words, for the list, the sheet and the pegs. All that they say of the lawn's size
// and shape is here.
import ./designs { RingCount }
import ./lawn
import ./route { Form }
import ./widths { Widths }

// Returns the sentence for a table of pegs, which is of one form.
pub fn lawn_for_form(rings: RingCount, widths: Widths, form: Form) -> Text {
  match form {
    :round => needs(widths, "a lawn {lawn_size(rings, widths)} across")
    :square => needs(widths, "a square lawn {lawn_size(rings, widths)} on each side")
  }
}

// Returns the sentence for a list or a sheet, which has both forms. It names no shape, since a list
// goes on with `square_form_note`, and a sheet draws each plan on a lawn of its own shape.
pub fn lawn_for_both_forms(rings: RingCount, widths: Widths) -> Text {
  needs(widths, "a lawn {lawn_size(rings, widths)} across")
}

pub const square_form_note = "The square form needs a square lawn of that size."

fn needs(widths: Widths, lawn_needed: Str) -> Text {
  path = widths.path_width.text().without_trailing_zeros()
  gap = widths.gap.text().without_trailing_zeros()
  "A path {path} m wide, with {gap} m of grass between rings, needs {lawn_needed}."
}

fn lawn_size(rings: RingCount, widths: Widths) -> Text {
  tenths = lawn.tenths_needed(rings, widths)
  "{tenths / 10}.{tenths % 10} m"
}

pub fn length_text(length: F64) -> Text { "{length.to_fixed(1)} m" }
