// The lines that the command is expected to print. They share no code with it.

pub fn confirmed(name: Str) -> Text { "{name}: written: 1 field, 1 confirmed by coastlines\n" }

pub fn refused(name: Str, reason: Str, field: Int = 1) -> Text {
  "{name}: refused: field {field}: {reason}\n"
}

// `advice` is the rest of the line, from the better start on.
pub fn held_back(name: Str, advice: Str, field: Int = 1) -> Text {
  "{name}: held back: field {field}: its coastlines contradict its description. It fits better "
    + "starting at {advice}\n"
}

pub const by_rows = "running west to east and north to south, row by row (scanning mode 0)."

pub const by_columns =
  "running west to east and north to south, column by column (scanning mode 32)."

pub const wrong_side = "Points on the wrong side of a coast would fall from"
pub const further_north = "Its rows belong further north, where values at sea would fall from"
pub const further_south = "Its rows belong further south, where values at sea would fall from"

pub const rough_longitude = "The fit isn't exact, so that longitude may be a few columns out."
pub const rough_latitude = "The fit isn't exact, so that latitude may be a few rows out."
