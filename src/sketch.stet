// Warns about a sketch that may have lost some of the symmetries that were meant.
import ./description { Description }
import ./figure { Figure }

pub fn warning(described: Description, symmetry_count: Int) -> Text? {
  if not described.has_circle_row { return none }
  risk = try risk_to_a_sketch(described.figure)
  found = symmetry_count.with_noun("symmetry was", "symmetries were")
  "{risk}, and {found} found, so place it exactly if you meant more"
}

// Why a sketch of the figure could lose symmetries, however close it is.
fn risk_to_a_sketch(figure: Figure) -> Text? {
  // No line ties one piece to another, so a sketch can't show how they were meant to line up.
  pieces = figure.piece_count()
  if pieces > 1 { return "the figure is in {pieces} pieces" }

  // A sketch's layout goes by the straight way between a ring's circles, and not by its curve.
  if figure.lines.any(line => line.is_ring) { return "the figure has rings" }
  none
}
