// How large the details of a picture have to be on paper, and what to say if they aren't.
import ./mistake { Mistake, mistake }

// The sizes are in millimeters: a circle's radius, or else a font's size. At the roomy size, a
// child can write easily in a circle, and read a mark on a photocopy. Nothing is printed under the
// least. Numbers need 2 mm too, and 1.995 is the least size that's written as that.
pub table Detail | roomy: F64 | least: F64 | flaw: Str {
  circles        | 4.5        | 2.0        | "the circles would be too small to write in"
  marks          | 2.8        | 2.0        | "the marks on the lines would be too small to read"
  numbers        | 1.995      | 1.995      | "the numbers would be too small to read"
}

// For details that would be large enough with one puzzle to a page.
pub fn too_small_to_share(details: [Detail]) -> Mistake {
  mistake("{complaint(details)}, so lower --per-page")
}

// For details that are too small even on a page of their own.
pub fn too_small_to_print(details: [Detail]) -> Mistake {
  advice = match details {
    [:numbers] => "use shorter ones or a less crowded figure"
    else => "spread the figure out more evenly"
  }

  mistake("{complaint(details)}, so {advice}")
}

// Names the numbers first, and then at most one flaw of the figure itself.
fn complaint(details: [Detail]) -> Text {
  of_numbers = details.first_where(detail => detail is :numbers)
  of_figure = details.first_where(detail => detail is not :numbers)
  [of_numbers, of_figure].filter_map(detail => detail?.flaw).join(", and ")
}
