// Fits two holes' names into a line of the screen.
import unicode

// Each name gets half of the columns, and any that the other doesn't need.
pub fn both(first: Str, second: Str, columns: Int) -> (Text, Text) {
  shown_first = shortened(first, max(columns / 2, columns - unicode.display_width(second)))
  (shown_first, shortened(second, columns - unicode.display_width(shown_first)))
}

// At least the ellipsis is left.
fn shortened(name: Str, columns: Int) -> Text { unicode.truncate(name, max(columns, 1)) }
