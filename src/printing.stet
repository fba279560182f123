// Makes text that holds a caller's names safe to print.

import unicode

// Shows text as a table's cell would, so a name looks the same everywhere. Nothing in the result
// can start a new line, control a terminal or reverse what follows it.
internal fn as_one_line(text: Str) -> Text { unicode.format_table([[text]], []).trim_suffix("\n") }
