// Which column each of a file's headings stands for.
part of loads

// The column that a heading stands for, unless it's an extra one.
fn used_column(heading: Str) -> Text? {
  key = heading_key(heading)
  for name in csv.column_names<Load>() {
    if heading_key(name) == key { return name }
  }

  none
}

fn column_name(heading: Str) -> Text { used_column(heading) else heading.trim().lower_ascii() }

fn begins_like_optional(heading: Str) -> Bool {
  key = heading_key(heading)
  ["minon", "minimumon", "catchup"].any(start => key.starts_with(start))
}

// A heading without its case, spaces, hyphens, underscores or invisible characters.
fn heading_key(heading: Str) -> Text {
  var key = ""
  for c in heading.chars {
    if c.is_space() or is_hyphen(c) or c == '_' or unicode.is_default_ignorable(c) { continue }
    key.push_char(unicode.fold_char(c))
  }

  key
}

// The keyboard's, the typographic, the no-break, the small and the full-width one.
fn is_hyphen(c: Char) -> Bool { c is '-' | '\u{2010}' | '\u{2011}' | '\u{fe63}' | '\u{ff0d}' }

// The reader refuses any heading that's repeated, which only matters for a column that's used. So
// each of the others gets its position added, as in "Notes (column 6)". One that may have been
// meant for an optional column is refused, since nothing else would show that it went unused.
fn number_extra_columns(text: Str) -> Text {
  var header = csv.reader(text, ','), changes = List<csv.Change>()
  if not header.next() { return text }
  for i, heading in header.row {
    if used_column(heading) is not none { continue }
    if begins_like_optional(heading) { fail Problem.mistyped_heading(heading) }
    changes.push(:set(header.row_number, i, "{heading} (column {i + 1})"))
  }

  csv.with_changes(text, csv.Writer.for_programs(','), changes) catch csv.MissingRow(_) {
    panic("the header was just read")
  }
}
