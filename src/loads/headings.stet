// Which column each of a file's headings stands for.
part of loads

const optional_columns: [Str; 3] = ["catch_up_percent", "catch_up_minutes", "min_on_minutes"]

// The keys of headings that were probably meant for one of those begin like this.
const optional_starts: [Str; 3] = ["minon", "minimumon", "catchup"]

type Column = used(name: Text) | near_miss | extra

fn column_for(heading: Str) -> Column {
  key = heading_key(heading)
  for name in csv.column_names<Load>() {
    if heading_key(name) == key { return :used(name) }
  }

  if optional_starts.any(start => key.starts_with(start)) { :near_miss } else { :extra }
}

// A heading without its case, spaces, hyphens, underscores or invisible characters.
fn heading_key(heading: Str) -> Text {
  var key = ""
  for c in heading.chars {
    if c.is_space() or is_hyphen(c) or c == '_' or unicode.is_default_ignorable(c) { continue }
    key.push_char(unicode.fold_char(c))
  }

  key
}

// The keyboard's, the typographic, the no-break, the small and the full-width one.
fn is_hyphen(c: Char) -> Bool { c is '-' | '\u{2010}' | '\u{2011}' | '\u{fe63}' | '\u{ff0d}' }
