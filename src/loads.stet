// The building's loads, as the facility manager describes them.
import csv
import printf
import unicode

// Exact to the watt. The bound of a gigawatt is only there to keep sums of energy from overflowing.
pub type Kilowatts = Decimal(3)
  where 0 < it <= 1_000_000, "must be above 0 and at most 1,000,000 kW"

pub type Minutes = Int where it >= 0, "can't be negative"

pub type Percent = Int where 0 <= it <= 100

pub type Wait = Int where 1 <= it <= 10_080

pub type Name = Text where not it.is_blank() and not printed_name(it).is_blank(), "can't be blank"

// A name as the report gives it. The invisible direction marks of Hebrew and Arabic text are left
// out, and a control character is replaced, so that it can't break a line.
pub fn printed_name(name: Str) -> Text {
  unmarked = name.replace("\u{200e}", "").replace("\u{200f}", "").replace("\u{61c}", "")
  printf.replace_control_chars(unmarked)
}

pub data Load {
  name: Name,
  rating: Kilowatts,
  priority: Int,  // The lowest is shed first.
  min_off: Minutes,
  is_critical: Bool,
  catch_up_percent: Percent? = none,
  catch_up_minutes: Wait? = none,  // How long owed energy can wait, or none for forever.
  min_on: Minutes? = none,
}

Load is csv.Csv {
  rating as "rating_kw",
  min_off as "min_off_minutes",
  is_critical as "critical",
  min_on as "min_on_minutes"
}

// How much of its deferred energy a load comes to owe. A blank cell is 0.
pub fn Load.catch_up_percent_or_zero(self) -> Percent { @catch_up_percent else 0 }

// How long a load should stay on after each restore. A blank cell is 0.
pub fn Load.min_on_or_zero(self) -> Minutes { @min_on else 0 }

// Whether `demands` has an entry for each load, in watts, from nothing up to its rating.
pub spec fn are_within_ratings(demands: [Int], loads: [Load]) -> Bool {
  demands.size == loads.size and every i, load in loads { 0 <= demands[i] <= load.rating.units }
}

pub type Problem = no_loads | repeated_name(line: Int) | mistyped_heading(Text)

Problem is Shown {
  fn text(self) -> Text {
    match self {
      :no_loads => "there are no loads"
      :repeated_name(line) => "name: an earlier load has the same name, on line {line}"
      :mistyped_heading(heading) => "the heading \"{printed_name(heading)}\" is too close to an "
        + "optional one to be ignored: those are catch_up_percent, catch_up_minutes and "
        + "min_on_minutes"
    }
  }
}

// Reads a CSV file that has a header, and a row for each load.
pub fn parse(text: Str) -> List<Load> {
  numbered = number_extra_columns(text)
  var reader = csv.named_reader(numbered, ',')
  reader.rename_columns(column_name)
  var loads = List<Load>(), typed_names = Set<Text>(), printed_names = Set<Text>()
  options = csv.RecordOptions {
    allow_missing: ["catch_up_percent", "catch_up_minutes", "min_on_minutes"],
    trim_cells: true,
  }

  while reader.next() {
    load = reader.decode<Load>(options)

    // Neither comparison covers the other. A tab looks like a space in the file, but is printed as
    // any other control character is.
    is_new =
      typed_names.add(name_key(load.name)) and printed_names.add(name_key(printed_name(load.name)))
    if not is_new { fail Problem.repeated_name(reader.line) }
    loads.push(load)
  }

  if loads.is_empty() { fail Problem.no_loads }
  loads
}

// A name without its case or invisible characters, and with every kind of space as a plain one.
fn name_key(name: Str) -> Text {
  var visible = ""
  for c in name.chars {
    if not unicode.is_default_ignorable(c) {
      visible.push_char(if c.is_space() { ' ' } else { c })
    }
  }

  unicode.name_key(visible)
}

// The column that a heading stands for, unless it's an extra one.
fn used_column(heading: Str) -> Text? {
  key = heading_key(heading)
  for name in csv.column_names<Load>() {
    if heading_key(name) == key { return name }
  }

  none
}

fn column_name(heading: Str) -> Text { used_column(heading) else heading.trim().lower_ascii() }

fn begins_like_optional(heading: Str) -> Bool {
  key = heading_key(heading)
  ["minon", "minimumon", "catchup"].any(start => key.starts_with(start))
}

// A heading without its case, spaces, hyphens, underscores or invisible characters.
fn heading_key(heading: Str) -> Text {
  var key = ""
  for c in heading.chars {
    if c.is_space() or is_hyphen(c) or c == '_' or unicode.is_default_ignorable(c) { continue }
    key.push_char(unicode.fold_char(c))
  }

  key
}

// The keyboard's, the typographic, the no-break, the small and the full-width one.
fn is_hyphen(c: Char) -> Bool { c is '-' | '\u{2010}' | '\u{2011}' | '\u{fe63}' | '\u{ff0d}' }

// The reader refuses any heading that's repeated, which only matters for a column that's used. So
// each of the others gets its position added, as in "Notes (column 6)". One that may have been
// meant for an optional column is refused, since nothing else would show that it went unused.
fn number_extra_columns(text: Str) -> Text {
  var header = csv.reader(text, ','), changes = List<csv.Change>()
  if not header.next() { return text }
  for i, heading in header.row {
    if used_column(heading) is not none { continue }
    if begins_like_optional(heading) { fail Problem.mistyped_heading(heading) }
    changes.push(:set(header.row_number, i, "{heading} (column {i + 1})"))
  }

  csv.with_changes(text, csv.Writer.for_programs(','), changes) catch csv.MissingRow(_) {
    panic("the header was just read")
  }
}
