// Reads the CSV file that lists a building's loads.
part of loads

import csv

Load is csv.Csv {
  rating as "rating_kw",
  min_off as "min_off_minutes",
  is_critical as "critical",
  min_on as "min_on_minutes"
}

pub type Problem = no_loads | repeated_name(line: Int) | mistyped_heading(Text)

Problem is Shown {
  fn text(self) -> Text {
    match self {
      :no_loads => "there are no loads"
      :repeated_name(line) => "name: an earlier load has the same name, on line {line}"
      :mistyped_heading(heading) => {
        [first, second, third] = optional_columns
        "the heading \"{printed_name(heading)}\" is too close to an optional one to be ignored: "
          + "those are {first}, {second} and {third}"
      }
    }
  }
}

// Reads a CSV file that has a header, and a row for each load.
pub fn parse(text: Str) -> List<Load> {
  var header = csv.reader(text, ',')
  if not header.next() { fail Problem.no_loads }
  columns = name_columns(header.row)
  numbered = replace_row(text, header.row_number, columns.keys())
  var reader = csv.named_reader(numbered, ',')
  reader.rename_columns(heading => columns.get(heading) else panic("that heading was just written"))

  options = csv.RecordOptions { allow_missing: optional_columns, trim_cells: true }
  var loads = List<Load>(), names = NameSet {}
  while reader.next() {
    load = reader.decode<Load>(options)
    if not names.add(load.name) { fail Problem.repeated_name(reader.line) }
    loads.push(load)
  }

  if loads.is_empty() { fail Problem.no_loads }
  loads
}

// The name by which each column is to be read, under its heading and position, as in
// "Notes (column 6)". The position is there because the reader refuses any repeated heading, and
// only a column that's used mustn't be repeated. The heading is there because any line breaks in it
// count toward the line that a message gives.
fn name_columns(headings: [Text]) -> Map<Text, Text> {
  var columns = Map<Text, Text>()
  for i, heading in headings {
    numbered = "{heading} (column {i + 1})"
    columns[numbered] = match column_for(heading) {
      :used(name) => name

      // If this were ignored, nothing would show that a setting went unused.
      :near_miss => fail Problem.mistyped_heading(heading)

      // This name is only seen in the message for a missing column, which lists the unused ones.
      // It's trimmed and in lower case to read like the missing one's, as in 'rating (kw)'.
      :extra => numbered.trim().lower_ascii()
    }
  }

  columns
}

// The file with other cells in one row. It fails if a quote is misplaced anywhere in the file.
fn replace_row(text: Str, row_number: Size, cells: [Text]) -> Text {
  changes = List.filled_by(cells.size, i => csv.Change.set(row_number, i, cells[i]))
  csv.with_changes(text, csv.Writer.for_programs(','), changes) catch csv.MissingRow(_) {
    panic("the row was just read")
  }
}
