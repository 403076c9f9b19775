// Reads the CSV file that lists a building's loads.
part of loads

import csv

Load is csv.Csv {
  rating as "rating_kw",
  min_off as "min_off_minutes",
  is_critical as "critical",
  min_on as "min_on_minutes"
}

pub type Problem = no_loads | repeated_name(line: Int) | mistyped_heading(Text)

Problem is Shown {
  fn text(self) -> Text {
    match self {
      :no_loads => "there are no loads"
      :repeated_name(line) => "name: an earlier load has the same name, on line {line}"
      :mistyped_heading(heading) => "the heading \"{printed_name(heading)}\" is too close to an "
        + "optional one to be ignored: those are catch_up_percent, catch_up_minutes and "
        + "min_on_minutes"
    }
  }
}

// Reads a CSV file that has a header, and a row for each load.
pub fn parse(text: Str) -> List<Load> {
  numbered = number_extra_columns(text)
  var reader = csv.named_reader(numbered, ',')
  reader.rename_columns(column_name)
  var loads = List<Load>(), names = NameSet {}
  options = csv.RecordOptions {
    allow_missing: ["catch_up_percent", "catch_up_minutes", "min_on_minutes"],
    trim_cells: true,
  }

  while reader.next() {
    load = reader.decode<Load>(options)
    if not names.add(load.name) { fail Problem.repeated_name(reader.line) }
    loads.push(load)
  }

  if loads.is_empty() { fail Problem.no_loads }
  loads
}
