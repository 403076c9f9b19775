import ./helpers

const header = "{helpers.header}\n"

fn complaint(text: Str) -> Text {
  _ = parse(text) catch e { return "{e}" }
  "accepted"
}

test "each row is a load" {
  expect parse("{header}Chiller,180.5,3,20,no\n\"Lifts, east\",0.001,-1,0,yes\n") == [
    Load { name: "Chiller", rating: 180.5, priority: 3, min_off: 20, is_critical: false },
    Load { name: "Lifts, east", rating: 0.001, priority: -1, min_off: 0, is_critical: true },
  ]
}

test "a spreadsheet's export is read" {
  text = "\u{feff}Critical, Name, Floor, Priority, Rating_kW, Min_Off_Minutes\r\nYes, Pump, 2, 1, 5, 10\r\n"
  expect parse(text)
    == [Load { name: "Pump", rating: 5, priority: 1, min_off: 10, is_critical: true }]
}

test "extra columns are ignored, even if they have the same heading" {
  text = "name,Notes,rating_kw,Notes,priority,min_off_minutes,critical\nPump,roof,5,new,1,10,no\n"
  expect parse(text)
    == [Load { name: "Pump", rating: 5, priority: 1, min_off: 10, is_critical: false }]
}

// Few headings, so that they repeat. Some look like a load's own, or like each other.
table Heading | cell: Str {
  notes       | "Notes"
  shouted     | " NOTES "
  numbered    | "Notes (column 1)"
  empty       | ""
  blank       | " "
  field       | "is_critical"
  quoted      | "\"Make, \"\"model\"\"\""
  wrapped     | "\"Last\nserviced\""
}

data Extra { heading: Heading, position: u8 }

// A file with one load, as a spreadsheet might save it, with the extra columns among its own.
fn sheet(extras: [Extra], priority: Str) -> Text {
  var columns: List<(Str, Str)> = [
    ("Name", "Pump"),
    ("rating_kw", "5"),
    (" priority", priority),
    ("min_off_minutes", "10"),
    ("CRITICAL", "no"),
  ]

  for extra in extras {
    columns.insert(Int(extra.position) % (columns.size + 1), (extra.heading.cell, "yes"))
  }

  headings = columns.map(column => column.0).join(",")
  cells = columns.map(column => column.1).join(",")
  "\u{feff}\r\n{headings}\r\n{cells}\r\n"
}

test "extra columns change neither the loads nor a complaint" (extras: List<Extra>) {
  expect parse(sheet(extras, "1"))
    == [Load { name: "Pump", rating: 5, priority: 1, min_off: 10, is_critical: false }]

  line = 3 + extras.count(extra => extra.heading is :wrapped)
  expect complaint(sheet(extras, "high")) == "priority: must be a whole number, on line {line}"
}

const spaces: List<Text> = [" ", "\t", "\n", "\u{a0}", "\u{2009}", "\u{202f}", "\u{3000}"]
const joiners: List<Text> = ["-", "\u{2010}", "\u{2011}", "\u{fe63}", "\u{ff0d}", "_"]

const invisibles: List<Text> = [
  "\u{ad}",
  "\u{200b}",
  "\u{200f}",
  "\u{202e}",
  "\u{2060}",
  "\u{fe0f}",
  "\u{feff}",
  "\u{e0001}",
]

const fillers: List<Text> = spaces + joiners + invisibles

// How a letter is typed: in which case, and which of the fillers come before it.
data Stroke { is_capital: Bool, fillers: List<u8> }

// The strokes are used over and over, and the one after the last letter's adds just its fillers.
fn retyped(letters: Str, strokes: [Stroke; 3]) -> Text {
  var typed = ""
  for i in 0..=letters.size {
    stroke = strokes[i % 3]
    for choice in stroke.fillers { typed.add(fillers[Int(choice) % fillers.size]) }
    letter = letters[i..min(i + 1, letters.size)]
    typed.add(if stroke.is_capital { letter.upper_ascii() } else { letter })
  }

  typed
}

const bare_headings: List<Text> = ["name", "ratingkw", "priority", "minoffminutes", "critical"]
  + ["catchuppercent", "catchupminutes", "minonminutes"]

test "every setting is used, however its heading is typed" (strokes: [Stroke; 3]) {
  headings = bare_headings.map(letters => "\"{retyped(letters, strokes)}\"").join(",")
  expect parse("{headings}\nPump,5,1,10,no,60,30,8\n") == [
    Load {
      name: "Pump",
      rating: 5,
      priority: 1,
      min_off: 10,
      is_critical: false,
      catch_up_percent: 60,
      catch_up_minutes: 30,
      min_on: 8,
    },
  ]
}

test "a column can't be given twice in a file that's otherwise valid" {
  (headings, cells) = each(
    ("name", "1"),
    ("Rating_kW", "1"),
    (" priority", "1"),
    ("min_off_minutes", "1"),
    ("critical", "1"),
    ("catch_up_percent,Catch_Up_Percent, catch_up_minutes", "1,1,1"),
    (" CATCH_UP_MINUTES,Catch_Up_Percent, catch_up_minutes", "1,1,1"),
    ("min_on_minutes, MIN_ON_MINUTES", "1,1"),
  )
  expect complaint("{headings},{header}{cells},a,1,1,1,no\n")
    == "two columns have the same name, on line 1"
}

test "a column can't be given twice, however it's typed" (first: [Stroke; 3], second: [Stroke; 3]) {
  letters = bare_headings[each(0..8)]
  expect complaint("\"{retyped(letters, first)}\",\"{retyped(letters, second)}\"\n1,1\n")
    == "two columns have the same name, on line 1"
}

test "no heading that begins like an optional one is ignored" (strokes: [Stroke; 3]) {
  start = each("minon", "minimumon", "catchup")
  typed = retyped(start + each("", "time", "%", "minutes2", "percents"), strokes)
  expect complaint("\"{typed}\",{header}10,a,1,1,1,no\n")
    .starts_with("the heading \"{printed_name(typed)}\" is too close")
}

test "a heading that's less like a load's own is still ignored" (strokes: [Stroke; 3]) {
  letters = each("minorfaults", "mino", "minimumo", "catchu", "nocatchup", "minoff", "names")
  expect parse("\"{retyped(letters, strokes)}\",{header}10,a,1,1,1,no\n")
    == parse("{header}a,1,1,1,no\n")
}

test "a bad cell is refused with its column and line" {
  (row, message) = each(
    ("b,0,1,1,no", "rating_kw: must be above 0 and at most 1,000,000 kW"),
    ("b,1000000.001,1,1,no", "rating_kw: must be above 0 and at most 1,000,000 kW"),
    ("b,1.0001,1,1,no", "rating_kw: must be a number with at most 3 decimal places"),
    ("b,1,1.5,1,no", "priority: must be a whole number"),
    ("b,1,1,-1,no", "min_off_minutes: can't be negative"),
    (" ,1,1,1,no", "name: can't be blank"),
    ("\u{200f},1,1,1,no", "name: can't be blank"),
    ("a\u{200f},1,1,1,no", "name: an earlier load has the same name"),
    ("A,1,1,1,no", "name: an earlier load has the same name"),
    ("b,1,1,1", "a row has a different number of cells than the header"),
  )
  expect complaint("{header}a,1,1,1,no\n{row}\n") == "{message}, on line 3"
}

fn two_loads(first: Str, second: Str) -> Text {
  "{header}\"{first}\",1,1,1,no\n\"{second}\",1,1,1,no\n"
}

fn are_one_name(first: Str, second: Str) -> Bool {
  complaint(two_loads(first, second)).starts_with("name: an earlier load has the same name")
}

// Which kind of space a name is typed with, and which invisible characters go between its others.
data Disguise { space: u8, hidden: [List<u8>; 3] }

fn disguised(name: Str, disguise: Disguise) -> Text {
  var typed = ""
  for i, c in name.char_list() {
    typed.add(if c == ' ' { spaces[Int(disguise.space) % spaces.size] } else { "{c}" })
    for choice in disguise.hidden[i % 3] { typed.add(invisibles[Int(choice) % invisibles.size]) }
  }

  typed
}

test "names that look the same are a repeat" (first: Disguise, second: Disguise) {
  (a, b) = each(("Pump 1", "Pump 1"), ("Pump", " PUMP "), ("Caf\u{e9} 2", "Cafe\u{301} 2"))
  expect are_one_name(disguised(a, first), disguised(b, second))
}

test "names that look different are both kept as typed" (first: Disguise, second: Disguise) {
  (a, b) = each(
    ("Pump 1", "Pump1"),
    ("Pump 1", "Pump  1"),
    ("Pump 1", "Pump-1"),
    ("Caf\u{e9}", "Cafe"),
    ("IŞIK", "Işık"),
  )

  // A direction override is printed as U+FFFD, so it could pass for a tab. The next test has that.
  names: List<Text> =
    [disguised(a, first), disguised(b, second)].map(name => name.replace("\u{202e}", ""))
  expect parse(two_loads(names[0], names[1])).map(load => load.name) == names
}

test "names that would look the same once they're printed are a repeat" {
  odd = each("\t", "\n", "\u{202e}", "\u{fffd}")
  expect are_one_name("Pump{odd}1", "Pump\u{1b}\u{200b}1")
}

const catch_up_header = "Catch_Up_Percent, catch_up_minutes,{header}"

fn catch_up_cells(text: Str) -> List<(Int, Int?)> {
  parse(text).map(load => (load.catch_up_percent_or_zero(), load.catch_up_minutes))
}

test "the catch-up cells may be blank" {
  rows = "100,10080,a,1,1,1,no\n0,1,b,1,1,1,no\n,,c,1,1,1,no\n , ,d,1,1,1,no\n"
  expect catch_up_cells(catch_up_header + rows) == [(100, 10_080), (0, 1), (0, none), (0, none)]
}

test "a missing catch-up column counts as blank cells" {
  expect catch_up_cells("{header}a,1,1,1,no\n") == [(0, none)]
  expect catch_up_cells("catch_up_percent,{header}60,a,1,1,1,no\n") == [(60, none)]
  expect catch_up_cells("catch_up_minutes,{header}30,a,1,1,1,no\n") == [(0, 30)]
}

test "a bad catch-up cell is refused, even for a critical load" {
  (cells, message) = each(
    ("101,", "catch_up_percent: must be 0 to 100"),
    ("-1,", "catch_up_percent: must be 0 to 100"),
    ("1.5,", "catch_up_percent: must be a whole number"),
    ("50%,", "catch_up_percent: must be a whole number"),
    ("100,0", "catch_up_minutes: must be 1 to 10080"),
    (",10081", "catch_up_minutes: must be 1 to 10080"),
    (",forever", "catch_up_minutes: must be a whole number"),
  )
  critical = each("yes", "no")
  expect complaint("{catch_up_header}{cells},a,1,1,1,{critical}\n") == "{message}, on line 2"
}

test "a minimum on time that's blank or missing is 0" {
  rows = "8,a,1,1,1,no\n0,b,1,1,1,no\n,c,1,1,1,no\n ,d,1,1,1,no\n"
  expect parse(" Min_On_Minutes,{header}{rows}").map(load => load.min_on_or_zero()) == [8, 0, 0, 0]
  expect parse("{header}a,1,1,1,no\n").map(load => load.min_on_or_zero()) == [0]
}

test "a bad minimum on time is refused, even for a critical load" {
  (cell, message) = each(
    ("-1", "can't be negative"),
    ("2.5", "must be a whole number"),
    ("8 min", "must be a whole number"),
  )
  critical = each("yes", "no")
  expect complaint("min_on_minutes,{header}{cell},a,1,1,1,{critical}\n")
    == "min_on_minutes: {message}, on line 2"
}

test "a load is never assumed to be sheddable" {
  expect complaint("{header}a,1,1,1,\n")
    == "critical: is empty, but must be true or false, on line 2"
  expect complaint("{header}a,1,1,1,maybe\n") == "critical: must be true or false, on line 2"
  expect complaint("name,rating_kw,priority,min_off_minutes\na,1,1,1\n")
    == "critical: there's no column with this name, on line 2"
}

expect complaint("") == "there are no loads"
expect complaint(header) == "there are no loads"

test "a line break in a heading counts toward a complaint's line" {
  text = "name,\"rating\nkw\",priority,min_off_minutes,critical,\"\nNotes\"\na,1,high,1,no,\n"
  expect complaint(text) == "priority: must be a whole number, on line 4"
}

test "of several faults, a near miss comes first, then a quote, a repeated heading and a cell" {
  rows = "1,1,a,1,high,1,no\n"
  expect complaint("name,min_on,{header}{rows}\"").starts_with("the heading \"min_on\"")
  expect complaint("name,notes,{header}{rows}\"") == "a quote isn't closed, on line 3"
  expect complaint("name,notes,{header}{rows}") == "two columns have the same name, on line 1"
}
