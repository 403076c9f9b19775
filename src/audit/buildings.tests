// Makes the buildings whose reports are audited, from generated choices.
import ../helpers { header }
import ../loads { Kilowatts, Load, Minutes, Wait }

pub type Small = Int where 0 <= it <= 4
pub type Percent = Int where 10 <= it <= 80
pub data Sketch { size: Small, priority: Small, min_off: Small, is_critical: Bool }

// A percent of 1 often rounds down to nothing, and the longest wait outlasts the period.
const percents: List<loads.Percent?> = [none, 1, 33, 90, 100]
const waits: List<Wait?> = [none, 1, 7, 45, 10_080]
pub data Cells { percent: Small, wait: Small }

// The longest outlasts the period.
const min_ons: List<Minutes?> = [none, 2, 8, 30, 600]

pub fn sketched(sketches: [Sketch; 5]) -> List<Load> {
  List.filled_by(5, i => Load {
    name: "{i}",
    rating: Kilowatts(10 + sketches[i].size * 20),
    priority: sketches[i].priority,
    min_off: sketches[i].min_off * 10,
    is_critical: sketches[i].is_critical,
  })
}

pub fn with_cells(building: [Load], cells: [Cells; 5]) -> List<Load> {
  List.filled_by(5, i => Load {
    ..building[i],
    catch_up_percent: percents[cells[i].percent],
    catch_up_minutes: waits[cells[i].wait],
  })
}

pub fn with_min_ons(building: [Load], choices: [Small; 5]) -> List<Load> {
  List.filled_by(5, i => Load { ..building[i], min_on: min_ons[choices[i]] })
}

// The file that lists these loads. It only has the optional columns that they use.
pub fn loads_file(building: [Load]) -> Text {
  has_cells = building.any(load => (load.catch_up_percent else load.catch_up_minutes) is not none)
  has_min_on = building.any(load => load.min_on is not none)
  var file: Text = header
  if has_cells { file.add(",catch_up_percent,catch_up_minutes") }
  if has_min_on { file.add(",min_on_minutes") }
  for load in building {
    file.add("\n{load.name},{load.rating},{load.priority},{load.min_off},{load.is_critical}")
    if has_cells {
      file.add(",{cell(load.catch_up_percent)},{cell(load.catch_up_minutes)}")
    }

    if has_min_on { file.add(",{cell(load.min_on)}") }
  }

  file
}

fn cell(value: Int?) -> Text {
  if value is some(number) { "{number}" } else { "" }
}
