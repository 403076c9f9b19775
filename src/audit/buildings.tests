// Makes the buildings whose reports are audited, from generated choices.
import ../helpers { header }
import ../loads { Kilowatts, Load, Minutes, Percent, Wait }

pub const load_count = 5

// Few values, so that priorities tie. It also picks from the lists below.
pub type Small = Int where 0 <= it <= 4

// A percent of 1 often rounds down to nothing, and the longest times outlast the period.
const percents: List<Percent?> = [none, 1, 33, 90, 100]
const waits: List<Wait?> = [none, 1, 7, 45, 10_080]
const min_ons: List<Minutes?> = [none, 2, 8, 30, 600]

pub data Sketch {
  size: Small,
  priority: Small,
  min_off: Small,
  is_critical: Bool,
  percent: Small,
  wait: Small,
  min_on: Small,
}

pub type LimitPercent = Int where 10 <= it <= 80

// The choices for one building, which can be made with more or fewer of the optional columns.
pub data Plan { sketches: [Sketch; load_count], limit_percent: LimitPercent }

// In watts, as a share of all the loads' ratings.
pub fn Plan.limit(self) -> Int {
  @plain().sum(load => load.rating.units) * @limit_percent / 100
}

pub fn Plan.plain(self) -> List<Load> {
  List.filled_by(load_count, i => Load {
    name: "{i}",
    rating: Kilowatts(10 + @sketches[i].size * 20),
    priority: @sketches[i].priority,
    min_off: @sketches[i].min_off * 10,
    is_critical: @sketches[i].is_critical,
  })
}

pub fn Plan.with_catch_up(self) -> List<Load> {
  building = @plain()
  List.filled_by(load_count, i => Load {
    ..building[i],
    catch_up_percent: percents[@sketches[i].percent],
    catch_up_minutes: waits[@sketches[i].wait],
  })
}

pub fn Plan.with_catch_up_and_min_on(self) -> List<Load> {
  building = @with_catch_up()
  List.filled_by(load_count, i => Load { ..building[i], min_on: min_ons[@sketches[i].min_on] })
}

// The file that lists these loads. It only has the optional columns that they use.
pub fn loads_file(building: [Load]) -> Text {
  has_cells = building.any(load => (load.catch_up_percent else load.catch_up_minutes) is not none)
  has_min_on = building.any(load => load.min_on is not none)
  var file: Text = header
  if has_cells { file.add(",catch_up_percent,catch_up_minutes") }
  if has_min_on { file.add(",min_on_minutes") }
  for load in building {
    file.add("\n{load.name},{load.rating},{load.priority},{load.min_off},{load.is_critical}")
    if has_cells {
      file.add(",{cell(load.catch_up_percent)},{cell(load.catch_up_minutes)}")
    }

    if has_min_on { file.add(",{cell(load.min_on)}") }
  }

  file
}

fn cell(value: Int?) -> Text {
  if value is some(number) { "{number}" } else { "" }
}
