// The building's loads, as the facility manager describes them.
part loads/file, loads/headings, loads/names

// Exact to the watt. The bound of a gigawatt is only there to keep sums of energy from overflowing.
pub type Kilowatts = Decimal(3)
  where 0 < it <= 1_000_000, "must be above 0 and at most 1,000,000 kW"

pub type Minutes = Int where it >= 0, "can't be negative"

pub type Percent = Int where 0 <= it <= 100

pub type Wait = Int where 1 <= it <= 10_080

pub type Name = Text where not it.is_blank() and not printed_name(it).is_blank(), "can't be blank"

pub data Load {
  name: Name,
  rating: Kilowatts,
  priority: Int,  // The lowest is shed first.
  min_off: Minutes,
  is_critical: Bool,
  catch_up_percent: Percent? = none,
  catch_up_minutes: Wait? = none,  // How long owed energy can wait, or none for forever.
  min_on: Minutes? = none,
}

// How much of its deferred energy a load comes to owe. A blank cell is 0.
pub fn Load.catch_up_percent_or_zero(self) -> Percent { @catch_up_percent else 0 }

// How long a load should stay on after each restore. A blank cell is 0.
pub fn Load.min_on_or_zero(self) -> Minutes { @min_on else 0 }

// Whether `demands` has an entry for each load, in watts, from nothing up to its rating.
pub spec fn are_within_ratings(demands: [Int], loads: [Load]) -> Bool {
  demands.size == loads.size and every i, load in loads { 0 <= demands[i] <= load.rating.units }
}
