// The building's loads, as the facility manager describes them.

// Exact to the watt. The bound of a gigawatt is only there to keep sums of energy from overflowing.
pub type Kilowatts = Decimal(3)
  where 0 < it <= 1_000_000, "must be above 0 and at most 1,000,000 kW"

pub type Minutes = Int where it >= 0, "can't be negative"

pub data Load {
  name: Text,
  rating: Kilowatts,
  priority: Int,  // The lowest is shed first.
  min_off: Minutes,
  is_critical: Bool,
}
