// Counts of the fish, by the river that they're at home in.
import ../rules/grades { Grade, Side }

// A fish that's at home in mixed water has no river.
pub fn home_of(tolerance: Grade) -> Side? {
  if tolerance <= 2 { :black } else if tolerance <= 5 { none } else { :brown }
}

// What the page calls the water that such a fish is at home in.
pub fn name_of(home: Side?) -> Str { home?.name else "mixed" }

// The river that more than half of these fish are at home in, if there is one.
pub fn shared_river(tolerances: [Grade]) -> Side? {
  [Side.black, Side.brown].first_where(river => 2 * count_in(tolerances, river) > tolerances.size)
}

pub fn count_in(tolerances: [Grade], home: Side?) -> Size {
  tolerances.count(tolerance => home_of(tolerance) == home)
}

// From the blackest water to the brownest.
pub const homes: List<Side?> = [:black, none, :brown]

expect homes.map(home => count_in([0, 2, 3, 5, 5, 6], home)) == [2, 3, 1]
expect shared_river([8, 8, 7, 6, 8, 8, 5, 0, 0, 0]) == :brown
expect shared_river([8, 8, 7, 6, 8, 5, 5, 0, 0, 0]) is none
