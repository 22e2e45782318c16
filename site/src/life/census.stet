// Counts of the fish, by the water that they're at home in.
import ../rules/grades { Grade }

pub table Home | title: Str {
  black        | "black"
  mixed        | "mixed"
  brown        | "brown"
}

pub fn home_of(tolerance: Grade) -> Home {
  if tolerance <= 2 { :black } else if tolerance <= 5 { :mixed } else { :brown }
}

// The river that more than half of these fish are at home in, if there is one.
pub fn shared_river(tolerances: [Grade]) -> Home? {
  [Home.black, Home.brown].first_where(river => 2 * count_in(tolerances, river) > tolerances.size)
}

pub fn count_in(tolerances: [Grade], home: Home) -> Size {
  tolerances.count(tolerance => home_of(tolerance) == home)
}

expect Home.all.map(home => count_in([0, 2, 3, 5, 5, 6], home)) == [2, 3, 1]
expect shared_river([8, 8, 7, 6, 8, 8, 5, 0, 0, 0]) == :brown
expect shared_river([8, 8, 7, 6, 8, 5, 5, 0, 0, 0]) is none
