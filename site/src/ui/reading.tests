// Checks a line of the card as a viewer would, from its words alone.

// Whether the line keeps to the rule for crossing: a course is worth more than any strain that it's
// set against, and what was passed up is worth no more, unless the fish was too tired.
pub fn adds_up(line: Str) -> Bool {
  (gains, some(rest)) = line.cut_text(", against strain ") else return true
  (worth, cost) = (sum_of(gains), sum_of(rest))
  if line.starts_with("Its course: ") { return cost == 0 or worth > cost }
  worth <= cost or line.ends_with(" (too tired).")
}

fn sum_of(words: Str) -> Int {
  words.replace(".", "").words().list().filter_map(word => word.to_int()).sum()
}

test adds_up {
  "Its course: food 3 + company 25 + relief 5, against strain 32." => true
  "Its course: food 3 + company 29, against strain 32."            => false
  "Passed up: food 3 + company 29, against strain 32."             => true
  "Passed up: food 4 + company 29, against strain 32."             => false
  "Passed up: food 4 + company 29, against strain 32 (too tired)." => true
}
