import ../rules/body { starved_to }

test season_line {
  0      => "High water: the black river is rich for 3:00."
  59     => "High water: the black river is rich for 3:00."
  60     => "High water: the black river is rich for 2:59."
  1140   => "High water: the black river is rich for 2:41."
  10_799 => "High water: the black river is rich for 0:01."
  10_800 => "Low water: the brown river is rich for 3:00."
  21_599 => "Low water: the brown river is rich for 0:01."
  21_600 => "High water: the black river is rich for 3:00."
}

test "after a season's last step, and no other, a message counts the fish with 600 or more" {
  bodies = [starved_to(600, 0), starved_to(599, 8), Body(4)]
  expect season_report(10_800, bodies) == "High water is over. 2 of 3 fish came through well fed."
  expect season_report(21_600, bodies) == "Low water is over. 2 of 3 fish came through well fed."
  expect season_report(each(1, 30, 10_799, 10_801, 21_599), bodies) is none
}
