test season_line {
  0      => "High water: the black river is rich for 3:00."
  59     => "High water: the black river is rich for 3:00."
  60     => "High water: the black river is rich for 2:59."
  1140   => "High water: the black river is rich for 2:41."
  10_799 => "High water: the black river is rich for 0:01."
  10_800 => "Low water: the brown river is rich for 3:00."
  21_599 => "Low water: the brown river is rich for 0:01."
  21_600 => "High water: the black river is rich for 3:00."
}
