import ./grades { black, brown }

test "a benefit that only equals the strain isn't enough" {
  fish = Body(black)
  expect not is_willing(fish, Prospect { food: 70, company: 28, through: brown }, black, brown)
  expect is_willing(fish, Prospect { food: 70, company: 29, through: brown }, black, brown)
}

test "company that can't draw a fish across the seam can draw it into mixed water" {
  fish = Body(brown)
  expect not is_willing(fish, Prospect { company: 20, through: black }, brown, black)
  expect is_willing(fish, Prospect { company: 20, through: 4 }, brown, 4)
}

test "fruit in a fish's own river is no reason to enter the other one" {
  expect not is_willing(Body(black), Prospect { food: 500, through: black }, black, 3)
}

test "a spent fish stays at home, and can get back there" {
  var fish = Body(black)
  for _ in 0..11 { fish.soak(brown) }
  expect not is_willing(fish, Prospect { food: 500, through: brown }, black, brown)
  expect is_willing(fish, Prospect { through: black }, brown, 7)
}
