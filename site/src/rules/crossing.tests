import ./grades { black, brown }

test "a benefit that only equals the strain isn't enough" {
  fish = Body(black)
  expect not is_willing(fish, Prospect(black, [brown], food: 70, company: 28), black, brown)
  expect is_willing(fish, Prospect(black, [brown], food: 70, company: 29), black, brown)
}

test "company that can't draw a fish across the seam can draw it into mixed water" {
  fish = Body(brown)
  expect not is_willing(fish, Prospect(brown, [black], company: 20), brown, black)
  expect is_willing(fish, Prospect(brown, [4], company: 20), brown, 4)
}

test "fruit in a fish's own river is no reason to enter the other one" {
  expect not is_willing(Body(black), Prospect(black, [black], food: 500), black, 3)
}

test "a spent fish stays at home, and can get back there" {
  var fish = Body(black)
  for _ in 0..11 { _ = fish.soak(brown, 0) }
  expect not is_willing(fish, Prospect(black, [brown], food: 500), black, brown)
  expect is_willing(fish, Prospect(black, []), brown, 7)
}

test "a course toward brown water is no reason to enter black" {
  prospect = Prospect(2, [1, 2, 2, 3, 4, 4], food: 13, company: 27)
  expect not is_willing(Body(2), prospect, 1, 0)
  expect is_willing(Body(2), prospect, 3, 4)
}

test "the way starts at a fish's tolerance, and relief counts on the other side too" {
  (fish, prospect) = (Body(4), Prospect(4, [0, 0, 0, 0, 0, 0], food: 60))
  expect is_willing(fish, prospect, 3, 2) and is_willing(fish, prospect, 1, 0)
  expect not is_willing(fish, prospect, 5, 6)
  expect is_willing(fish, prospect, 8, 7)
  expect (benefit(fish, prospect, 8, 7), strain(4, 7)) == (18, 8)
}

test "a course through water on both sides counts just as far as it goes on each" {
  (fish, prospect) = (Body(4), Prospect(4, [2, 3, 4, 5, 6, 7], food: 20))
  expect is_willing(fish, prospect, 3, 2) and is_willing(fish, prospect, 6, 7)
  expect not is_willing(fish, prospect, 2, 1) and not is_willing(fish, prospect, 7, 8)
}

test "a fish that leaps for a feast may pass through every grade between" {
  (prospect, here) = (Prospect(0, [8, 8, 8, 8, 8, 8], food: 183, company: 22), each(0..8))
  expect is_willing(Body(0), prospect, here, here + 1)
}
