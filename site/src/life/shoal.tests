import ../rules/body { Energy }
import ../rules/grades { Side, black, brown }
import ../rules/ledger { ledger_of }
import ../rules/pastures { Stock }
import ./haunts { Crossing }

// The tetras, whose ids are 0 to 27, at home in the black river.
fn tetras() -> (Shoal, Ledger) {
  ledger = Ledger(List.filled(shoal_size, black))
  (Shoal(:tetras, vec2(70, 28), ledger, 1), ledger)
}

fn afloat_at(at: Vec2, energy: Size, edit ledger: Ledger) -> Fruit {
  Fruit { id: ledger.drop_fruit(energy), kind: :acai, at, age: 1 }
}

test "a fish takes one bite at its beat, from a fruit that has landed within its reach" {
  var (shoal, ledger) = tetras(), surface = Surface()
  at = shoal.fish[0].at
  falling = Fruit { ..afloat_at(at, 500, edit ledger), age: 0.4 }
  fruit = [
    falling,
    afloat_at(at + vec2(0, 2.5), 500, edit ledger),
    afloat_at(at + vec2(0, 2.3), 500, edit ledger),
    afloat_at(at, 500, edit ledger),
  ]

  shoal.eat(edit ledger, edit surface, fruit, 30)
  expect ledger.fruit.values() == [500, 500, 380, 500] and ledger.bodies[0].energy == 1220
  for step in 31..60 { shoal.eat(edit ledger, edit surface, fruit, step) }
  expect ledger.bodies[0].energy == 1220
}

// A fruit stays on the water until the end of the step in which another shoal finishes it.
test "a fruit that has just been finished doesn't keep a fish from the one beside it" {
  var (shoal, ledger) = tetras(), surface = Surface()
  at = shoal.fish[0].at
  fruit = [afloat_at(at, 100, edit ledger), afloat_at(at, 500, edit ledger)]
  expect ledger.bite(1, fruit[0].id) == 100
  shoal.eat(edit ledger, edit surface, fruit, 30)
  expect ledger.bodies[0].from_fruit == 120
}

test "in any 30 steps each fish has one beat, in the water that it's in" {
  (river, first) = (River(1), each(0, 1, 29, 1_000_003))
  var ledger = Ledger(List.filled(shoal_size, black))
  var shoal = Shoal(:tetras, vec2(70, 44), ledger, 1)
  for step in first..first + 30 {
    shoal.soak_and_plan(edit ledger, [], ledger.pastures, river, step)
  }

  // The shoal lies across the seam. A beat costs 3, and the strain.
  waters = shoal.fish.map(fish => river.grade_at(fish.at))
  expect waters.has(0) and waters.has(8)
  expect ledger.bodies.map(body => 1100 - body.energy)
    == waters.map(water => [3, 3, 5, 11, 21, 35, 53, 75, 101][water])
}

// A stroke is judged by the water at its end, so a long one could hop over water that isn't worth
// it.
test "however hard it's pressed, a fish swims no faster than 17 units a second, or 8 if it's spent" {
  (is_spent, top_speed) = each((false, F32(17)), (true, F32(8)))
  var (shoal, ledger) = tetras(), fastest: F32 = 0
  for id in 0..shoal_size {
    for _ in 0..if is_spent { 11 } else { 0 } { ledger.soak(id, brown) }
  }

  river = River(1)
  for _ in 0..60 {
    dolphin = Dolphin { at: shoal.fish[0].at + vec2(6, 0), whereabouts: :visiting(0) }
    shoal.swim(ledger, [], dolphin, river, 1.0 / 60.0)
    for fish in shoal.fish { fastest = max(fastest, fish.heading.length() * fish.speed) }
  }

  expect top_speed - 1 < fastest <= top_speed
}

type Downstream = Int where 40 <= it <= 130
type Across = Int where 20 <= it <= 70

// A shoal in a river with a straight seam and no fruit, which is visiting a lee that may lie
// anywhere.
data Visit { tolerance: Grade, lee_x: Downstream, lee_y: Across, leans_to_brown: Bool }

// The fish that are still 25 units or more up or down the river from the lee, after 20 seconds.
// It leaves out those that were lately in the seam, where a fish may refuse the water on both
// sides.
fn Visit.stragglers(self) -> List<FishId> {
  start = vec2(85, if @tolerance <= 4 { 28 } else { 62 })
  var ledger = Ledger(List.filled(shoal_size, @tolerance))
  var shoal = Shoal(:tetras, start, ledger, 1)
  shoal.haunt = Haunt {
    at: vec2(F32(@lee_x), F32(@lee_y)),
    home_x: start.x,
    spread: 11,
    crossing: Crossing {
      to: if @leans_to_brown { :brown } else { :black },
      sandbar_at: vec2(F32(@lee_x) - 20, F32(@lee_y)),
    },
  }

  river = River(1)
  var hemmed_in = Set<FishId>()
  for step in 0..20 * 60 {
    shoal.soak_and_plan(edit ledger, [], ledger.pastures, river, step)
    shoal.swim(ledger, shoal.fish.map(fish => fish.at), Dolphin {}, river, 1.0 / 60.0)
    for fish in shoal.fish {
      if step >= 15 * 60 and grades.is_mixed(river.grade_at(fish.at)) { hemmed_in.add(fish.id) }
    }
  }

  far_off = shoal.fish.filter(fish => (fish.at.x - F32(@lee_x)).abs() >= 25)
  far_off.map(fish => fish.id).filter(id => not hemmed_in.has(id))
}

test "a shoal gathers abreast of a lee, whether or not its fish will go there" (visit: Visit) {
  set_time_limit(2m)
  expect visit.stragglers() == []
}

test "a fish that's heading the wrong way along the bank or the seam turns back" {
  visit = each(
    Visit { tolerance: 0, lee_x: 111, lee_y: 20, leans_to_brown: false },
    Visit { tolerance: 0, lee_x: 42, lee_y: 39, leans_to_brown: true },
  )
  expect visit.stragglers() == []
}

// A river whose first sandbar has had time to stir up its lee.
fn river_with_lee() -> River {
  var river = River(1)
  _ = river.raise_sandbar(vec2(104, 46))
  for _ in 0..150 { river.step(0.2) }
  river
}

test "a place offers the food of its grade, in a lee or out of one" {
  crossing = each<Side?>(none, some(:black), some(:brown))
    .map(to => Crossing { to, sandbar_at: vec2(104, 46) })
  haunt = Haunt { at: vec2(128, 46), home_x: 128, spread: 11, crossing }
  river = river_with_lee()
  places = haunt.places(haunt.at, Pastures { black: 12_000, brown: 0 }, river)
  waters = places.map(place => river.grade_at(place.at))
  expect places.map(place => place.food)
    == waters.map(water => [28, 24, 21, 17, 14, 10, 7, 3, 0][water])
  expect Set.of(waters).size >= if crossing is none { 2 } else { 5 }
}

// The river that a shoal at `x` sets out for within 20 seconds, if the pastures stay as they are.
fn sets_out_for(tolerance: Grade, x: F32, black_stock: Stock, brown_stock: Stock) -> Side? {
  ledger = Ledger(List.filled(shoal_size, tolerance), pastures: Pastures {
    black: black_stock,
    brown: brown_stock,
  })

  var shoal = Shoal(:tetras, vec2(x, if tolerance < 4 { 26 } else { 64 }), ledger, 1)
  river = river_with_lee()
  for _ in 0..20 * 60 {
    shoal.roam(ledger, river, 1.0 / 60.0)
    if shoal.haunt.crossing is some(crossing) { return crossing.to }
  }

  none
}

test sets_out_for {
  8, 110, 9000, 5001 => none
  0, 110, 9000, 5001 => none
  8, 110, 9000, 5000 => some(:black)
  0, 110, 9000, 5000 => none
  0, 110, 5001, 9000 => none
  0, 110, 5000, 9000 => some(:brown)
  8, 110, 5000, 9000 => none
  8, 40, 9000, 5000  => none
}

test "a shoal sets out at once, if it's less than 45 units from a point 20 behind a sandbar" {
  (x, crossing_to) = each<(F32, Side?)>((80, some(:black)), (78, none))
  ledger = Ledger(List.filled(shoal_size, brown), pastures: Pastures { black: 12_000, brown: 0 })
  var shoal = Shoal(:tetras, vec2(x, 64), ledger, 1)
  expect (shoal.center() - vec2(x, 64)).length() < 0.5
  shoal.roam(ledger, river_with_lee(), 1.0 / 60.0)
  expect shoal.haunt.crossing?.to == crossing_to
}

test "a shoal that gets no nearer to the other river thinks again after 75 seconds" {
  (tolerances, river) = (List<Grade>.filled(shoal_size, brown), river_with_lee())
  tempting = Ledger(tolerances, pastures: Pastures { black: 10_000, brown: 6000 })
  even = Ledger(tolerances, pastures: Pastures { black: 6000, brown: 6000 })
  var shoal = Shoal(:tetras, vec2(110, 64), tempting, 1)
  shoal.roam(tempting, river, 1.0 / 60.0)
  for _ in 0..74 * 60 {
    shoal.roam(even, river, 1.0 / 60.0)
    expect shoal.haunt.crossing?.to == :black
  }

  for _ in 0..2 * 60 { shoal.roam(even, river, 1.0 / 60.0) }
  expect shoal.haunt.crossing is none
}

test "a shoal goes on with its crossing when the pastures even out, but not once they're reversed" {
  tolerances: List<Grade> = List.filled(shoal_size, brown)
  river = river_with_lee()
  var shoal = Shoal(:tetras, vec2(110, 64), Ledger(tolerances), 1)
  for (lead, crossing_to) in [
    (4000, some(Side.black)),
    (0, some(:black)),
    (-3999, some(:black)),
    (-4000, none),
  ] {
    ledger = Ledger(tolerances, pastures: Pastures { black: 6000 + lead })
    shoal.roam(ledger, river, 1.0 / 60.0)
    expect shoal.haunt.crossing?.to == crossing_to
  }
}

test "a shoal leaves a badly placed sandbar for a well placed one, and leaves one that sinks" {
  ledger = Ledger(List.filled(shoal_size, brown), pastures: Pastures { black: 12_000, brown: 0 })
  var river = River(1), shoal = Shoal(:tetras, vec2(110, 64), ledger, each(1..=8))
  (bad, good) = (each(vec2(90, 24), vec2(132, 46)), vec2(70, 44))
  presses: List<(Vec2, Vec2?)> = [(bad, bad), (good, good), (good, bad), (bad, none)]
  for (pressed, expected) in presses {
    expect river.sink_sandbar(pressed) or river.raise_sandbar(pressed)
    shoal.roam(ledger, river, 1.0 / 60.0)
    expect shoal.haunt.crossing?.sandbar_at == expected
  }
}

// A tetra's energy after the beat at which it swallows its berry.
fn after_its_berry(energy: Energy, water: Grade, black_stock: Stock) -> Int {
  river = River(1)
  var ledger = ledger_of(black, List.filled(shoal_size, energy), black_stock, 0)
  var shoal = Shoal(:tetras, vec2(70, 28), ledger, 1), surface = Surface()
  at = List
      .filled_by(80, k => vec2(70, 40 + F32(k) / 8))
      .first_where(place => river.grade_at(place) == water)
    else panic("the seam has every grade")
  shoal.fish[0] = Fish(0, at, ledger.bodies[0])
  ledger.toss_berry(0, 0)
  shoal.eat(edit ledger, edit surface, [], 30)
  shoal.soak_and_plan(edit ledger, [], ledger.pastures, river, 30)
  ledger.bodies[0].energy
}

test after_its_berry {
  310, 0, 0      => 407
  310, 0, 12_000 => 419
  310, 3, 12_000 => 399
  900, 0, 12_000 => 997
}

test "a berry is its beat's one bite, and comes before other fruit once it has landed" {
  var (shoal, ledger) = tetras(), surface = Surface()
  fruit = [afloat_at(shoal.fish[0].at, 500, edit ledger)]
  ledger.toss_berry(0, 10)
  for (step, gained, left) in [(30, 120, 380), (60, 220, 380), (90, 340, 260)] {
    shoal.eat(edit ledger, edit surface, fruit, step)
    expect (ledger.bodies[0].from_fruit, ledger.left_in(fruit[0].id)) == (gained, left)
  }
}
