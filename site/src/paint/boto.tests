import ../river/river { River }
import ../river/surface { Surface }

test "a dolphin that's penned in fades from sight over seconds, and so does the fright that it gives" {
  var river = River(1), surface = Surface(), dolphin = Dolphin { due_in: 0 }
  for at in [vec2(104, 46), vec2(119, 53), vec2(128, 38)] { expect river.raise_sandbar(at) }
  for _ in 0..10 { river.step(0.2) }

  // How much of the water it hides at its middle, and how hard a fish beside it flees.
  var opacities = List<F32>(), frights = List<F32>()
  while dolphin.is_here() {
    opacities.push(color_at(dolphin, dolphin.at, 0, 0).a)
    frights.push(dolphin.fright_at(dolphin.at).length())
    dolphin.step(river, edit surface, 1.0 / 60.0)
  }

  last = opacities.size - 1
  expect 50 * 60 < last < 60 * 60 and opacities[last] < 0.01 and frights[last] < 0.1
  expect opacities[last - 2 * 60] > 0.1 and frights[last - 5 * 60] == 26
  expect every k in 0..last { (opacities[k + 1] - opacities[k]).abs() < 0.02 }
}
