import shading { vec2 }

test "a drag scatters a handful every 9 units, from its press until it's let go" {
  var hand = Hand()
  expect not hand.drag(1, vec2(50, 30))
  hand.press(1, vec2(0, 30))
  for (x, is_dropped) in [(8.9, false), (9.1, true), (18.0, false), (18.2, true)] {
    expect hand.drag(1, vec2(F32(x), 30)) == is_dropped
  }

  hand.release(1)
  expect not hand.drag(1, vec2(50, 30))
}

type Finger = Int where 1 <= it <= 3
type Gesture = press(Finger, u8) | drag(Finger, u8) | release(Finger) | choose(Tool)

// Where one finger scatters fruit. If it's alone, the others' gestures are left out.
fn scattered_by(finger: Finger, gestures: [Gesture], is_alone: Bool) -> List<u8> {
  var hand = Hand(), places = List<u8>()
  for gesture in gestures {
    match gesture {
      :press(other, _) | :drag(other, _) | :release(other) if is_alone and other != finger =>
        continue
      :press(one, x) => hand.press(one, vec2(F32(x), 30))
      :drag(one, x) => if hand.drag(one, vec2(F32(x), 30)) and one == finger { places.push(x) }
      :release(one) => hand.release(one)
      :choose(tool) => hand.choose(tool)
    }
  }

  places
}

test "each finger scatters just what it would if it were alone" (gestures: List<Gesture>) {
  for finger in 1..=3 {
    expect scattered_by(finger, gestures, false) == scattered_by(finger, gestures, true)
  }
}
