// A number for each square of the river. The squares are one unit wide.
import shading { Vec2, mix, vec2 }
import ./channel { breadth, length }

pub const cell_count = length * breadth

// The values come in rows from the top.
pub data Field { values: List<F32> }

pub fn Field.of(value_at: fn(Vec2) -> F32) -> Field {
  Field { values: List.filled_by(cell_count, cell => value_at(center_of(cell))) }
}

pub fn center_of(cell: Int) -> Vec2 { vec2(F32(cell % length) + 0.5, F32(cell / length) + 0.5) }

// Blends the four nearest squares. Past an edge, it's the value at that edge.
pub fn Field.at(self, place: Vec2) -> F32 {
  (x, y) = ((place.x - 0.5).clamp(0, length - 1), (place.y - 0.5).clamp(0, breadth - 1))
  (column, row) = (x.to_int_clamped(0, length - 2), y.to_int_clamped(0, breadth - 2))
  cell = row * length + column
  above = mix(@values[cell], @values[cell + 1], x - F32(column))
  below = mix(@values[cell + length], @values[cell + length + 1], x - F32(column))
  mix(above, below, y - F32(row))
}

// Replaces each value that's within a square around `center` with `changed(place, value)`.
pub fn Field.change_around(edit self, center: Vec2, reach: F32, changed: fn(Vec2, F32) -> F32) {
  (top, bottom) = (center.y - reach, center.y + reach + 1)
  (left, right) = (center.x - reach, center.x + reach + 1)
  for row in top.to_int_clamped(0, breadth)..bottom.to_int_clamped(0, breadth) {
    for column in left.to_int_clamped(0, length)..right.to_int_clamped(0, length) {
      cell = row * length + column
      @values[cell] = changed(vec2(F32(column) + 0.5, F32(row) + 0.5), @values[cell])
    }
  }
}

test "a field blends between squares, and holds its value past the edges" {
  field = Field.of(at => at.x + at.y * 1000)
  expect field.at(vec2(20.25, 7.0)) == 7020.25
  expect field.at(vec2(-9, -9)) == 500.5 and field.at(vec2(999, 999)) == 89659.5
}
