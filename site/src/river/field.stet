// A number for each square of the river. The squares are one unit wide.
import shading { Vec2, mix, vec2 }
import ./channel { breadth, length }

pub const cell_count = length * breadth

// The values come in rows from the top.
pub data Field { values: List<F32> } where values.size == cell_count

pub fn Field.of(value_at: fn(Vec2) -> F32) -> Field {
  Field { values: List.filled_by(cell_count, cell => value_at(center_of(cell))) }
}

pub fn center_of(cell: Int) -> Vec2 { vec2(F32(cell % length) + 0.5, F32(cell / length) + 0.5) }

// Blends the four nearest squares. Past an edge, it's the value at that edge.
pub fn Field.at(self, place: Vec2) -> F32 {
  (x, y) = ((place.x - 0.5).clamp(0, length - 1), (place.y - 0.5).clamp(0, breadth - 1))
  (column, row) = (x.to_int_clamped(0, length - 2), y.to_int_clamped(0, breadth - 2))
  cell = row * length + column
  above = mix(@values[cell], @values[cell + 1], x - F32(column))
  below = mix(@values[cell + length], @values[cell + length + 1], x - F32(column))
  mix(above, below, y - F32(row))
}

// The same from the sixteen nearest squares, along Catmull-Rom curves. It blurs far less, and may
// overshoot a little.
pub fn Field.sharply_at(self, place: Vec2) -> F32 {
  (x, y) = ((place.x - 0.5).clamp(1, length - 2), (place.y - 0.5).clamp(1, breadth - 2))
  (column, row) = (x.to_int_clamped(1, length - 3), y.to_int_clamped(1, breadth - 3))
  (cell, across) = (row * length + column, x - F32(column))
  curve(
    @along_row(cell - length, across),
    @along_row(cell, across),
    @along_row(cell + length, across),
    @along_row(cell + 2 * length, across),
    y - F32(row),
  )
}

fn Field.along_row(self, cell: Int, t: F32) -> F32 {
  curve(@values[cell - 1], @values[cell], @values[cell + 1], @values[cell + 2], t)
}

// Goes from b to c as t goes from 0 to 1.
fn curve(a: F32, b: F32, c: F32, d: F32, t: F32) -> F32 {
  b + 0.5 * t * (c - a + t * (2 * a - 5 * b + 4 * c - d + t * (3 * (b - c) + d - a)))
}

// Replaces each value that's within a square around `center` with `changed(place, value)`.
pub fn Field.change_around(edit self, center: Vec2, reach: F32, changed: fn(Vec2, F32) -> F32) {
  (top, bottom) = (center.y - reach, center.y + reach + 1)
  (left, right) = (center.x - reach, center.x + reach + 1)
  for row in top.to_int_clamped(0, breadth)..bottom.to_int_clamped(0, breadth) {
    for column in left.to_int_clamped(0, length)..right.to_int_clamped(0, length) {
      cell = row * length + column
      @values[cell] = changed(vec2(F32(column) + 0.5, F32(row) + 0.5), @values[cell])
    }
  }
}

test "a field blends between squares, and holds its value past the edges" {
  field = Field.of(at => at.x + at.y * 1000)
  expect field.at(vec2(20.25, 7.0)) == 7020.25 and field.sharply_at(vec2(20.25, 7.0)) == 7020.25
  expect field.at(vec2(-9, -9)) == 500.5 and field.at(vec2(999, 999)) == 89659.5
}
