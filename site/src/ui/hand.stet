// The tool that the viewer holds, and the drags that are scattering fruit.
import shading { Vec2 }
import ./tools { Tool }

// Dragging drops another handful of fruit each time that the pointer has gone this far.
const scatter_spacing: F32 = 9

// A mouse, a pen and each finger that's down have their own.
pub type PointerId = Int

pub type Hand { pub readonly tool: Tool = :fruit, last_drop: Vec2? = none }

pub fn Hand.new() -> Hand { Hand {} }

pub fn Hand.choose(edit self, tool: Tool) { @tool = tool }

pub fn Hand.press(edit self, _pointer: PointerId, at: Vec2) {
  if @tool == :fruit { @last_drop = at }
}

// Returns whether another handful should fall here.
pub fn Hand.drag(edit self, _pointer: PointerId, at: Vec2) -> Bool {
  claim if result { @tool == :fruit }

  last = @last_drop else return false
  if (at - last).length() <= scatter_spacing { return false }
  @last_drop = at
  true
}

pub fn Hand.release(edit self, _pointer: PointerId) { @last_drop = none }
