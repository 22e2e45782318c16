// The page's state: the world, and what the viewer is doing to it.
import shading { Vec2 }
import widgets/toasts
import ../life/species { Species }
import ../paint/marks { Mark }
import ../river/channel
import ../rules/ledger { FishId }
import ../viewport { Viewport }
import ../world { World }
import ./almanac
import ./hand { Hand, PointerId }
import ./messages { Message }
import ./portrait
import ./roster
import ./tools { Tool }

pub var world = World(Random.below(1_000_000))
pub var is_paused = false
pub var is_hurried = false
pub var followed: FishId? = none

var hand = Hand()

pub live tool = @hand.tool
pub live followed_portrait = @followed.map(id => portrait.of(id, @world))
pub live season_line = almanac.season_line(@world.steps)
pub live pastures = @world.ledger.pastures
pub live shoal_rows = roster.rows(@world)
pub live tolerances = @world.ledger.bodies.map(body => body.tolerance)

// Where the pointer or the arrow keys have left the viewer's hand.
var aim: Vec2? = none

fn tell(due: Message?) {
  if due is some(message) { toasts.show(message.words, duration: message.duration) }
}

pub fn choose(tool: Tool) { @hand.choose(tool) }

pub fn follow_hungriest(species: Species) {
  @followed = roster.hungriest(species, @world.ledger.bodies)
}

pub fn stop_following() { @followed = none }

pub fn feed_followed() {
  id = @followed else return
  tell(messages.after_toss(@world.toss_berry(id)))
}

pub fn toggle_pause() { @is_paused = not @is_paused }

pub fn toggle_hurry() { @is_hurried = not @is_hurried }

// Runs the steps that are due at the usual pace, and returns how many it really took.
pub fn advance(due: Int) -> Int {
  steps = if @is_paused { 0 } else if @is_hurried { due * 3 } else { due }
  homes = @world.shoals.map(shoal => shoal.home)
  for _ in 0..steps {
    @world.step()
    tell(messages.after_step(@world.steps, @world.ledger.bodies))
  }

  for k, shoal in @world.shoals {
    if shoal.home != homes[k] { tell(messages.after_crossing(shoal.species, shoal.home)) }
  }

  steps
}

pub fn press(pointer: PointerId, at: Vec2) {
  @aim = at
  use_tool()
  @hand.press(pointer, at)
}

pub fn move(pointer: PointerId, at: Vec2) {
  @aim = at
  if @hand.drag(pointer, at) { _ = @world.drop_fruit(at) }
}

pub fn release(pointer: PointerId) { @hand.release(pointer) }

pub fn withdraw(pointer: PointerId) {
  @aim = none
  @hand.release(pointer)
}

pub fn nudge(viewport: Viewport, by: Vec2) {
  @aim = viewport.nudged(@aim else channel.size / 2, by)
}

pub fn use_tool() {
  at = @aim else channel.size / 2
  match @tool {
    :fruit => tell(messages.after_drop(@world.drop_fruit(at)))
    :follow => @followed = @world.nearest_fish(at)
    :sandbar => tell(messages.after_sandbar(@world.toggle_sandbar(at), at))
  }
}

// The rings to draw over the world, which show what a press would do and which fish is followed.
pub fn marks() -> List<Mark> {
  var rings = List<Mark>()
  if @aim is some(at) { rings.push(tools.mark_for(@tool, at, @world)) }
  if @followed is some(id) { rings.push(Mark { at: @world.fish(id).at, radius: 2.6 }) }
  rings
}
