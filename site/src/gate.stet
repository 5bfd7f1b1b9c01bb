// Which of the presses and moves on the picture reach the hand, and where in the world they land.
import shading { vec2 }
import ./display { Display }
import ./framing { Framing }
import ./hand { Spot, Tool, Touch }

// A finger slips as it taps. It takes more pixels than these to make a drag.
const slip_pixels = 16.0

// The second half of a double click comes within this long of the first.
const double_click_milliseconds = 500.0

// A pen counts as a mouse.
pub type Source = mouse(id: Int) | finger(id: Int) | keyboard

// A place in pixels, from the top left corner of a picture of this size.
pub data Point { x: F64, y: F64, width: F64, height: F64 }

fn Point.spot(self) -> Spot {
  size = vec2(F32(max(@width, 1.0)), F32(max(@height, 1.0)))
  framing = Framing(size.x / size.y)
  place = framing.from_uv(vec2(F32(@x), F32(@y)) / size)
  Spot { x: F64(place.x), meters: F64(framing.meters(place)) }
}

fn Point.is_slip_from(self, start: Point) -> Bool {
  (across, down) = (@x - start.x, @y - start.y)
  across * across + down * down <= slip_pixels * slip_pixels
}

data Press { source: Source, start: Point }

// `fingers` has all that are on the picture, even if their presses were ignored. `clicked_at` is
// when the latest click or tap ended anywhere on the page, unless a key has come since, and
// `uncovered_at` is when one last closed something in front of the picture. Times are in
// milliseconds, and are those at which things happened, since a pick can keep the page busy for
// longer than a double click takes.
pub type Gate {
  held: Press? = none,
  fingers: Set<Int> = Set(),
  clicked_at: F64? = none,
  uncovered_at: F64? = none,
  pub readonly display: Display = :seeking_gpu,
}
  // No press outlasts the picture.
  claim @held is none or @display is :showing(_)

pub fn Gate.new() -> Gate { Gate {} }

// While one source is down, any other is ignored, or the line would zigzag between the two.
fn Gate.is_open_to(self, source: Source) -> Bool { @held is none or @held?.source == source }

// A press that's under way ends if the picture goes.
pub fn Gate.set_display(edit self, display: Display) -> Touch? {
  @display = display
  if display is :showing(_) { none } else { @held.take().map(_ => Touch.lift) }
}

pub fn Gate.hear_click(edit self, time: F64) { @clicked_at = time }

pub fn Gate.hear_key(edit self) { @clicked_at = none }

// Something in front of the picture has closed. If a click closed it, a second may be on its way.
pub fn Gate.uncover(edit self) {
  if @clicked_at is some(time) { @uncovered_at = time }
}

pub fn Gate.press(edit self, source: Source, point: Point, time: F64, tool: Tool) -> Touch? {
  // Two fingers never draw.
  claim if source is :finger(id) and tool.draws() and (old @fingers).any(other => other != id) {
    result == (if (old @held)?.source is some(:finger(_)) { Touch.take_back } else { none })
      and @held?.source is not some(:finger(_))
  }

  if source is :finger(id) {
    @fingers.add(id)
    if tool.draws() and @fingers.any(other => other != id) { return @take_back_from_finger() }
  }

  if not @display.has_picture_at(time) or not @is_open_to(source) { return none }
  if source != :keyboard and @uncovered_at is some(click) {
    if time < click + double_click_milliseconds { return none }
  }

  @held = Press { source, start: point }
  Touch.press(point.spot())
}

fn Gate.take_back_from_finger(edit self) -> Touch? {
  if @held?.source is not some(:finger(_)) { return none }
  @held = none
  Touch.take_back
}

pub fn Gate.move(self, source: Source, point: Point) -> Touch? {
  if not @is_open_to(source) { return none }

  // A finger can't hover, so this one's press was ignored or taken back.
  if source is :finger(_) and @held is none { return none }
  if @held is some(press) and point.is_slip_from(press.start) { return Touch.slip(point.spot()) }
  Touch.move(point.spot())
}

pub fn Gate.lift(edit self, source: Source) -> Touch? { @release(source, :lift) }

pub fn Gate.leave(edit self, source: Source) -> Touch? { @release(source, :leave) }

pub fn Gate.leave_all(edit self) -> Touch? {
  @fingers.clear()
  @leave(try @held?.source)
}

fn Gate.release(edit self, source: Source, touch: Touch) -> Touch? {
  if source is :finger(id) { @fingers.swap_remove(id) }
  if not @is_open_to(source) { return none }
  @held = none
  touch
}
