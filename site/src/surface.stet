// The canvas, which hears the pointer, and the keys that stand in for one.
import browser
import page
import shading { vec2 }
import ./framing { Framing }
import ./hand { Spot, Touch }
import ./inbox
import ./toolbar

type Source = pointer(id: Int) | keyboard

// Where the keys are pointing, in hundredths of the canvas from its top left corner.
data Marker { across: Int = 50, down: Int = 30 }

const marker_step = 2

pub var canvas: HTMLCanvasElement? = none

// While one source is down, any other is ignored, or the line would zigzag between the two.
var pressed_by: Source? = none

var marker = Marker {}
pub var is_using_keys = false

fn hear(source: Source, touch: Touch) {
  if @pressed_by is some(other) and other != source { return }
  match touch {
    :press(_) => (@pressed_by, @is_using_keys) = (source, source == :keyboard)
    :lift | :leave => @pressed_by = none
    :move(_) => {}
  }

  inbox.send(:touch(touch))
}

// Leaving the page ends a stroke, though the browser reports no lift.
task hear_page_close {
  loop {
    await Window.wait_for(["pagehide"])
    if @pressed_by is some(source) { hear(source, :leave) }
  }
}

fn hear_key_down(event: KeyEvent) {
  if event.ctrl or event.alt or event.meta { return }
  match event.key {
    "ArrowLeft" => move_marker(-marker_step, 0)
    "ArrowRight" => move_marker(marker_step, 0)
    "ArrowUp" => move_marker(0, -marker_step)
    "ArrowDown" => move_marker(0, marker_step)
    " " | "Enter" => if not event.repeat { hear(:keyboard, :press(spot_under_marker())) }
    else => return
  }

  event.prevent_default()
}

fn hear_key_up(event: KeyEvent) {
  if event.key is " " | "Enter" { hear(:keyboard, :lift) }

  // The Tab that brought the focus comes up here. A click brings it too, but needs no marker.
  if event.key == "Tab" { move_marker(0, 0) }
}

fn put_marker_away() {
  @is_using_keys = false
  hear(:keyboard, :leave)
}

fn move_marker(across: Int, down: Int) {
  @marker.across = (@marker.across + across).clamp(0, 100)
  @marker.down = (@marker.down + down).clamp(0, 100)
  @is_using_keys = true
  hear(:keyboard, :move(spot_under_marker()))
}

fn spot_under_marker() -> Spot {
  box = page.rect("canvas") else panic("only the canvas hears these keys")
  (x, y) = (box.width * F64(@marker.across) / 100, box.height * F64(@marker.down) / 100)
  spot_at(x, y, box.width, box.height)
}

fn spot_under(event: PointerEvent) -> Spot { spot_at(event.x, event.y, event.width, event.height) }

fn spot_at(x: F64, y: F64, width: F64, height: F64) -> Spot {
  size = vec2(F32(max(width, 1.0)), F32(max(height, 1.0)))
  framing = Framing(size.x / size.y)
  place = framing.from_uv(vec2(F32(x), F32(y)) / size)
  Spot { x: F64(place.x), meters: F64(framing.meters(place)) }
}

pub view Surface() {
  <canvas
    role="application"
    tabindex="0"
    aria-label="A mountain range in profile. Wind blows from the left, through clouds that stand still."
    on.mount={@canvas = element}
    on.pointerdown={if event.button == 0 { hear(:pointer(event.id), :press(spot_under(event))) }}
    on.pointermove={hear(:pointer(event.id), :move(spot_under(event)))}
    on.pointerup={hear(:pointer(event.id), :lift)}
    on.pointercancel={hear(:pointer(event.id), :leave)}
    on.pointerleave={hear(:pointer(event.id), :leave)}
    on.keydown={hear_key_down(event)}
    on.keyup={hear_key_up(event)}
    on.blur={put_marker_away()}
  ></canvas>
  if @is_using_keys {
    <div
      class="marker"
      class.wide={toolbar.tool == :look}
      style.left="{@marker.across}%"
      style.top="{@marker.down}%"
    ></div>
  }
}
