// The canvas: whether it has a picture, and what it hears from the pointer and from the keys that
// stand in for one.
import browser
import gpu
import page
import ./gate { Gate, Point, Source }
import ./hand { Tool, Touch }
import ./inbox

// Where the keys are pointing, in hundredths of the canvas from its top left corner.
data Marker { across: Int = 50, down: Int = 30 }

const marker_step = 2

var canvas: HTMLCanvasElement? = none
var gate = Gate()
var marker = Marker {}
pub var is_using_keys = false
pub live lacks_gpu = @gate.display is :no_gpu

fn send(heard: Touch?) {
  if heard is some(touch) { inbox.send(:touch(touch)) }
}

// A browser may take its GPU away, as after a long sleep, and then have none for a while.
task find_gpu {
  loop {
    if await gpu.start() {
      send(@gate.set_display(:blank))
      await gpu.lost()
      send(@gate.set_display(:seeking_gpu))
    } else {
      send(@gate.set_display(:no_gpu))
    }

    await sleep(2s)
  }
}

// Gives the canvas if a frame can be drawn, and counts that frame as drawn.
pub fn begin_frame(time: F64) -> HTMLCanvasElement? {
  if not @gate.display.has_gpu() or @canvas is none { return none }
  send(@gate.set_display(@gate.display.after_frame(time)))
  @canvas
}

// Scenes and "Why?" don't say when they close, or whether by a click or a key. So the page reports
// every click here, and each of the two has a task that waits in `stay_covered` until it goes.
pub fn hear_click(time: F64) { @gate.hear_click(time) }

pub fn stay_covered() {
  document.on_keydown(_ => @gate.hear_key(), capture: true)
  on_exit(() => @gate.uncover())
  await until false
}

fn press(source: Source, point: Point, time: F64, tool: Tool) {
  heard = @gate.press(source, point, time, tool)
  if heard is some(:press(_)) { @is_using_keys = source == :keyboard }
  send(heard)
}

// Leaving the page ends a stroke, though the browser reports no lift.
task hear_page_close {
  loop {
    await Window.wait_for(["pagehide"])
    send(@gate.leave_all())
  }
}

fn hear_key_down(event: KeyEvent, tool: Tool) {
  if event.ctrl or event.alt or event.meta or not @gate.display.has_picture_at(event.time_stamp) {
    return
  }

  match event.key {
    "ArrowLeft" => move_marker(-marker_step, 0)
    "ArrowRight" => move_marker(marker_step, 0)
    "ArrowUp" => move_marker(0, -marker_step)
    "ArrowDown" => move_marker(0, marker_step)
    " " | "Enter" => if not event.repeat {
      press(:keyboard, point_of_marker(), event.time_stamp, tool)
    }
    else => return
  }

  event.prevent_default()
}

fn hear_key_up(event: KeyEvent) {
  if event.key is " " | "Enter" { send(@gate.lift(:keyboard)) }

  // The Tab that brought the focus comes up here. A click brings it too, but needs no marker.
  if event.key == "Tab" and @gate.display.has_picture_at(event.time_stamp) { move_marker(0, 0) }
}

fn put_marker_away() {
  @is_using_keys = false
  send(@gate.leave(:keyboard))
}

fn move_marker(across: Int, down: Int) {
  @marker.across = (@marker.across + across).clamp(0, 100)
  @marker.down = (@marker.down + down).clamp(0, 100)
  @is_using_keys = true
  send(@gate.move(:keyboard, point_of_marker()))
}

fn point_of_marker() -> Point {
  box = page.rect("canvas") else panic("only the canvas hears these keys")
  (x, y) = (box.width * F64(@marker.across) / 100, box.height * F64(@marker.down) / 100)
  Point { x, y, width: box.width, height: box.height }
}

fn point_of(event: PointerEvent) -> Point {
  Point { x: event.x, y: event.y, width: event.width, height: event.height }
}

fn source_of(event: PointerEvent) -> Source {
  if event.touch { :finger(event.id) } else { :mouse(event.id) }
}

pub view Surface(tool: Tool) {
  <canvas
    role="application"
    tabindex="0"
    aria-label="A mountain range in profile. Wind blows from the left, through clouds that stand still."
    on.mount={@canvas = element}
    on.pointerdown={
      if event.button == 0 {
        press(source_of(event), point_of(event), event.time_stamp, tool)
      }
    }
    on.pointermove={send(@gate.move(source_of(event), point_of(event)))}
    on.pointerup={send(@gate.lift(source_of(event)))}
    on.pointercancel={send(@gate.leave(source_of(event)))}
    on.pointerleave={send(@gate.leave(source_of(event)))}
    on.keydown={hear_key_down(event, tool)}
    on.keyup={hear_key_up(event)}
    on.blur={put_marker_away()}
  ></canvas>
  if @is_using_keys {
    <div
      class="marker"
      class.wide={tool == :look}
      style.left="{@marker.across}%"
      style.top="{@marker.down}%"
    ></div>
  }
}
