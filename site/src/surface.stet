// The canvas, which hears the pointer.
import browser
import shading { vec2 }
import ./framing { Framing }
import ./hand { Spot, Touch }

pub var canvas: HTMLCanvasElement? = none

// These wait for the next frame, so that even the quickest tap counts.
var touches: List<Touch> = []

// The pointer that's down. A second finger is ignored, or the line would zigzag between the two.
var pressed_id: Int? = none

pub fn take_touches() -> List<Touch> { replace(edit @touches, []) }

fn hear(event: PointerEvent, touch: Touch) {
  if @pressed_id is some(id) and id != event.id { return }
  match touch {
    :press(_) => @pressed_id = event.id
    :lift | :leave => @pressed_id = none
    :move(_) => {}
  }

  @touches.push(touch)
}

fn spot_under(event: PointerEvent) -> Spot {
  size = vec2(F32(max(event.width, 1.0)), F32(max(event.height, 1.0)))
  framing = Framing(size.x / size.y)
  place = framing.from_uv(vec2(F32(event.x), F32(event.y)) / size)
  Spot { x: F64(place.x), meters: F64(framing.meters(place)) }
}

pub view Surface() {
  <canvas
    role="img"
    aria-label="A mountain range in profile. Wind blows from the left, through clouds that stand still."
    on.mount={@canvas = element}
    on.pointerdown={if event.button == 0 { hear(event, :press(spot_under(event))) }}
    on.pointermove={hear(event, :move(spot_under(event)))}
    on.pointerup={hear(event, :lift)}
    on.pointercancel={hear(event, :leave)}
    on.pointerleave={hear(event, :leave)}
  ></canvas>
}
