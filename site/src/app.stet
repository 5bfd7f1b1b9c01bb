// The page: it passes touches to the world, moves it on, and draws it on each frame.
import browser
import gpu
import graphics
import shading { vec2 }
import ./framing { Framing }
import ./hand { Hand, Spot, Touch }
import ./picture/picture
import ./weather { gale }
import ./world { World }

var screen: HTMLCanvasElement? = none
var has_gpu: Bool? = none

// These wait for the next frame, so that even the quickest tap counts.
var touches: List<Touch> = []

fn spot_under(event: PointerEvent) -> Spot {
  size = vec2(F32(max(event.width, 1.0)), F32(max(event.height, 1.0)))
  framing = Framing(size.x / size.y)
  place = framing.from_uv(vec2(F32(event.x), F32(event.y)) / size)
  Spot { x: F64(place.x), meters: F64(framing.meters(place)) }
}

// A browser may take its GPU away, as after a long sleep, and then have none for a while.
task find_gpu {
  loop {
    @has_gpu = await gpu.start()
    if @has_gpu == true {
      await gpu.lost()
      @has_gpu = none
    }

    await sleep(2s)
  }
}

task play {
  var world = World(:summit, gale), hand = Hand()
  var last_frame = await Window.next_frame()
  loop {
    now = await Window.next_frame()

    // A hidden tab gets no frames, so the gap is limited.
    seconds = min(now - last_frame, 100.0) / 1000.0
    last_frame = now
    for touch in replace(edit @touches, []) { hand.follow(touch, edit world) }
    if @has_gpu != true { continue }
    canvas = @screen else continue

    graphics.resize_to_display(canvas, most_pixels: 2_500_000)
    framing = Framing(F32(canvas.width) / F32(max(canvas.height, 1)))
    world.advance(seconds)
    picture.draw(world, framing, canvas)
  }
}

view Page() {
  <main>
    <canvas
      role="img"
      aria-label="A mountain range in profile, with the wind blowing from the left."
      on.mount={@screen = element}
      on.pointerdown={if event.button == 0 { @touches.push(:press(spot_under(event))) }}
      on.pointermove={@touches.push(:move(spot_under(event)))}
      on.pointerup={@touches.push(:lift)}
      on.pointercancel={@touches.push(:lift)}
    ></canvas>
    if @has_gpu == false { <p>"This page needs WebGPU."</p> }
  </main>
}
