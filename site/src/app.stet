// The page: it moves the world on, and draws it on each frame.
import browser
import gpu
import graphics
import ./framing { Framing }
import ./picture/picture
import ./weather { gale }
import ./world { World }

var screen: HTMLCanvasElement? = none
var has_gpu: Bool? = none

// A browser may take its GPU away, as after a long sleep, and then have none for a while.
task find_gpu {
  loop {
    @has_gpu = await gpu.start()
    if @has_gpu == true {
      await gpu.lost()
      @has_gpu = none
    }

    await sleep(2s)
  }
}

task play {
  var world = World(:summit, gale)
  var last_frame = await Window.next_frame()
  loop {
    now = await Window.next_frame()

    // A hidden tab gets no frames, so the gap is limited.
    seconds = min(now - last_frame, 100.0) / 1000.0
    last_frame = now
    if @has_gpu != true { continue }
    canvas = @screen else continue

    graphics.resize_to_display(canvas, most_pixels: 2_500_000)
    framing = Framing(F32(canvas.width) / F32(max(canvas.height, 1)))
    world.advance(seconds)
    picture.draw(world, framing, canvas)
  }
}

view Page() {
  <main>
    <canvas
      role="img"
      aria-label="A mountain range in profile, with the wind blowing from the left."
      on.mount={@screen = element}
    ></canvas>
    if @has_gpu == false { <p>"This page needs WebGPU."</p> }
  </main>
}
