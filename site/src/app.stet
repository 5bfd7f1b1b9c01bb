// The page: it passes touches to the world, moves it on, and draws it on each frame.
import browser
import gpu
import graphics
import ./hand { Hand }
import ./picture/picture
import ./surface { Surface }
import ./toolbar { Toolbar }
import ./world { World }

var has_gpu: Bool? = none

// A browser may take its GPU away, as after a long sleep, and then have none for a while.
task find_gpu {
  loop {
    @has_gpu = await gpu.start()
    if @has_gpu == true {
      await gpu.lost()
      @has_gpu = none
    }

    await sleep(2s)
  }
}

task play {
  var world = World(:summit), hand = Hand()
  var last_frame = await Window.next_frame()
  loop {
    now = await Window.next_frame()

    // A hidden tab gets no frames, so the gap is limited.
    seconds = min(now - last_frame, 100.0) / 1000.0
    last_frame = now
    obey_controls(edit world, edit hand)
    if @has_gpu != true { continue }
    canvas = surface.canvas else continue

    if not toolbar.is_paused {
      hand.hold(seconds, edit world)
      world.advance(seconds)
    }

    graphics.resize_to_display(canvas, most_pixels: 2_500_000)
    picture.draw(world, hand, canvas)
  }
}

fn obey_controls(edit world: World, edit hand: Hand) {
  if toolbar.take_chosen_scene() is some(scene) { world.weather.change_to(scene) }
  world.weather.wind = toolbar.wind
  hand.tool = toolbar.tool
  for touch in surface.take_touches() { hand.follow(touch, edit world) }
}

view Page() {
  <main class="dark">
    <Surface/>
    <header>
      <hgroup>
        <h1>"The Cloud That Stays"</h1>
        <p>"It forms where the air rises, and melts where it sinks."</p>
      </hgroup>
    </header>
    <Toolbar/>
    if @has_gpu == false { <p class="needs-gpu">"This page needs WebGPU."</p> }
  </main>
}
