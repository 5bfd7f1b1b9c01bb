// The page: it passes touches to the world, moves it on, and draws it on each frame.
import browser
import gpu
import graphics
import ./hand { Hand }
import ./picture/picture
import ./probe { Reading, reading_at }
import ./readouts { Readouts }
import ./sky { Ledger, keeps_account }
import ./surface { Surface }
import ./toolbar { Toolbar }
import ./world { World }

// Numbers that changed on every frame would be a blur.
const milliseconds_between_readouts = 200.0

var has_gpu: Bool? = none
var reading: Reading? = none
var ledger: Ledger? = none

// A browser may take its GPU away, as after a long sleep, and then have none for a while.
task find_gpu {
  loop {
    @has_gpu = await gpu.start()
    if @has_gpu == true {
      await gpu.lost()
      @has_gpu = none
    }

    await sleep(2s)
  }
}

task play {
  var world = World(:summit), hand = Hand()
  var last_frame = await Window.next_frame(), next_readout = 0.0
  loop {
    now = await Window.next_frame()

    // A hidden tab gets no frames, so the gap is limited.
    seconds = min(now - last_frame, 100.0) / 1000.0
    last_frame = now
    obey_controls(edit world, edit hand)
    if @has_gpu != true { continue }
    canvas = surface.canvas else continue

    if not toolbar.is_paused {
      hand.hold(seconds, edit world)
      world.advance(seconds)
    }

    if now >= next_readout {
      update_readouts(world, hand)
      next_readout = now + milliseconds_between_readouts
    }

    graphics.resize_to_display(canvas, most_pixels: 2_500_000)
    picture.draw(world, hand, canvas)
  }
}

fn obey_controls(edit world: World, edit hand: Hand) {
  claim keeps_account(old world.weather.sky, world.weather.sky)

  if toolbar.take_chosen_scene() is some(scene) {
    // A drag remembers the range that it began on, and would bring that back.
    hand.follow(:lift, edit world)
    world.weather.change_to(scene)
  }

  world.weather.wind = toolbar.wind
  hand.pick(toolbar.tool)
  for touch in surface.take_touches() { hand.follow(touch, edit world) }
}

fn update_readouts(world: World, hand: Hand) {
  @ledger = world.weather.sky.ledger()
  @reading = if hand.spot is some(spot) { reading_at(spot, world.weather) } else { none }
}

view Page() {
  <main class="dark">
    <Surface/>
    <Readouts reading={@reading} ledger={@ledger}/>
    <Toolbar/>
    if @has_gpu == false { <p class="needs-gpu">"This page needs WebGPU."</p> }
  </main>
}
