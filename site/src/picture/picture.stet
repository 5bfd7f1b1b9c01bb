// Draws the world, from far to near.
import browser
import graphics { Frame, RenderPass, Texture }
import shading { Rgb, Rgba, Vec2, black, random, tanh, transparent }
import ../framing { Framing }
import ../hand { Hand }
import ../world { World }
import ./backdrop
import ./clouds
import ./daylight { Daylight }
import ./figure
import ./guides
import ./lake
import ./land { Land }
import ./moisture { MoistureMap }
import ./smoke
import ./snowfield { Snowfield }
import ./stage { Stage }
import ./trees

pub fn draw(world: World, hand: Hand, canvas: HTMLCanvasElement) {
  var frame = Frame(canvas)
  stage = stage_for(world, frame)
  (land, snowfield) = (Land(world), Snowfield(world.weather))
  map = MoistureMap(edit frame, world.weather.sky, stage.framing)
  scene = frame.render_to_texture(frame.width, frame.height, transparent, (edit pass) => {
    pass.camera = stage.framing.camera
    pass.fill(pixel => backdrop.color_at(pixel.position_2d(), stage))
    paint(edit pass, at => clouds.vapor_at(at, map, stage))
    paint(edit pass, at => land.color_at(at, snowfield, map, stage))
    trees.draw(edit pass, land, stage)
    paint(edit pass, at => clouds.precipitation_at(at, land, map, stage))
    paint(edit pass, at => clouds.cloud_at(at, land.depth_below_air(at, stage), map, stage))
    figure.draw(edit pass, world.walker, land, stage)
    smoke.draw(edit pass, world.puffs.aloft, world.weather.airflow, stage)
  })

  frame.render_to_screen(black, (edit pass) => {
    pass.camera = stage.framing.camera
    draw_with_lake(edit pass, scene, stage)
    paint(edit pass, at => guides.freezing_line(at, land, stage))
    guides.draw(edit pass, hand, world, map, stage)
  })
}

fn draw_with_lake(edit pass: RenderPass, scene: Texture, stage: Stage) {
  pass.fill(pixel => {
    // A little grain keeps the sky's gradient from breaking into bands.
    grain = 0.99 + random(pixel.column() +% pixel.row() *% 4099) * 0.02
    soften_highlights(lake.over(scene, pixel.position_2d(), stage)) * grain
  })
}

inline fn paint(edit pass: RenderPass, color_at: pure fn(Vec2) -> Rgba) {
  pass.fill_with_alpha(:alpha, pixel => color_at(pixel.position_2d()))
}

// An F32 has only seven digits, so the clocks go back to zero before motion would get jerky.
fn stage_for(world: World, frame: Frame) -> Stage {
  framing = Framing(F32(frame.width) / F32(frame.height))
  Stage {
    framing,
    light: Daylight.after(world.seconds),
    time: F32(world.seconds % 3600.0),
    drift: F32(world.drift() % 131_072.0),
    pixel: framing.camera.size.x / F32(frame.width),
  }
}

fn soften_highlights(color: Rgb) -> Rgb {
  color.map(amount => min(amount, 0.6) + tanh(min(max(amount - 0.6, 0), 3) / 0.4) * 0.4)
}
