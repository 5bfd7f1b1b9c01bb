// The freezing line, and marks that show what a tool will do. A brushed layer takes a few seconds
// to blow in, so without them a touch would seem to do nothing.
import gpu
import graphics { RenderPass }
import shading { Quad, Rgb, Rgba, Vec2, abs, exp, fract, rgb, smoothstep, step, vec2, white }
import ../airflow { layer_depth, resting_height }
import ../column { layer_count }
import ../dampness { Dampness }
import ../hand { Hand, Spot, Tool, layer_under }
import ../terrain { highest_summit }
import ../world { World }
import ./land { Land }
import ./moisture { MoistureMap }
import ./stage { Stage }

table color_of(tool: Tool) -> Rgb {
  :damp               => rgb(0.3, 0.9, 1)
  :dry                => rgb(1, 0.6, 0.2)
  :mountain or :puffs => white
  :look               => rgb(1, 0.75, 0.05)
}

pub fn draw(edit pass: RenderPass, hand: Hand, world: World, map: MoistureMap, stage: Stage) {
  if hand.tool == :look {
    if hand.pin is some(pin) { draw_pin(edit pass, pin, stage) }
    return
  }

  is_brush = hand.tool is :damp | :dry
  if is_brush { draw_gauge(edit pass, world.weather.dampness, stage) }
  spot = hand.spot else return
  if hand.tool == :mountain {
    if hand.stroke is none { return }
    pass.fill_with_alpha(:alpha, pixel => height_limit(pixel.position_2d(), stage))
    return
  }

  (layer, color) = (F32(layer_under(spot, world)), color_of(hand.tool))
  glow: F32 = if not is_brush { 0 } else if hand.stroke is none { 0.08 } else { 0.4 }
  pass.fill_with_alpha(:alpha, pixel => {
    at = pixel.position_2d()
    color.with_alpha(streamline(at, abs(map.at(at).layer - layer), glow, stage))
  })
}

// A hollow ring with a dark edge, so that it shows on cloud and on sky, and isn't taken for a puff.
fn draw_pin(edit pass: RenderPass, pin: Spot, stage: Stage) {
  center = stage.framing.place(F32(pin.x), F32(pin.meters))

  // A column is tiny on a phone, so this goes by the window's longer side.
  radius = max(stage.framing.camera.size.x, stage.framing.camera.size.y) / 100
  color = color_of(:look)
  pass.draw_quads(
    gpu.Buffer.of([Quad.square(center, radius * 2)]),
    :alpha,
    quad => quad,
    (pixel, _) => {
      off_ring = abs((pixel.position_2d() - center).length() - radius)
      (color * stage.coverage(radius * 0.17 - off_ring)).with_alpha(
        stage.coverage(radius * 0.28 - off_ring)
      )
    },
  )
}

// A bar at the upwind edge for each layer, as long as the layer is damp.
fn draw_gauge(edit pass: RenderPass, dampness: Dampness, stage: Stage) {
  bars = List.filled_by(layer_count, layer => Quad {
    center: stage.framing.place(0, F32(resting_height(layer))),
    across: vec2(F32(dampness.layers[layer]) * 0.009, 0),
    down: vec2(0, layer_depth * stage.framing.scale / 2),
  })

  color = color_of(:damp)
  pass.draw_quads(
    gpu.Buffer.of(bars),
    :alpha,
    bar => bar,
    (pixel, _) => color.with_alpha(
      smoothstep(0.42, 0.2, abs(pixel.uv.y - 0.5)) * pixel.uv.x.powi(7) * 0.8
    ),
  )
}

// It goes on across the mountains, to show where a walker would meet it.
pub fn freezing_line(at: Vec2, land: Land, stage: Stage) -> Rgba {
  // Where a new temperature has got to, the line climbs or drops within one column.
  here = stage.framing.place(0, land.at(at.x - stage.pixel / 2).freezing_level).y
  next = stage.framing.place(0, land.at(at.x + stage.pixel / 2).freezing_level).y
  off_line = abs(at.y - at.y.clamp(min(here, next), max(here, next)))
  rgb(0.6, 0.9, 1).with_alpha(stage.coverage(max(0.12, stage.pixel * 0.6) - off_line) * 0.35)
}

fn height_limit(at: Vec2, stage: Stage) -> Rgba {
  off_line = abs(at.y - stage.framing.place(0, highest_summit).y)
  white.with_alpha(stage.coverage(0.1 - off_line) * step(0.5, fract(at.x / 2)) * 0.5)
}

// Dashes that run along a streamline with the wind, inside a glow as wide as the brush.
fn streamline(at: Vec2, layers_away: F32, glow: F32, stage: Stage) -> F32 {
  dash = fract((at.x - stage.drift) / 16)
  smoothstep(0.26, 0.06, layers_away) * (0.15 + dash * 0.45)
    + exp(-(layers_away / 4).powi(2)) * glow
}
