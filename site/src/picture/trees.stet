// Pines, which grow where the slopes are green, and rust and shrink away where they dry out. They
// have no state, since the ground says all there is to know about each one.
import gpu
import graphics { RenderPass }
import shading { Quad, Rgba, Vec2, abs, fract, mix, random, rgb, sin, smoothstep, vec2 }
import ../framing
import ./land { Land }
import ./stage { Stage, billows }

const tree_count = 2400

// In meters.
const tree_line: F32 = 1750

// `health` runs from 0 to 1, and each tree has its own `tint`, which does too.
data Tree { foot: Vec2, height: F32, health: F32, tint: F32 }

pub fn draw(edit pass: RenderPass, land: Land, stage: Stage) {
  pass.draw_quads(
    gpu.Buffer.filled_by(tree_count, number => planted(number, land, stage)),
    :alpha,
    tree => tree.quad(stage),
    (pixel, tree) => tree.color_at(pixel.uv, stage),
  )
}

// Trees are numbered from the skyline to the shore, so nearer ones are drawn later.
fn planted(number: Int, land: Land, stage: Stage) -> Tree {
  nearness = (F32(number) / tree_count).pow(1.25)
  top = land.skyline(random(number) * framing.width, stage)
  foot = vec2(top.x, mix(top.y + 0.4, stage.framing.shore - 1.2, nearness))

  // Some patches of soil need less rain than others, so the trees stand in groves.
  tint = random(number +% tree_count)
  thirst = smoothstep(0.2, 0.75, billows(foot * vec2(0.09, 0.2))) * 0.9 + tint * 0.3
  spare = land.greenness_at(foot, foot.y - top.y) - thirst
  shelter = smoothstep(tree_line, tree_line - 600, stage.framing.meters(foot) - tint * 250)
  height = (2.1 + tint * 0.9 + nearness * 1.3) * smoothstep(0, 0.2, spare) * shelter
  Tree { foot, height, health: smoothstep(0, 0.22, spare), tint }
}

// They all lean with the wind.
fn Tree.quad(self, stage: Stage) -> Quad {
  lean = 0.1 + sin((stage.drift - @foot.x) * 0.09 + @tint * 2) * 0.06
  up = vec2(lean, -1) * (@height / 2)
  Quad { center: @foot + up, across: vec2(@height * 0.3, 0), down: up * -1 }
}

fn Tree.color_at(self, uv: Vec2, stage: Stage) -> Rgba {
  across = uv.x * 2 - 1
  tier = fract(uv.y * 4.4)
  half_width = if uv.y > 0.9 { 0.12 } else { uv.y * (0.65 + tier * 0.4) }
  green = rgb(0.012, 0.075, 0.04).mix(rgb(0.05, 0.15, 0.035), @tint)
  needles = rgb(0.24, 0.085, 0.025).mix(green, @health)
  exposure = smoothstep(-0.3, 0.4, across * stage.light.toward.x) * (0.5 + tier * 0.7)
  stage.light.on(needles, exposure)
    .with_alpha(stage.coverage((half_width - abs(across)) * @height * 0.3))
}
