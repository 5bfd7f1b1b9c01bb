// The walker, who is drawn far larger than life. The figure's own coordinates start between its
// boots, with x running forward and y up, and it's 1 tall.
import gpu
import graphics { RenderPass }
import shading {
  Quad, Rgb, Rgba, Vec2, abs, exp, rgb, saturate, sin, smoothstep, transparent, vec2,
}
import ../walker { Walker }
import ./land { Land }
import ./stage { Stage }

// In columns.
const height: F32 = 4.6

const hip = vec2(0, 0.42)
const shoulder = vec2(0.04, 0.69)
const head = vec2(0.07, 0.88)

data Pose { x: F32, heading: F32, swing: F32, wonder: F32 }

pub fn draw(edit pass: RenderPass, walker: Walker, land: Land, stage: Stage) {
  now = Pose {
    x: F32(walker.x),
    heading: F32(walker.heading),
    swing: F32(walker.stride.sin() * (1 - walker.wonder)),
    wonder: F32(walker.wonder),
  }

  pass.draw_quads(
    gpu.Buffer.of([now]),
    :premultiplied,
    pose => Quad.square(land.skyline(pose.x, stage), height * 2.5),
    (pixel, pose) => {
      feet = land.skyline(pose.x, stage) + vec2(0, 0.3)
      at = (pixel.position_2d() - feet) * vec2(pose.heading, -1) / height
      pose.color_at(at, stage) + (headlamp(at) * stage.light.night).with_alpha(0)
    },
  )
}

fn Pose.color_at(self, at: Vec2, stage: Stage) -> Rgba {
  (jacket, trousers) = (rgb(0.9, 0.04, 0.03), rgb(0.02, 0.025, 0.05))
  hand = vec2(0.22 + @swing * 0.05, 0.52).mix(vec2(0.3, 0.94), @wonder)
  pole_tip = vec2(0.28 + @swing * 0.14, 0).mix(vec2(0.6, 1.32), @wonder)
  scarf_tip = vec2(@heading * 0.42, 0.8 + sin(stage.drift * 0.4 - abs(at.x) * 18) * 0.05)

  var color = transparent
  for part in [
    Part { from: hand, to: pole_tip, radius: 0.012, color: trousers },
    Part { from: hip, to: vec2(@swing * 0.17 + 0.02, 0), radius: 0.05, color: trousers },
    Part { from: hip, to: vec2(@swing * -0.17 - 0.02, 0), radius: 0.05, color: trousers },
    Part {
      from: vec2(-0.15, 0.54),
      to: vec2(-0.12, 0.7),
      radius: 0.1,
      color: rgb(0.03, 0.12, 0.3),
    },
    Part { from: hip + vec2(0, 0.05), to: shoulder, radius: 0.1, color: jacket },
    Part { from: shoulder, to: hand, radius: 0.04, color: jacket },
    Part { from: head, to: head + vec2(0, 0.01), radius: 0.08, color: rgb(0.6, 0.33, 0.2) },
    Part { from: vec2(0.05, 0.78), to: scarf_tip, radius: 0.032, color: rgb(1, 0.7, 0.08) },
  ] {
    inside = (part.radius - part.distance_to(at)) * height
    color = color.mix(stage.light.on(part.color, 0.7).opaque(), stage.coverage(inside))
  }

  color
}

// A stroke with round ends.
data Part { from: Vec2, to: Vec2, radius: F32, color: Rgb }

fn Part.distance_to(self, at: Vec2) -> F32 {
  along = saturate((at - @from).dot(@to - @from) / (@to - @from).length_squared())
  (at - @from.mix(@to, along)).length()
}

fn headlamp(at: Vec2) -> Rgb {
  ahead = at - head - vec2(0.08, 0.02)
  off_axis = abs(ahead.y + ahead.x * 0.2) / max(ahead.x, 0.001)
  beam = smoothstep(0.35, 0, off_axis) * smoothstep(2.2, 0, ahead.x) * smoothstep(0, 0.1, ahead.x)
  rgb(1, 0.8, 0.4) * (beam * 0.3 + exp(ahead.length() * -16) * 2)
}
