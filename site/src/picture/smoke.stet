// Each puff is drawn as a tumbling knot of wisps, which thins out behind it along its streamline.
import gpu
import graphics { RenderPass }
import shading { Quad, Rgb, Rgba, Vec2, direction, random, rgb, smoothstep, vec2, white }
import ../puffs { Dye, Puff, trail_length }
import ../airflow { Airflow }
import ./stage { Stage }

const wisps_in_knot = 22
const wisps_in_trail = 60

data Wisp { at: Vec2, radius: F32, color: Rgba }

table color_of(dye: Dye) -> Rgb {
  :coral  => rgb(1, 0.13, 0.07)
  :teal   => rgb(0.03, 0.72, 0.5)
  :amber  => rgb(1, 0.55, 0.04)
  :rose   => rgb(1, 0.17, 0.42)
  :violet => rgb(0.5, 0.22, 1)
}

pub fn draw(edit pass: RenderPass, aloft: [Puff], airflow: Airflow, stage: Stage) {
  var wisps = List<Wisp>()
  for puff in aloft {
    add_trail(edit wisps, puff, airflow, stage)
    add_knot(edit wisps, puff, airflow, stage)
  }

  pass.draw_quads(
    gpu.Buffer.of(wisps),
    :alpha,
    wisp => Quad.square(wisp.at, wisp.radius + stage.pixel),
    (pixel, wisp) => {
      wisp.color.rgb().with_alpha(wisp.color.a * smoothstep(0.5, 0.15, (pixel.uv - 0.5).length()))
    },
  )
}

fn add_trail(edit wisps: List<Wisp>, puff: Puff, airflow: Airflow, stage: Stage) {
  for k in 0..wisps_in_trail {
    behind = F32(k) / F32(wisps_in_trail)
    x = puff.x - F64(behind) * trail_length
    if x < puff.start { return }
    wisps.push(Wisp {
      at: stage.framing.place(F32(x), F32(airflow.height_at(x, puff.layer))),
      radius: 0.7 + behind * 0.7,
      color: color_of(puff.dye).with_alpha((1 - behind).powi(2) * 0.1),
    })
  }
}

fn add_knot(edit wisps: List<Wisp>, puff: Puff, airflow: Airflow, stage: Stage) {
  center = stage.framing.place(F32(puff.x), F32(airflow.height_at(puff.x, puff.layer)))
  size = smoothstep(-6, 12, F32(puff.x - puff.start))
  for k in reverse 0..wisps_in_knot {
    seed = k + Int(puff.dye) * wisps_in_knot
    angle = F32(k) * 2.4 + F32(puff.x) * (0.02 + random(seed) * 0.05)
    offset = direction(angle) * (F32(k) / F32(wisps_in_knot)).sqrt()
    sheen = smoothstep(-1, 1, offset.dot(stage.light.toward))
    wisps.push(Wisp {
      at: center + offset * vec2(2.1, 1.2) * size,
      radius: (0.65 + random(seed + 500) * 0.8) * size,
      color: (color_of(puff.dye) * (0.6 + sheen * 0.5)).mix(white, sheen * 0.16).with_alpha(0.66),
    })
  }
}
