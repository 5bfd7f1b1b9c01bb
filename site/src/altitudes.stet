// The heights that are written on the picture: the freezing level, and a mark at each 1,000 m.
import viewport
import ./air { Warmth }
import ./airflow { layer_depth }
import ./column { layer_count }
import ./framing { Framing }

// In meters, to the nearest ten.
fn round_freezing_level(warmth: Warmth) -> Int {
  // Air cools by 65 degrees in 10,000 m, and this is within 5 m of where that uses up its warmth.
  claim result % 10 == 0 and (result * 65 - warmth * 10_000).abs() <= 5 * 65

  (warmth * 2000 + 65) / 130 * 10
}

expect [0, 5, 8, 9, 18, 30].map(round_freezing_level) == [0, 770, 1230, 1380, 2770, 4620]

// How far down the window a height is, in hundredths.
fn percent_down(meters: Int, width: Int, height: Int) -> F64 {
  framing = Framing(F32(max(width, 1)) / F32(max(height, 1)))
  F64(framing.to_uv(framing.place(0, F32(meters))).y) * 100
}

// `warmth` is that of the arriving wind, so the label stands at the edge where that comes in.
pub view Altitudes(warmth: Warmth) {
  level = round_freezing_level(warmth)

  <p class="freezing-level" style.top="{percent_down(level, viewport.width, viewport.height)}%">
    "Freezing level {level.with_commas()} m"
  </p>
  <div class="marks" aria-hidden="true">
    for thousands in 1..=layer_count * layer_depth / 1000 {
      meters = thousands * 1000
      down = percent_down(meters, viewport.width, viewport.height)
      if down > 0 { <span style.top="{down}%">"{meters.with_commas()} m"</span> }
    }
  </div>
}
