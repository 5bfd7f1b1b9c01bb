test "the light never jumps, even from one day to the next" {
  for tenth in 0..5000 {
    (now, next) = (Daylight.after(F64(tenth) / 10), Daylight.after(F64(tenth + 1) / 10))
    expect (now.colors.beam.r - next.colors.beam.r).abs() < 0.02
    expect (now.toward - next.toward).length() < 0.06 and (now.sun.y - next.sun.y).abs() < 25
  }
}
