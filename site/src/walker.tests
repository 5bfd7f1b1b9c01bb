import ./scenes { Scene }

test "the walker crosses the range both ways, and stays in the picture" {
  terrain = Terrain(Scene.summit.peaks())
  var walker = Walker {}, visited = List<F64>()
  for tenth in 0..8000 {
    walker.walk(terrain, F64(tenth) / 10, 0.1)
    visited.push(walker.x)
  }

  expect visited.all(x => 5 < x < 251) and visited.any(x => x < 7) and visited.any(x => x > 249)
}
