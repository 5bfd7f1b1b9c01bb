test "puffs keep coming, and don't pile up" {
  var puffs = Puffs()
  for _ in 0..2000 {
    puffs.carry(0.7)
    expect 10 <= puffs.aloft.size <= 13
  }
}
