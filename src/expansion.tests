fn correct(volume: Int, uncertainty: Size, coldest: Bound, warmest: Bound) -> (Int, Int) {
  amount = corrected(Amount { volume, uncertainty }, Range { coldest, warmest })
  (amount.volume, amount.uncertainty)
}

test correct {
  500_000, 3200, 150, 150  => (500_000, 3200)
  500_000, 3200, 380, 420  => (489_375, 3988)
  487_300, 3200, 80, 120   => (489_371, 4048)
  500_000, 3200, -250, 550 => (500_000, 20_309)
  0, 0, -700, 1200         => (0, 0)
}

test "a half goes up, and the middle of a range needn't be a whole tenth" {
  expect correct(10_000, 0, 160, 160) == (9992, 1)
  expect correct(10_000, 0, 140, 140) == (10_009, 1)
  expect correct(400_000, 0, 150, 151) == (399_983, 17)
}

test "the largest tank can be corrected, however unsure its level is" {
  expect correct(1_000_000_000, 1_000_000_000, -700, 1200) == (991_500_000, 1_153_000_000)
}
