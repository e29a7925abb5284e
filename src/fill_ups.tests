import ./helpers { engine_burning, level }

fn added(levels: [Level], burns: [(Int, Int)] = []) -> List<Int> {
  find(levels, engine_burning(burns)).map(fill_up => fill_up.added)
}

test "a rise at a stop is a fill-up" {
  levels = [level(0, 0, 100), level(1, 0, 100), level(8, 0, 500), level(9, 0, 500)]
  expect find(levels, engine_burning([]))
    == [FillUp { before: levels[1], after: levels[2], added: 400_000, uncertainty: 6000 }]
}

test "a rise within the uncertainty isn't one, and nor is a fall" {
  expect added([]) == []
  expect added([level(0, 0, 100), level(1, 0, 106), level(2, 0, 50)]) == []
  expect added([level(0, 0, 100), level(1, 0, 107)]) == [7000]
}

test "a pause at the pump doesn't split a fill-up, but a long wait does" {
  expect added([level(0, 0, 100), level(5, 0, 300), level(20, 0, 300), level(25, 0, 450)])
    == [350_000]
  expect added([level(0, 0, 100), level(5, 0, 300), level(21, 0, 300), level(25, 0, 450)])
    == [200_000, 150_000]
}

test "a pump so slow that no one step is certain is still seen, from end to end" {
  pumping = List.filled_by(21, i => level(1 + i, 0, 100 + 5 * i))
  expect added([level(0, 0, 100)] + pumping + [level(22, 0, 200)]) == [100_000]
}

test "two rises aren't joined if the fuel went out again between them" {
  expect added([level(0, 0, 100), level(5, 0, 200), level(9, 0, 20), level(15, 0, 100)])
    == [100_000, 80_000]
}

test "a fill-up is seen at the next stop if the driver left at once" {
  burns = [(0, 0), (200, 100)]
  expect added([level(0, 0, 100), level(200, 1, 400)], burns) == [400_000]
  expect added([level(0, 0, 100), level(200, 1, 80)], burns) == [80_000]
}

test "a sensor that reads low doesn't turn a drive into a fill-up" {
  expect added([level(0, 0, 400), level(200, 1, 240)], [(0, 0), (200, 200)]) == []
}
