import ./helpers { level, minute }

// The levels are given as (minute, stop), and the trip and the fill-ups by their first and last
// minutes. Returns those of the visit of the fill-up at position `own`.
fn visit_minutes(
  stops: [(Int, Int)],
  trip: (Int, Int),
  fill_ups: [(Int, Int)],
  own: Int = 0,
) -> (Int, Int) {
  levels = stops.map(((at, stop)) => level(at, stop, 0))
  refuelings = fill_ups.map(((from, to)) => {
    fill_up = FillUp { before: level_at(levels, from), after: level_at(levels, to), uncertainty: 0 }
    Refueling { fill_up, receipts: [] }
  })

  span = Span { from: minute(trip.0), to: minute(trip.1) }
  visit = find(refuelings[own].fill_up, span, levels, refuelings)
  ((visit.first.time - minute(0)).seconds() / 60, (visit.last.time - minute(0)).seconds() / 60)
}

fn level_at(levels: [Level], at: Int) -> Level {
  levels.first_where(each => each.time == minute(at)) else panic("no such level")
}

fn at_one_stop(minutes: [Int]) -> List<(Int, Int)> { minutes.map(at => (at, 0)) }

test "a visit reaches 60 minutes to either side" {
  stops = at_one_stop([39, 40, 70, 100, 110, 140, 170, 171])
  expect visit_minutes(stops, (39, 171), [(100, 110)]) == (40, 170)
}

test "a visit begins at the stop where its fill-up begins, and ends where that ends" {
  stops = [(0, 0), (10, 1), (20, 1), (30, 1), (40, 2), (50, 2), (60, 3)]
  expect visit_minutes(stops, (0, 60), [(20, 40)]) == (10, 50)
}

test "a visit stays within its trip, and takes in no fill-up of the trip before or after" {
  stops = [(0, 0), (10, 0), (20, 0), (30, 1), (40, 1), (50, 2)]
  expect visit_minutes(stops, (20, 40), [(10, 20), (20, 30), (40, 50)], own: 1) == (20, 40)
}

test "a visit is widened on both sides, but only once" {
  stops = at_one_stop([0, 10, 40, 100, 110, 170, 200, 210])
  fill_ups = [(0, 10), (10, 40), (100, 110), (170, 200), (200, 210)]
  expect visit_minutes(stops, (0, 210), fill_ups, own: 2) == (10, 200)
}

test "widening may take a visit to another stop" {
  stops = [(0, 0), (10, 1), (30, 1), (40, 1), (50, 1)]
  expect visit_minutes(stops, (0, 50), [(0, 10), (30, 40)], own: 1) == (0, 50)
}
