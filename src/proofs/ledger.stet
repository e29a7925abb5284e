// Why the trips share out the refuelings and the engine's rows.
part of ledger

proof fn those_between_are_a_run(
  refuelings: [Refueling],
  opening: Level,
  closing: Level,
  start: Int,
  end: Int,
) {
  require 0 <= start <= refuelings.size, 0 <= end <= refuelings.size
  require every i, each in refuelings {
    is_between(each.fill_up, opening, closing) == (start <= i < end)
  }

  decreases refuelings.size
  claim if start <= end {
    refuelings.filter(each => is_between(each.fill_up, opening, closing)) == refuelings[start..end]
  }

  last = refuelings.size - 1
  if last >= 0 {
    those_between_are_a_run(refuelings[..last], opening, closing, min(start, last), min(end, last))
  }
}

spec fn reach(trips: [Balance], moment: Moment) -> Bool {
  trips.size > 0 and trips[0].opening.time < moment <= trips[trips.size - 1].closing.time
}

proof fn one_trip_has_it(trips: [Balance], moment: Moment) {
  require every trip in trips { trip.opening.time < trip.closing.time }
  require every i in 1..trips.size { trips[i].opening == trips[i - 1].closing }
  decreases trips.size
  claim trips.count(trip => has_moment(trip, moment)) == Int(reach(trips, moment))
  claim trips.size == 0 or trips[0].opening.time < trips[trips.size - 1].closing.time

  if trips.size > 0 { one_trip_has_it(trips[..trips.size - 1], moment) }
}
