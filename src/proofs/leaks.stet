// The terms in which the claims about leaks are stated.
part of leaks

// Whether the two have some of the same time.
spec fn overlap(first: Balance, second: Balance) -> Bool {
  first.opening.time < second.closing.time and second.opening.time < first.closing.time
}

// Whether it lasts a while, from within one of the trips to within the same or a later one.
pub spec fn is_within(leak: Balance, trips: [Balance]) -> Bool {
  trips.size > 0
    and trips[0].opening.time
      <= leak.opening.time
      < leak.closing.time
      <= trips[trips.size - 1].closing.time
}

pub spec fn share_no_trip(leaks: [Balance], trips: [Balance]) -> Bool {
  every trip in trips {
    every later in 0..leaks.size {
      every earlier in 0..later {
        not (overlap(leaks[earlier], trip) and overlap(leaks[later], trip))
      }
    }
  }
}

pub spec fn has_only_quiet_trips(leak: Balance, trips: [Trip]) -> Bool {
  every trip in trips { not (overlap(leak, trip.balance) and trip.stands_alone()) }
}
