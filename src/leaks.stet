// Finds leaks, which are the losses that only show over several trips.
part proofs/leaks

import ./balance { Balance }
import ./bias { unnoticed }
import ./ledger { Ledger, are_chained, follow_each_other }
import ./losses { largest_drain, whole_or_part }
import ./outcomes { Trip }

// The leaks in each run of trips that have no finding of their own, in order.
pub fn find(trips: [Trip], ledger: Ledger) -> List<Balance> {
  spec balances = trips.map(trip => trip.balance)
  proved require ledger.is_consistent(), every trip in trips { ledger.is_trip(trip.balance) }
  proved require are_chained(balances, ledger.levels), follow_each_other(balances)
  claim every leak in result { leak.verdict() is :loss }
  claim every leak in result {
    is_within(leak, balances) and has_only_quiet_trips(leak, trips)
  }

  claim share_no_trip(result, balances)
  claim if ledger.overall() is some(whole) and whole.verdict() is :loss {
    result.size > 0 or trips.any(trip => trip.stands_alone())
  }

  var leaks = List<Balance>(), start = 0
  while start < trips.size {
    invariant share_no_trip(leaks, balances)
    invariant every leak in leaks {
      is_within(leak, balances)
        and has_only_quiet_trips(leak, trips)
        and (start >= trips.size or leak.closing.time <= trips[start].balance.opening.time)
    }

    invariant if start > 0 and ledger.overall() is some(whole) and whole.verdict() is :loss {
      leaks.size > 0 or trips.any(trip => trip.stands_alone())
    }

    rest = trips[start..]
    run = rest[..(rest.find_where(trip => trip.stands_alone()) else rest.size)]
    leaks.append(in_run(ledger, run.map(trip => trip.balance)))
    start += run.size + 1
  }

  leaks
}

// The losses that only show over several of these consecutive trips, in order. Their fill-ups have
// been judged already, each in its own trip.
fn in_run(ledger: Ledger, trips: [Balance]) -> List<Balance> {
  proved require ledger.is_consistent(),
    every trip in trips {
      ledger.can_cut_at(trip.opening) and ledger.can_cut_at(trip.closing)
    }

  proved require follow_each_other(trips)
  claim every leak in result { leak.verdict() is :loss and is_within(leak, trips) }
  claim share_no_trip(result, trips)
  claim if trips.size > 0
      and ledger.balance(trips[0].opening, trips[trips.size - 1].closing).verdict() is :loss {
    result.size > 0
  }

  if trips.is_empty() { return [] }

  // A drain over several trips can take in a whole tankful, where even a slight excess adds up.
  whole = ledger.balance(trips[0].opening, trips[trips.size - 1].closing)
  leak =
    whole_or_part(whole, largest_drain(ledger, whole, ledger.bias else unnoticed)) else return []
  (start, end) = trips_sharing(trips, leak)
  in_run(ledger, trips[..start]) + [leak] + in_run(ledger, trips[end..])
}

// The trips that have a part of this balance's time are from the first position up to the second.
pub fn trips_sharing(trips: [Balance], balance: Balance) -> (Size, Size) {
  claim if follow_each_other(trips) {
    result.0 <= trips.size
      and result.1 <= trips.size
      and every i, trip in trips { (result.0 <= i < result.1) == overlap(balance, trip) }
  }

  (
    trips.partition_point(trip => trip.closing.time <= balance.opening.time),
    trips.partition_point(trip => trip.opening.time < balance.closing.time),
  )
}
