// The terms in which the ledger's claims are stated, and why its trips share out the refuelings and
// the engine's rows.
part of ledger

// The levels' times rise, and the refuelings begin and end at those levels, in order.
pub spec fn Ledger.is_consistent(self) -> Bool {
  @engine.knows_all(@levels, []) and are_among(fill_ups_of(@refuelings), @levels)
}

// A balance has what happens after its opening, up to and including its closing.
pub spec fn has_moment(balance: Balance, moment: Moment) -> Bool {
  balance.opening.time < moment <= balance.closing.time
}

pub spec fn has_fill_up(balance: Balance, fill_up: FillUp) -> Bool {
  is_between(fill_up, balance.opening, balance.closing)
}

pub spec fn is_between(fill_up: FillUp, opening: Level, closing: Level) -> Bool {
  opening.time <= fill_up.before.time and fill_up.after.time <= closing.time
}

// Whether a balance adds up just the engine rows, receipts and unpaid fill-ups of its own time.
pub spec fn counts_its_own(balance: Balance, refuelings: [Refueling], rows: [EngineRow]) -> Bool {
  opaque
  own = refuelings.filter(each => is_between(each.fill_up, balance.opening, balance.closing))
  balance.burn.volume == logged_between(rows, balance.opening.time, balance.closing.time)
    and is_intake_of(balance.intake, own)
}

pub spec fn is_intake_of(intake: Intake, refuelings: [Refueling]) -> Bool {
  intake.bought == refuelings.sum(each => each.receipts.sum(receipt => Int(receipt.volume)))
    and intake.unreceipted
      == refuelings.sum(each => if each.receipts.is_empty() { each.fill_up.size() } else { 0 })
}

pub spec fn intake_error(refuelings: [Refueling]) -> Int {
  refuelings.sum(each => each.receipts.sum(receipt => Int(receipt.volume))).ceil_div(200)
    + refuelings.sum(each => if each.receipts.is_empty() {
      Int(each.fill_up.uncertainty)
    } else {
      0
    })
}

// Whether a balance may begin or end here.
pub spec fn Ledger.can_cut_at(self, level: Level) -> Bool {
  @levels.has(level) and divides_none(level.time, @refuelings)
}

pub spec fn Ledger.is_trip(self, trip: Balance) -> Bool {
  @can_cut_at(trip.opening)
    and @can_cut_at(trip.closing)
    and trip.opening.time < trip.closing.time
    and counts_its_own(trip, @refuelings, @engine.rows())
}

// Whether the trips reach from the first level to the last, each opening where the one before
// closed.
pub spec fn are_chained(trips: [Balance], levels: [Level]) -> Bool {
  if levels.size < 2 { return trips.size == 0 }
  trips.size > 0
    and trips[0].opening == levels[0]
    and trips[trips.size - 1].closing == levels[levels.size - 1]
    and every i in 1..trips.size { trips[i].opening == trips[i - 1].closing }
}

// Whether each lasts a while, and opens no earlier than those before it have closed.
pub spec fn follow_each_other(balances: [Balance]) -> Bool {
  (every each in balances { each.opening.time < each.closing.time })
    and every later in 0..balances.size {
      every earlier in 0..later {
        balances[earlier].closing.time <= balances[later].opening.time
      }
    }
}

// Whether each fill-up, and each moment from the first level to the last, is in exactly one trip.
pub spec fn share_everything(trips: [Balance], levels: [Level], refuelings: [Refueling]) -> Bool {
  (every each in refuelings { trips.count(trip => has_fill_up(trip, each.fill_up)) == 1 })
    and every moment: Moment {
      trips.count(trip => has_moment(trip, moment))
        == Int(levels.size > 0 and levels[0].time < moment <= levels[levels.size - 1].time)
    }
}

pub proof fn nothing_falls_between_trips(ledger: Ledger, trips: [Balance]) {
  require ledger.is_consistent(),
    are_chained(trips, ledger.levels),
    every trip in trips { ledger.is_trip(trip) }
  claim share_everything(trips, ledger.levels, ledger.refuelings)

  prove every moment: Moment {
    trips.count(trip => has_moment(trip, moment)) == Int(reach(trips, moment))
  } by {
    one_trip_has_it(trips, moment)
  }

  prove every each in ledger.refuelings {
    trips.count(trip => has_fill_up(trip, each.fill_up)) == 1
  } by {
    count_same(
      trips,
      trip => has_fill_up(trip, each.fill_up),
      trip => has_moment(trip, each.fill_up.after.time),
    )
  }
}

proof fn those_between_are_a_run(
  refuelings: [Refueling],
  opening: Level,
  closing: Level,
  start: Int,
  end: Int,
) {
  require 0 <= start <= refuelings.size, 0 <= end <= refuelings.size
  require every i, each in refuelings {
    is_between(each.fill_up, opening, closing) == (start <= i < end)
  }

  decreases refuelings.size
  claim if start <= end {
    refuelings.filter(each => is_between(each.fill_up, opening, closing)) == refuelings[start..end]
  }

  last = refuelings.size - 1
  if last >= 0 {
    those_between_are_a_run(refuelings[..last], opening, closing, min(start, last), min(end, last))
  }
}

spec fn reach(trips: [Balance], moment: Moment) -> Bool {
  trips.size > 0 and trips[0].opening.time < moment <= trips[trips.size - 1].closing.time
}

proof fn one_trip_has_it(trips: [Balance], moment: Moment) {
  require every trip in trips { trip.opening.time < trip.closing.time }
  require every i in 1..trips.size { trips[i].opening == trips[i - 1].closing }
  decreases trips.size
  claim trips.count(trip => has_moment(trip, moment)) == Int(reach(trips, moment))
  claim trips.size == 0 or trips[0].opening.time < trips[trips.size - 1].closing.time

  if trips.size > 0 { one_trip_has_it(trips[..trips.size - 1], moment) }
}
