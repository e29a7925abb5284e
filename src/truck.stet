// Reconciles one truck, from its logs and receipts to its findings.
import ./balance { Balance }
import ./bias { Bias }
import ./engine { Engine }
import ./evidence
import ./gains
import ./leaks { has_only_quiet_trips, is_within, share_no_trip }
import ./ledger {
  Ledger, are_chained, counts_its_own, follow_each_other, has_fill_up, nothing_falls_between_trips,
  share_everything,
}
import ./levels { Level, Measurements }
import ./losses { is_loss_in }
import ./matching { Receipt, Refueling, times_used }
import ./motion { Motion, stood_long }
import ./places { Loss }
import ./shortfalls { Shortfall, are_short_by_at_most }
import ./unfinished { is_cut_short }
import ./units { Height, Percent, TemperatureError }
import ./unmeasured { Unmeasured }

pub data Limits {
  max_clock_difference: Duration,
  max_slosh: Height,
  engine_tolerance: Percent,
  max_engine_gap: Duration,
  thermometer_accuracy: TemperatureError,
}

// A trip is unfinished, and has no `loss`, if it would have one only by its unfinished fill-ups.
pub data Trip { balance: Balance, loss: Loss?, is_unfinished: Bool }

// Such a trip is listed by itself, and is in no run of trips.
pub fn Trip.stands_alone(self) -> Bool {
  @loss is not none or @is_unfinished or not @balance.burn.is_complete
}

spec fn Trip.lists_its_fill_ups(self, ledger: Ledger) -> Bool {
  @is_unfinished
    or not @balance.burn.is_complete
    or are_short_by_at_most(ledger, @balance, @loss?.balance.unexplained else 0)
}

spec fn Trip.is_cut_short(self, refuelings: [Refueling], levels: [Level], motion: Motion) -> Bool {
  levels.last() is some(last) and any each in refuelings {
    has_fill_up(@balance, each.fill_up) and is_cut_short(each, last, motion)
  }
}

// `overall` is none, and there are no trips, if the log has fewer than two steady levels. `leaks`
// are the losses that only show over several trips, of which none stands alone. `is_unfinished`
// says that `overall` is a loss only by the unfinished fill-ups.
pub data Findings {
  trips: List<Trip>,
  leaks: List<Balance>,
  overall: Balance?,
  is_unfinished: Bool,
  unmeasured: Unmeasured,
  refuelings: List<Refueling>,
  unmatched: List<Receipt>,
  bias: Bias?,
}

pub fn reconcile(
  take measured: Measurements,
  motion: Motion,
  take engine: Engine,
  receipts: [Receipt],
  limits: Limits,
) -> Findings {
  spec balances = result.trips.map(trip => trip.balance)
  spec books = Ledger {
    levels: (old measured).levels,
    refuelings: result.refuelings,
    engine: old engine,
    bias: result.bias,
  }

  proved require engine.knows_all(measured.levels, measured.full_tanks)

  // No receipt is counted twice or dropped.
  claim every receipt: Receipt {
    times_used(receipt, result.refuelings, result.unmatched)
      == receipts.count(each => each == receipt)
  }

  // If the engine log covers a trip, and more than the uncertainty is gone, all of that is a loss,
  // or else the trip is unfinished.
  claim every trip in result.trips {
    if trip.balance.burn.is_complete and trip.balance.unexplained > trip.balance.uncertainty {
      trip.is_unfinished
        or trip.loss is some(loss) and loss.balance.unexplained >= trip.balance.unexplained
    }
  }

  // So is what's surely missing at a fill-up and over its visit, whatever else its trip has. No
  // visit leaves a theft from a paid full tank unlisted.
  claim every trip in result.trips { trip.lists_its_fill_ups(books) }

  // Only a trip with a fill-up that the end of the logs cuts short can be unfinished.
  claim every trip in result.trips {
    if trip.is_unfinished {
      trip.is_cut_short(result.refuelings, measured.levels, motion)
    }
  }

  // Every loss is beyond the uncertainty, either of its trip or of a drain, fill-up or visit within
  // it. A fill-up's is never more than is missing over its visit, but for a theft from a full tank.
  claim every trip in result.trips {
    if trip.loss is some(loss) { is_loss_in(books, loss.balance, trip.balance) }
  }

  // So is every leak, and a truck that's short overall has something to be listed for.
  claim every leak in result.leaks { leak.verdict() is :loss }
  claim if result.overall is some(whole) and whole.verdict() is :loss {
    result.leaks.size > 0 or result.trips.any(trip => trip.stands_alone())
  }

  // No two losses share a trip. Each trip's own is within it, as above, and a leak reaches only
  // into trips that have no loss of their own, and no other leak.
  claim every leak in result.leaks {
    is_within(leak, balances) and has_only_quiet_trips(leak, result.trips)
  }

  claim follow_each_other(balances), share_no_trip(result.leaks, balances)

  // A loss is never put down to the road alone, or a fill-up alone, if the truck stood for long.
  claim every trip in result.trips {
    if trip.loss is some(loss) and stood_long(motion.rows, loss.span) {
      loss.place is not :on_the_road | :at_a_fill_up
    }
  }

  // No fuel falls between trips. They reach from the first level to the last, each fill-up and
  // engine row of that time is in exactly one, and each counts just its own.
  claim are_chained(balances, measured.levels)
  claim share_everything(balances, measured.levels, result.refuelings)
  claim every trip in balances { counts_its_own(trip, result.refuelings, engine.rows()) }

  // No trip ends at a full tank, so what's missing after one is measured from its receipts.
  claim every trip in balances { measured.levels.has(trip.closing) }

  // The truck's total counts all of them.
  claim if result.overall is some(whole) {
    are_chained([whole], measured.levels)
      and counts_its_own(whole, result.refuelings, engine.rows())
      and every each in result.refuelings { has_fill_up(whole, each.fill_up) }
  } else {
    result.trips.is_empty()
  }

  // Over six logged hours before the first level, or after the last, are kept to be listed.
  claim result.unmeasured.misses_nothing(measured.levels, motion, engine)
  claim result.unmeasured.are_sound(engine)

  // A fill-up with no receipt rests on its two levels alone.
  claim every refueling in result.refuelings {
    if refueling.receipts.is_empty() { refueling.fill_up.gain_when_full is none }
  }

  matches = evidence.match_fill_ups(measured, engine, receipts, limits.max_clock_difference)
  refuelings = matches.refuelings.filter(refueling => is_confirmed(refueling))
  levels = take measured.levels

  // A low sensor makes gains of its own, and taking those in would cancel the evidence against it.
  var ledger = Ledger { bias: bias.find(levels, refuelings, engine), levels, refuelings, engine }
  gains.take_in(edit ledger, motion)
  trips = trips_in(ledger, motion)
  proof nothing_falls_between_trips(ledger, trips.map(trip => trip.balance))
  leaked = leaks.find(trips, ledger)
  overall = ledger.overall()
  Findings {
    trips,
    leaks: leaked,
    overall,
    is_unfinished: overall is some(whole)
      and whole.verdict() is :loss
      and unfinished.explain(unfinished.find(ledger.refuelings, ledger.levels, motion), whole),
    unmeasured: unmeasured.find(ledger.levels, motion, ledger.engine),
    refuelings: ledger.refuelings,
    unmatched: matches.unmatched,
    bias: ledger.bias,
  }
}

spec fn Trip.has_its_loss(self, ledger: Ledger, motion: Motion) -> Bool {
  loss = @loss else return @is_unfinished or @balance.verdict() is not :loss
  is_loss_in(ledger, loss.balance, @balance)
    and (@balance.verdict() is not :loss or loss.balance.unexplained >= @balance.unexplained)
    and not (stood_long(motion.rows, loss.span) and loss.place is :on_the_road | :at_a_fill_up)
}

fn trips_in(ledger: Ledger, motion: Motion) -> List<Trip> {
  proved require ledger.is_consistent()
  claim result.map(trip => trip.balance) == ledger.trips()
  claim every trip in result { trip.has_its_loss(ledger, motion) }
  claim every trip in result { trip.lists_its_fill_ups(ledger) }
  claim every trip in result {
    if trip.is_unfinished { trip.is_cut_short(ledger.refuelings, ledger.levels, motion) }
  }

  ledger.trips().map(trip => judge(ledger, trip, shortfalls.with_visits(ledger, trip), motion))
}

pub fn judge(ledger: Ledger, balance: Balance, shortfalls: [Shortfall], motion: Motion) -> Trip {
  proved require ledger.is_consistent(), ledger.is_trip(balance)
  proved require every each in shortfalls { each.is_in(balance, ledger) }
  claim result.balance == balance

  loss = losses.in_trip(ledger, balance, shortfalls)
    else return Trip { balance, loss: none, is_unfinished: false }
  if unfinished.loses_only_at(ledger, balance, shortfalls, motion) {
    Trip { balance, loss: none, is_unfinished: true }
  } else {
    Trip { balance, loss: places.locate(ledger, loss, motion), is_unfinished: false }
  }
}

// A level that merely fell too little on a drive may be a stuck float. It takes a receipt or a
// real rise to call that a fill-up.
fn is_confirmed(refueling: Refueling) -> Bool {
  fill_up = refueling.fill_up
  not refueling.receipts.is_empty()
    or fill_up.rise() > fill_up.before.uncertainty + fill_up.after.uncertainty
}
