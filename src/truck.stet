// Reconciles one truck, from its logs and receipts to its findings.
import ./balance { Balance }
import ./bias { Bias }
import ./engine { Engine }
import ./evidence
import ./gains
import ./leaks { has_only_quiet_trips, is_within, share_no_trip }
import ./ledger {
  Ledger, are_chained, counts_its_own, follow_each_other, has_fill_up, nothing_falls_between_trips,
  share_everything,
}
import ./levels { Measurements }
import ./losses { is_loss_in }
import ./matching { Receipt, Refueling, times_used }
import ./motion { Motion, stood_long }
import ./outcomes { Total, Trip }
import ./units { Height, Percent, TemperatureError }
import ./unmeasured { Unmeasured }

pub data Limits {
  max_clock_difference: Duration,
  max_slosh: Height,
  engine_tolerance: Percent,
  max_engine_gap: Duration,
  thermometer_accuracy: TemperatureError,
}

// `total` is none, and there are no trips, if the log has fewer than two steady levels. `leaks` are
// the losses that only show over several trips, of which none stands alone.
pub data Findings {
  trips: List<Trip>,
  leaks: List<Balance>,
  total: Total?,
  unmeasured: Unmeasured,
  refuelings: List<Refueling>,
  unmatched: List<Receipt>,
  bias: Bias?,
}

pub fn reconcile(
  take measured: Measurements,
  motion: Motion,
  take engine: Engine,
  receipts: [Receipt],
  limits: Limits,
) -> Findings {
  spec balances = result.trips.map(trip => trip.balance)
  spec books = Ledger {
    levels: (old measured).levels,
    refuelings: result.refuelings,
    engine: old engine,
    bias: result.bias,
  }

  proved require engine.knows_all(measured.levels, measured.full_tanks)

  // No receipt is counted twice or dropped.
  claim every receipt: Receipt {
    times_used(receipt, result.refuelings, result.unmatched)
      == receipts.count(each => each == receipt)
  }

  // If the engine log covers a trip, and more than the uncertainty is gone, all of that is a loss,
  // or else the trip is unfinished.
  claim every trip in result.trips {
    if trip.balance.burn.is_complete and trip.balance.unexplained > trip.balance.uncertainty {
      trip.outcome is :unfinished
        or trip.loss() is some(loss) and loss.balance.unexplained >= trip.balance.unexplained
    }
  }

  // So is what's surely missing at a fill-up and over its visit, whatever else its trip has. No
  // visit leaves a theft from a paid full tank unlisted.
  claim every trip in result.trips { trip.lists_its_fill_ups(books) }

  // Only a trip with a fill-up that the end of the logs cuts short can be unfinished.
  claim every trip in result.trips {
    if trip.outcome is :unfinished {
      trip.is_cut_short(result.refuelings, measured.levels, motion)
    }
  }

  // Every loss is beyond the uncertainty, either of its trip or of a drain, fill-up or visit within
  // it. A fill-up's is never more than is missing over its visit, but for a theft from a full tank.
  claim every trip in result.trips {
    if trip.loss() is some(loss) { is_loss_in(books, loss.balance, trip.balance) }
  }

  // So is every leak, and a truck that's short overall has something to be listed for.
  claim every leak in result.leaks { leak.verdict() is :loss }
  claim if result.total?.balance is some(whole) and whole.verdict() is :loss {
    result.leaks.size > 0 or result.trips.any(trip => trip.stands_alone())
  }

  // No two losses share a trip. Each trip's own is within it, as above, and a leak reaches only
  // into trips that have no loss of their own, and no other leak.
  claim every leak in result.leaks {
    is_within(leak, balances) and has_only_quiet_trips(leak, result.trips)
  }

  claim follow_each_other(balances), share_no_trip(result.leaks, balances)

  // A loss is never put down to the road alone, or a fill-up alone, if the truck stood for long.
  claim every trip in result.trips {
    if trip.loss() is some(loss) and stood_long(motion.rows, loss.span) {
      loss.place is not :on_the_road | :at_a_fill_up
    }
  }

  // No fuel falls between trips. They reach from the first level to the last, each fill-up and
  // engine row of that time is in exactly one, and each counts just its own.
  claim are_chained(balances, measured.levels)
  claim share_everything(balances, measured.levels, result.refuelings)
  claim every trip in balances { counts_its_own(trip, result.refuelings, engine.rows()) }

  // No trip ends at a full tank, so what's missing after one is measured from its receipts.
  claim every trip in balances { measured.levels.has(trip.closing) }

  // The truck's total counts all of them.
  claim if result.total?.balance is some(whole) {
    are_chained([whole], measured.levels)
      and counts_its_own(whole, result.refuelings, engine.rows())
      and every each in result.refuelings { has_fill_up(whole, each.fill_up) }
  } else {
    result.trips.is_empty()
  }

  // Over six logged hours before the first level, or after the last, are kept to be listed.
  claim result.unmeasured.misses_nothing(measured.levels, motion, engine)
  claim result.unmeasured.are_sound(engine)

  // A fill-up with no receipt rests on its two levels alone.
  claim every refueling in result.refuelings {
    if refueling.receipts.is_empty() {
      refueling.fill_up.gain_when_full is none and refueling.refilled == 0
    }
  }

  matches = evidence.match_fill_ups(measured, engine, receipts, limits.max_clock_difference)
  refuelings = matches.refuelings.filter(refueling => is_confirmed(refueling))
  levels = take measured.levels

  // A low sensor makes gains of its own, and taking those in would cancel the evidence against it.
  var ledger = Ledger { bias: bias.find(levels, refuelings, engine), levels, refuelings, engine }
  gains.take_in(edit ledger, motion)
  trips = outcomes.of_trips(ledger, motion)
  proof nothing_falls_between_trips(ledger, trips.map(trip => trip.balance))
  ends = unmeasured.find(ledger.levels, motion, ledger.engine)
  Findings {
    trips,
    leaks: leaks.find(trips, ledger),
    total: outcomes.of_total(ledger, trips, ends, motion),
    unmeasured: ends,
    refuelings: ledger.refuelings,
    unmatched: matches.unmatched,
    bias: ledger.bias,
  }
}

// A level that merely fell too little on a drive may be a stuck float. It takes a receipt or a
// real rise to call that a fill-up.
fn is_confirmed(refueling: Refueling) -> Bool {
  fill_up = refueling.fill_up
  not refueling.receipts.is_empty()
    or fill_up.rise() > fill_up.before.uncertainty + fill_up.after.uncertainty
}
