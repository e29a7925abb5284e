// Reconciles one truck, from its logs and receipts to its findings.
import ./balance { Balance }
import ./bias { Bias }
import ./engine { Engine }
import ./evidence
import ./ledger {
  Ledger, Loss, are_chained, counts_its_own, has_fill_up, is_loss_in, nothing_falls_between_trips,
  share_everything,
}
import ./levels { Survey }
import ./matching { Receipt, Refueling, times_used }
import ./motion { stood_long }
import ./units { Height, Percent }

pub data Limits {
  max_clock_difference: Duration,
  max_slosh: Height,
  engine_tolerance: Percent,
  max_engine_gap: Duration,
}

pub data Trip { balance: Balance, loss: Loss? }

// `overall` is none, and there are no trips, if the log has fewer than two steady levels.
pub data Findings {
  trips: List<Trip>,
  overall: Balance?,
  refuelings: List<Refueling>,
  unmatched: List<Receipt>,
  bias: Bias?,
}

pub fn reconcile(
  take survey: Survey,
  take engine: Engine,
  receipts: [Receipt],
  limits: Limits,
) -> Findings {
  spec balances = result.trips.map(trip => trip.balance)
  proved require engine.knows_all(survey.measured.levels, survey.measured.full_tanks)

  // No receipt is counted twice or dropped.
  claim every receipt: Receipt {
    times_used(receipt, result.refuelings, result.unmatched)
      == receipts.count(each => each == receipt)
  }

  // If the engine log covers a trip, and more than the uncertainty is gone, all of that is a loss.
  claim every trip in result.trips {
    if trip.balance.burn.is_complete and trip.balance.unexplained > trip.balance.uncertainty {
      trip.loss is some(loss) and loss.balance.unexplained >= trip.balance.unexplained
    }
  }

  // Every loss is beyond the uncertainty, either of its trip or of a drain within it.
  claim every trip in result.trips {
    if trip.loss is some(loss) {
      is_loss_in(loss.balance, trip.balance, survey.measured.levels, engine)
    }
  }

  // A loss is never put down to the road alone, or a fill-up alone, if the truck stood for long.
  claim every trip in result.trips {
    if trip.loss is some(loss) and stood_long(survey.motion.rows, loss.span) {
      loss.place is not :on_the_road | :at_a_fill_up
    }
  }

  // No fuel falls between trips. They reach from the first level to the last, each fill-up and
  // engine row of that time is in exactly one, and each counts just its own.
  claim are_chained(balances, survey.measured.levels)
  claim share_everything(balances, survey.measured.levels, result.refuelings)
  claim every trip in balances { counts_its_own(trip, result.refuelings, engine.rows()) }

  // No trip ends at a full tank, so what's missing after one is measured from its receipts.
  claim every trip in balances { survey.measured.levels.has(trip.closing) }

  // The truck's total counts all of them.
  claim if result.overall is some(whole) {
    are_chained([whole], survey.measured.levels)
      and counts_its_own(whole, result.refuelings, engine.rows())
      and every each in result.refuelings { has_fill_up(whole, each.fill_up) }
  } else {
    result.trips.is_empty()
  }

  // A fill-up with no receipt rests on its two levels alone.
  claim every refueling in result.refuelings {
    if refueling.receipts.is_empty() { refueling.fill_up.gain_when_full is none }
  }

  (measured, motion) = survey.into_parts()
  matches = evidence.match_fill_ups(measured, engine, receipts, limits.max_clock_difference)
  refuelings = matches.refuelings.filter(refueling => is_confirmed(refueling))
  levels = take measured.levels
  ledger = Ledger { bias: bias.find(levels, refuelings, engine), levels, refuelings, engine }
  accounts = ledger.trips()
  proof nothing_falls_between_trips(ledger, accounts)
  trips = accounts.map(balance => Trip {
    balance,
    loss: ledger.loss_in(balance).map(loss => ledger.locate_loss(loss, motion)),
  })

  prove trips.map(trip => trip.balance) == accounts
  Findings {
    trips,
    overall: ledger.overall(),
    refuelings: ledger.refuelings,
    unmatched: matches.unmatched,
    bias: ledger.bias,
  }
}

// A level that merely fell too little on a drive may be a stuck float. It takes a receipt or a
// real rise to call that a fill-up.
fn is_confirmed(refueling: Refueling) -> Bool {
  fill_up = refueling.fill_up
  not refueling.receipts.is_empty()
    or fill_up.rise() > fill_up.before.uncertainty + fill_up.after.uncertainty
}
