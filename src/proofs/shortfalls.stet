// What is missing at a fill-up and over its visit, worked out apart from the code that finds it.
part of shortfalls

// What was bought at a fill-up and is gone by its last level, beyond all that could explain it.
// With no receipt or a gap in the engine log, nothing is known to be.
spec fn missing_at(refueling: Refueling, engine: Engine, bias: Bias?) -> Int {
  (before, after) = (refueling.fill_up.before, refueling.fill_up.after)
  if not (engine.knows(before.time) and engine.knows(after.time) and before.time < after.time) {
    return 0
  }

  burn = engine.burned(before.time, after.time)
  if refueling.receipts.size == 0 or not burn.is_complete { return 0 }
  bought = refueling.receipts.sum(receipt => Int(receipt.volume))
  rise = after.volume - before.volume
  sensor_error = if bias is some(known) { known.error_bound(rise) } else { 0 }
  uncertainty = before.uncertainty + after.uncertainty + burn.uncertainty + sensor_error
  bought - bought.ceil_div(200) - burn.volume - rise - uncertainty
}

// As much of that as a full tank shows to have gone in, and so not into cans.
spec fn missing_from_full_tank(refueling: Refueling, engine: Engine, bias: Bias?) -> Int {
  opaque
  if refueling.fill_up.gain_when_full is none { return 0 }
  bought = refueling.receipts.sum(receipt => Int(receipt.volume))
  missing_at(refueling, engine, bias)
    - max(bought - refueling.fill_up.size() - refueling.refilled, 0)
}

// Whether it runs from a paid fill-up's first level to its last, and counts just that time's fuel.
spec fn is_balance_of(balance: Balance, refueling: Refueling, engine: Engine) -> Bool {
  refueling.receipts.size > 0
    and balance.opening == refueling.fill_up.before
    and balance.closing == refueling.fill_up.after
    and is_intake_of(balance.intake, [refueling])
    and balance.burn.volume
      == logged_between(engine.rows(), balance.opening.time, balance.closing.time)
}

// What went in during a visit, and is neither in the tank at its end nor burned.
spec fn short_over(visit: Visit, refuelings: [Refueling], engine: Engine) -> Int {
  own = refuelings.filter(each => is_between(each.fill_up, visit.first, visit.last))
  own.sum(each => each.receipts.sum(receipt => Int(receipt.volume)))
    + own.sum(each => if each.receipts.is_empty() { each.fill_up.size() } else { 0 })
    - logged_between(engine.rows(), visit.first.time, visit.last.time)
    - (visit.last.volume - visit.first.volume)
}

// As much of that as nothing could explain.
spec fn missing_over(visit: Visit, refuelings: [Refueling], engine: Engine, bias: Bias?) -> Int {
  (first, last) = (visit.first, visit.last)
  if not (engine.knows(first.time) and engine.knows(last.time) and first.time < last.time) {
    return 0
  }

  burn = engine.burned(first.time, last.time)
  if not burn.is_complete { return 0 }
  own = refuelings.filter(each => is_between(each.fill_up, first, last))
  unreceipted = own.sum(each => if each.receipts.is_empty() { each.fill_up.size() } else { 0 })
  paid_rise = last.volume - first.volume - unreceipted
  sensor_error = if bias is some(known) { known.error_bound(paid_rise) } else { 0 }
  uncertainty = first.uncertainty + last.uncertainty + burn.uncertainty + sensor_error
  short_over(visit, refuelings, engine) - intake_error(own) - uncertainty
}

// What's missing beyond the uncertainty, both at this fill-up and over its visit.
spec fn owed_for(ledger: Ledger, refueling: Refueling, trip: Balance) -> Int {
  opaque
  visit = visit_of(refueling.fill_up, trip.span(), ledger.levels, ledger.refuelings)
  min(
    missing_at(refueling, ledger.engine, ledger.bias),
    missing_over(visit, ledger.refuelings, ledger.engine, ledger.bias),
  )
}

// Whether it's the balance of this paid fill-up or of its visit, and no more than is missing over
// that visit. So a fill-up whose visit accounts for all its fuel is never a loss, unless fuel went
// from its full tank.
spec fn is_loss_at(ledger: Ledger, loss: Balance, refueling: Refueling, trip: Balance) -> Bool {
  visit = visit_of(refueling.fill_up, trip.span(), ledger.levels, ledger.refuelings)
  if is_balance_of(loss, refueling, ledger.engine) {
    loss.unexplained <= short_over(visit, ledger.refuelings, ledger.engine)
      or missing_from_full_tank(refueling, ledger.engine, ledger.bias) > 0
  } else {
    refueling.receipts.size > 0
      and loss.opening == visit.first
      and ledger.can_cut_at(visit.first)
      and loss.closing == visit.last
      and counts_its_own(loss, ledger.refuelings, ledger.engine.rows())
  }
}

// If the volume is 0, nothing is gone from its full tank either.
spec fn is_short_by_at_most(
  ledger: Ledger,
  refueling: Refueling,
  trip: Balance,
  volume: Int,
) -> Bool {
  owed_for(ledger, refueling, trip) <= volume
    and (volume > 0 or missing_from_full_tank(refueling, ledger.engine, ledger.bias) <= 0)
}

pub spec fn are_short_by_at_most(ledger: Ledger, trip: Balance, volume: Int) -> Bool {
  every each in ledger.refuelings {
    if has_fill_up(trip, each.fill_up) { is_short_by_at_most(ledger, each, trip, volume) }
  }
}

// Whether it's a loss within the trip, from a level at which a balance may begin.
pub spec fn Shortfall.is_in(self, trip: Balance, ledger: Ledger) -> Bool {
  @loss.verdict() is :loss
    and ledger.can_cut_at(@loss.opening)
    and trip.opening.time <= @loss.opening.time
    and @loss.closing.time <= trip.closing.time
}

// Whether it's the loss of one of the trip's fill-ups, once that's been judged over its visit.
pub spec fn is_at_a_fill_up(ledger: Ledger, loss: Balance, trip: Balance) -> Bool {
  any each in ledger.refuelings {
    has_fill_up(trip, each.fill_up) and is_loss_at(ledger, loss, each, trip)
  }
}

// Whether the fill-up is short by nothing, or by no more than one of the shortfalls surely shows.
spec fn is_covered(
  ledger: Ledger,
  refueling: Refueling,
  trip: Balance,
  shortfalls: [Shortfall],
) -> Bool {
  is_short_by_at_most(ledger, refueling, trip, 0) or any each in shortfalls {
    is_short_by_at_most(ledger, refueling, trip, each.loss.surely_missing())
  }
}
