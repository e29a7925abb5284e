// The terms in which the claims about a trip's loss are stated.
part of losses

// Whether this is a loss, and is either the whole trip, or a drain, fill-up or visit within it.
pub spec fn is_loss_in(ledger: Ledger, loss: Balance, trip: Balance) -> Bool {
  is_loss_within(loss, trip)
    and (loss == trip
      or is_drain(loss, ledger.levels, ledger.engine)
      or is_at_a_fill_up(ledger, loss, trip))
}

// Whether this is a loss, and is either the whole trip, a drain within it, or one of these.
pub spec fn is_chosen_from(
  ledger: Ledger,
  loss: Balance,
  trip: Balance,
  shortfalls: [Shortfall],
) -> Bool {
  is_loss_within(loss, trip)
    and (loss == trip
      or is_drain(loss, ledger.levels, ledger.engine)
      or any each in shortfalls { each.loss == loss })
}

spec fn is_loss_within(loss: Balance, trip: Balance) -> Bool {
  trip.burn.is_complete
    and loss.burn.is_complete
    and loss.unexplained > loss.uncertainty
    and trip.opening.time <= loss.opening.time
    and loss.closing.time <= trip.closing.time
}
