// The terms in which the claims about a trip's loss are stated.
part of losses

// Whether this is a loss, and is either the whole trip, or a drain, fill-up or visit within it.
pub spec fn is_loss_in(ledger: Ledger, loss: Balance, trip: Balance) -> Bool {
  trip.burn.is_complete
    and loss.burn.is_complete
    and loss.unexplained > loss.uncertainty
    and trip.opening.time <= loss.opening.time
    and loss.closing.time <= trip.closing.time
    and (loss == trip
      or is_drain(loss, ledger.levels, ledger.engine)
      or any each in ledger.refuelings {
        has_fill_up(trip, each.fill_up) and is_loss_at(ledger, loss, each, trip)
      })
}
