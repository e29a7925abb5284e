// The terms in which the claims about a trip's outcome are stated.
part of outcomes

spec fn Outcome.agrees_with(self, trip: Balance) -> Bool {
  lacks_temperature = trip.opening.lacks_temperature or trip.closing.lacks_temperature
  match self {
    :ok => trip.verdict() is :within_uncertainty and not lacks_temperature
    :no_temperature => trip.verdict() is :within_uncertainty and lacks_temperature
    :surplus | :loss_in_surplus(_) => trip.verdict() is :surplus
    :engine_log_gap => not trip.burn.is_complete
    :unfinished => trip.burn.is_complete
    :loss(_) => trip.verdict() is :loss
    :loss_in_part(_) => trip.verdict() is :within_uncertainty
  }
}

spec fn Trip.has_its_loss(self, ledger: Ledger, motion: Motion) -> Bool {
  loss = @loss() else return @outcome is :unfinished or @balance.verdict() is not :loss
  is_loss_in(ledger, loss.balance, @balance)
    and (@balance.verdict() is not :loss or loss.balance.unexplained >= @balance.unexplained)
    and not (stood_long(motion.rows, loss.span) and loss.place is :on_the_road | :at_a_fill_up)
}

pub spec fn Trip.lists_its_fill_ups(self, ledger: Ledger) -> Bool {
  @outcome is :unfinished
    or not @balance.burn.is_complete
    or are_short_by_at_most(ledger, @balance, @loss()?.balance.unexplained else 0)
}

pub spec fn Trip.is_cut_short(
  self,
  refuelings: [Refueling],
  levels: [Level],
  motion: Motion,
) -> Bool {
  levels.last() is some(last) and any each in refuelings {
    has_fill_up(@balance, each.fill_up) and is_cut_short(each, last, motion)
  }
}
