// Decides the outcome of each trip, and of a truck's total. The report only words them.
part proofs/outcomes

import ./balance { Balance }
import ./ledger { Ledger, has_fill_up }
import ./levels { Level }
import ./losses { is_loss_in }
import ./matching { Refueling }
import ./motion { Motion, stood_long }
import ./places { Loss }
import ./shortfalls { Shortfall, are_short_by_at_most }
import ./unfinished { is_cut_short }
import ./unmeasured { Unmeasured }

pub type Outcome =
  | ok
  | no_temperature  // ok, but only with the wide uncertainty of an unknown temperature
  | surplus
  | engine_log_gap
  | unfinished             // it would have a loss, but only by its unfinished fill-ups
  | loss(Loss)             // the trip as a whole is a loss, though a part of it may be listed
  | loss_in_part(Loss)     // a part is a loss, and the whole is within its uncertainty
  | loss_in_surplus(Loss)  // a part is a loss, and the whole is a surplus

pub type Trip { pub readonly balance: Balance, pub readonly outcome: Outcome }
  claim @outcome.agrees_with(@balance)

pub fn Trip.loss(self) -> Loss? {
  match @outcome {
    :loss(loss) | :loss_in_part(loss) | :loss_in_surplus(loss) => loss
    :ok | :no_temperature | :surplus | :engine_log_gap | :unfinished => none
  }
}

// Such a trip is listed by itself, and is in no run of trips.
pub fn Trip.stands_alone(self) -> Bool {
  @loss() is not none or @outcome is :unfinished | :engine_log_gap
}

pub fn of_trips(ledger: Ledger, motion: Motion) -> List<Trip> {
  proved require ledger.is_consistent()
  claim result.map(trip => trip.balance) == ledger.trips()
  claim every trip in result { trip.has_its_loss(ledger, motion) }
  claim every trip in result { trip.lists_its_fill_ups(ledger) }
  claim every trip in result {
    if trip.outcome is :unfinished { trip.is_cut_short(ledger.refuelings, ledger.levels, motion) }
  }

  ledger.trips().map(trip => judge(ledger, trip, shortfalls.with_visits(ledger, trip), motion))
}

pub fn judge(ledger: Ledger, balance: Balance, shortfalls: [Shortfall], motion: Motion) -> Trip {
  proved require ledger.is_consistent(), ledger.is_trip(balance)
  proved require every each in shortfalls { each.is_in(balance, ledger) }
  claim result.balance == balance

  missing = losses.in_trip(ledger, balance, shortfalls)
    else return Trip { balance, outcome: without_a_loss(balance) }
  if unfinished.excuses_trip(ledger, balance, shortfalls, motion) {
    return Trip { balance, outcome: :unfinished }
  }

  Trip { balance, outcome: with_a_loss(balance, places.locate(ledger, missing, motion)) }
}

fn without_a_loss(trip: Balance) -> Outcome {
  lacks_temperature = trip.opening.lacks_temperature or trip.closing.lacks_temperature
  match trip.verdict() {
    :within_uncertainty => if lacks_temperature { :no_temperature } else { :ok }
    :surplus => :surplus
    :engine_log_gap => :engine_log_gap
    :loss => panic("a trip that's a loss has one")
  }
}

fn with_a_loss(trip: Balance, loss: Loss) -> Outcome {
  match trip.verdict() {
    :loss => :loss(loss)
    :within_uncertainty => :loss_in_part(loss)
    :surplus => :loss_in_surplus(loss)
    :engine_log_gap => panic("a trip with a gap has no loss")
  }
}

pub type TotalOutcome =
  | ok
  | ok_in_part  // some logged time has no level, or a trip is ok without a temperature
  | surplus
  | engine_log_gap
  | unfinished  // it would be a loss, but only by its unfinished fill-ups
  | loss

// The balance from a truck's first level to its last.
pub data Total { balance: Balance, outcome: TotalOutcome }

pub fn of_total(ledger: Ledger, trips: [Trip], unmeasured: Unmeasured, motion: Motion) -> Total? {
  proved require ledger.is_consistent()
  claim result?.balance == ledger.overall()

  balance = try ledger.overall()
  is_partial =
    not unmeasured.stretches().is_empty() or trips.any(trip => trip.outcome is :no_temperature)
  outcome: TotalOutcome = match balance.verdict() {
    :within_uncertainty => if is_partial { :ok_in_part } else { :ok }
    :surplus => :surplus
    :engine_log_gap => :engine_log_gap
    :loss => if unfinished.excuses_total(ledger, balance, motion) { :unfinished } else { :loss }
  }

  Total { balance, outcome }
}
