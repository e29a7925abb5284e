// Decides what's unfinished. A fill-up is if it may have gone on after the truck's last level,
// since a driver who pauses at the pump, and then fills to the brim or drives off, leaves no level
// until a later stop. A trip or a total is if such fill-ups are its only loss.
part proofs/unfinished

import ./balance { Balance }
import ./ledger { Ledger, has_fill_up }
import ./levels { Level }
import ./losses
import ./matching { Refueling }
import ./motion { Motion }
import ./shortfalls { Shortfall }

// The longest time from a fill-up's last level to the truck's.
const max_pause = 60m

// A log that ends this soon after the last level leaves no time to pump the rest.
const max_quiet_end = 15m

// Whether the trip has unfinished fill-ups, and no loss but by what those are short by.
pub fn excuses_trip(
  ledger: Ledger,
  trip: Balance,
  shortfalls: [Shortfall],
  motion: Motion,
) -> Bool {
  proved require ledger.is_consistent(), ledger.is_trip(trip)
  claim if result {
    ledger.levels.last() is some(last) and any each in ledger.refuelings {
      has_fill_up(trip, each.fill_up) and is_cut_short(each, last, motion)
    }
  }

  unfinished = find(ledger.refuelings_between(trip.opening, trip.closing), ledger.levels, motion)
  not unfinished.is_empty()
    and is_short_only_by(unfinished, trip)
    and shortfalls.all(shortfall => unfinished.any(each => each.fill_up == shortfall.fill_up))
    and losses.largest_drain(ledger, trip, ledger.bias) is none
}

// Whether a truck's total would be no loss without what its unfinished fill-ups are short by.
pub fn excuses_total(ledger: Ledger, total: Balance, motion: Motion) -> Bool {
  is_short_only_by(find(ledger.refuelings, ledger.levels, motion), total)
}

fn find(refuelings: [Refueling], levels: [Level], motion: Motion) -> List<Refueling> {
  claim every each in result {
    refuelings.has(each) and levels.last() is some(last) and is_cut_short(each, last, motion)
  }

  last = levels.last() else return []
  if (motion.logged?.to else last.time) - last.time <= max_quiet_end { return [] }
  refuelings.filter(each => {
    end = each.fill_up.after
    end.stop == last.stop
      and last.time - end.time <= max_pause
      and not each.fill_up.has_full_tank()
      and each.is_overpaid()
  })
}

// Whether a balance that has these fill-ups would be no loss without what they're short by.
fn is_short_only_by(unfinished: [Refueling], balance: Balance) -> Bool {
  balance.surely_missing() <= unfinished.sum(each => each.bought() - each.measured())
}
