// Finds the fill-ups that may have gone on after the truck's last level. A driver who pauses at the
// pump, and then fills to the brim or drives off, leaves no level until a later stop.
import ./balance { Balance }
import ./ledger { Ledger, has_fill_up }
import ./levels { Level }
import ./losses
import ./matching { Refueling }
import ./motion { Motion }
import ./shortfalls { loss_at }

// The longest time from a fill-up's last level to the truck's.
const max_pause = 60m

// A log that ends this soon after the last level leaves no time to pump the rest.
const max_quiet_end = 15m

// Whether the sensor log goes on for over 15 minutes after the truck's last level, and that's at
// the stop where this fill-up ends, at most an hour later.
pub spec fn is_cut_short(refueling: Refueling, last: Level, motion: Motion) -> Bool {
  end = refueling.fill_up.after
  end.stop == last.stop
    and last.time - end.time <= 60m
    and motion.rows.last() is some(row)
    and row.time - last.time > 15m
}

pub fn find(refuelings: [Refueling], levels: [Level], motion: Motion) -> List<Refueling> {
  claim every each in result {
    refuelings.has(each) and levels.last() is some(last) and is_cut_short(each, last, motion)
  }

  last = levels.last() else return []
  if (motion.logged?.to else last.time) - last.time <= max_quiet_end { return [] }
  refuelings.filter(each => {
    end = each.fill_up.after
    end.stop == last.stop
      and last.time - end.time <= max_pause
      and not each.fill_up.has_full_tank()
      and each.is_overpaid()
  })
}

// Whether a balance that has these fill-ups would be no loss without what they're short by.
pub fn explain(unfinished: [Refueling], balance: Balance) -> Bool {
  balance.surely_missing() <= unfinished.sum(each => each.bought() - each.fill_up.added())
}

// Whether the trip has some of these fill-ups, and no loss but by what those are short by.
pub fn loses_only_at(ledger: Ledger, cut_short: [Refueling], trip: Balance) -> Bool {
  proved require ledger.is_consistent(),
    ledger.can_cut_at(trip.opening),
    ledger.can_cut_at(trip.closing)
  claim if result {
    any each in cut_short { has_fill_up(trip, each.fill_up) }
  }

  own = ledger.refuelings_between(trip.opening, trip.closing)
  excused = own.filter(each => cut_short.has(each))
  not excused.is_empty()
    and explain(excused, trip)
    and own.all(each => excused.has(each) or loss_at(ledger, each, trip) is none)
    and losses.largest_drain(ledger, trip, ledger.bias) is none
}
