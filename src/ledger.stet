// Divides a truck's history into trips, and balances each one.
part proofs/ledger

import ./balance { Balance, Intake }
import ./bias { Bias }
import ./engine { Engine, logged_between }
import ./fill_ups { FillUp, are_among }
import ./levels { Level }
import ./matching { Refueling, fill_ups_of, pump_tolerance }
import ./rows { EngineRow }
import ./units { share_of }
import ./visits { divides_none }

pub data Ledger { levels: List<Level>, refuelings: List<Refueling>, engine: Engine, bias: Bias? }

// A trip ends at the last level of a stop. The first one begins at the first level of all.
pub fn Ledger.trips(self) -> List<Balance> {
  proved require @is_consistent()
  claim are_chained(result, @levels), every trip in result { @is_trip(trip) }
  claim follow_each_other(result)

  var trips = List<Balance>()
  if @levels.size < 2 { return trips }
  var opening = @levels[0]
  for i in 1..@levels.size - 1 {
    invariant @can_cut_at(opening), opening.time < @levels[i].time
    invariant if trips.is_empty() {
      opening == @levels[0]
    } else {
      trips[0].opening == @levels[0] and trips[trips.size - 1].closing == opening
    }

    invariant every k in 1..trips.size { trips[k].opening == trips[k - 1].closing }

    level = @levels[i]
    if @levels[i + 1].stop == level.stop or @is_during_fill_up(level) { continue }
    trips.push(@balance(opening, level))
    opening = level
  }

  trips.push(@balance(opening, @levels[@levels.size - 1]))
  trips
}

// The balance from the first level to the last. The errors of the levels between them cancel out,
// so this can show a steady leak that's too small to see in any one trip.
pub fn Ledger.overall(self) -> Balance? {
  proved require @is_consistent()
  claim if result is some(whole) {
    are_chained([whole], @levels)
      and counts_its_own(whole, @refuelings, @engine.rows())
      and every each in @refuelings { has_fill_up(whole, each.fill_up) }
  } else {
    @levels.size < 2
  }

  if @levels.size < 2 { none } else { @balance(@levels[0], @levels[@levels.size - 1]) }
}

pub fn Ledger.balance(self, opening: Level, closing: Level) -> Balance {
  proved require @is_consistent(), @can_cut_at(opening), @can_cut_at(closing)
  claim result.opening == opening, result.closing == closing
  claim counts_its_own(result, @refuelings, @engine.rows())
  claim result.intake.uncertainty
    == intake_error(@refuelings.filter(each => is_between(each.fill_up, opening, closing)))

  proof those_between_are_a_run(
    @refuelings,
    opening,
    closing,
    @refuelings_done_by(opening),
    @refuelings_done_by(closing),
  )
  intake = intake_of(@refuelings_between(opening, closing))
  Balance(opening, intake, @engine.burned(opening.time, closing.time), closing, @bias)
}

pub fn intake_of(refuelings: [Refueling]) -> Intake {
  claim is_intake_of(result, refuelings)
  claim result.uncertainty == intake_error(refuelings)

  var bought = 0, unreceipted = 0, uncertainty = 0
  for refueling in refuelings {
    if refueling.receipts.is_empty() {
      unreceipted += refueling.fill_up.added()
      uncertainty += refueling.fill_up.uncertainty
    } else {
      bought += refueling.bought()
    }
  }

  Intake { bought, unreceipted, uncertainty: uncertainty + share_of(bought, pump_tolerance) }
}

pub fn Ledger.refuelings_between(self, opening: Level, closing: Level) -> [Refueling] {
  proved require @is_consistent()

  @refuelings[@refuelings_done_by(opening)..@refuelings_done_by(closing)]
}

// A balance can't begin or end at such a level, since a receipt can't be divided.
pub fn Ledger.is_during_fill_up(self, level: Level) -> Bool {
  proved require @is_consistent(), @levels.has(level)
  claim result == not @can_cut_at(level)

  @refuelings.get(@refuelings_done_by(level)) is some(next)
    and next.fill_up.before.time < level.time
}

fn Ledger.refuelings_done_by(self, level: Level) -> Size {
  proved require @is_consistent()
  claim result <= @refuelings.size
  claim every i, each in @refuelings { (i < result) == (each.fill_up.after.time <= level.time) }

  @refuelings.partition_point(refueling => refueling.fill_up.after.time <= level.time)
}
