// Divides a truck's history into trips, and balances each one.
import ./balance { Balance, Intake }
import ./bias { Bias }
import ./engine { Engine }
import ./fill_ups { are_among }
import ./levels { Level }
import ./matching { Refueling, fill_ups_of, pump_tolerance }
import ./motion { Motion }
import ./units { Span, share_of }

pub data Ledger { levels: List<Level>, refuelings: List<Refueling>, engine: Engine, bias: Bias? }

// The levels' times rise, and the refuelings begin and end at those levels, in order.
pub spec fn Ledger.is_consistent(self) -> Bool {
  @engine.knows_all(@levels, []) and are_among(fill_ups_of(@refuelings), @levels)
}

fn Ledger.refuelings_done_by(self, level: Level) -> Size {
  @refuelings.partition_point(refueling => refueling.fill_up.after.time <= level.time)
}

fn Ledger.refuelings_between(self, opening: Level, closing: Level) -> [Refueling] {
  @refuelings[@refuelings_done_by(opening)..@refuelings_done_by(closing)]
}

// A balance can't begin or end at such a level, since a receipt can't be divided.
fn Ledger.is_during_fill_up(self, level: Level) -> Bool {
  @refuelings.get(@refuelings_done_by(level)) is some(next)
    and next.fill_up.before.time < level.time
}

fn intake_of(refuelings: [Refueling]) -> Intake {
  var bought = 0, unreceipted = 0, uncertainty = 0
  for refueling in refuelings {
    if refueling.receipts.is_empty() {
      unreceipted += refueling.fill_up.added()
      uncertainty += refueling.fill_up.uncertainty
    } else {
      bought += refueling.bought()
    }
  }

  Intake { bought, unreceipted, uncertainty: uncertainty + share_of(bought, pump_tolerance) }
}

fn Ledger.balance(self, opening: Level, closing: Level) -> Balance {
  proved require @engine.knows(opening.time), @engine.knows(closing.time)
  claim result.opening == opening, result.closing == closing

  intake = intake_of(@refuelings_between(opening, closing))

  // An unreceipted fill-up was measured by the same sensor, so its share of the error cancels out.
  measured_change = closing.volume - opening.volume - intake.unreceipted
  bias_error = if @bias is some(known) { known.error_in(measured_change) } else { 0 }
  Balance(opening, intake, @engine.burned(opening.time, closing.time), closing, bias_error)
}

// The balance from the first level to the last. The errors of the levels between them cancel out,
// so this can show a steady leak that's too small to see in any one trip.
pub fn Ledger.overall(self) -> Balance? {
  proved require @is_consistent()

  if @levels.size < 2 { none } else { @balance(@levels[0], @levels[@levels.size - 1]) }
}

// A trip ends at the last level of a stop. The first one begins at the first level of all.
pub fn Ledger.trips(self) -> List<Balance> {
  proved require @is_consistent()

  // The trips reach from the first level to the last, and each opens where the one before closed.
  claim result.is_empty() == (@levels.size < 2)
  claim if not result.is_empty() {
    result[0].opening == @levels[0] and result[result.size - 1].closing == @levels[@levels.size - 1]
  }

  claim every i in 1..result.size { result[i].opening == result[i - 1].closing }

  claim every trip in result { @levels.has(trip.opening) }

  var trips = List<Balance>()
  if @levels.size < 2 { return trips }
  var opening = @levels[0]
  for i in 1..@levels.size - 1 {
    invariant @engine.knows(opening.time)
    invariant if trips.is_empty() {
      opening == @levels[0]
    } else {
      trips[0].opening == @levels[0] and trips[trips.size - 1].closing == opening
    }

    invariant every k in 1..trips.size { trips[k].opening == trips[k - 1].closing }
    invariant @levels.has(opening), every trip in trips { @levels.has(trip.opening) }

    level = @levels[i]
    if @levels[i + 1].stop == level.stop or @is_during_fill_up(level) { continue }
    trips.push(@balance(opening, level))
    opening = level
  }

  trips.push(@balance(opening, @levels[@levels.size - 1]))
  trips
}

pub type Place =
  | on_the_road
  | parked
  | at_a_fill_up
  | on_the_road_or_parked
  | at_a_fill_up_or_parked

// When and where most of a loss happened.
pub data Whereabouts { span: Span, place: Place }

// Follows the loss as it grows through the trip, and finds where it goes from a fifth of its final
// size to four fifths.
pub fn Ledger.locate_loss(self, trip: Balance, motion: Motion) -> Whereabouts {
  require trip.unexplained > 0
  proved require @is_consistent(), @levels.has(trip.opening)

  var from = trip.opening, to = trip.closing, levels_passed = 0
  var previous = trip.opening, lost_so_far = 0
  for level in @levels[@levels.partition_point(level => level.time <= trip.opening.time)..] {
    if @is_during_fill_up(level) { continue }
    lost_so_far += @balance(previous, level).unexplained
    previous = level
    if 5 * lost_so_far >= 4 * trip.unexplained {
      to = level
      break
    }

    levels_passed += 1
    if 5 * lost_so_far <= trip.unexplained { (from, levels_passed) = (level, 0) }
  }

  // The levels don't show a night when the logger was off or the sensor covered, but the log does.
  span = Span { from: from.time, to: to.time }
  was_parked = motion.was_parked_during(span)
  place: Place = if not @refuelings_between(from, to).is_empty() {
    if was_parked { :at_a_fill_up_or_parked } else { :at_a_fill_up }
  } else if from.stop == to.stop {
    :parked
  } else if levels_passed == 0 and not was_parked {
    :on_the_road
  } else {
    :on_the_road_or_parked
  }

  Whereabouts { span, place }
}
