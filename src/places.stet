// Finds when and where most of a loss happened.
import ./balance { Balance }
import ./drains { no_intake }
import ./ledger { Ledger }
import ./motion { Motion, stood_long }
import ./units { Span }

pub type Place =
  | on_the_road
  | parked
  | at_a_fill_up
  | on_the_road_or_parked
  | at_a_fill_up_or_parked

// The balance that shows a loss, and when and where most of it happened.
pub data Loss { balance: Balance, span: Span, place: Place }

// Follows the loss of a trip or a part of it as it grows, and finds where it goes from a fifth of
// its final size to four fifths.
pub fn locate(ledger: Ledger, loss: Balance, motion: Motion) -> Loss {
  require loss.unexplained > 0
  proved require ledger.is_consistent(), ledger.levels.has(loss.opening)
  proved require loss.intake == no_intake or ledger.can_cut_at(loss.opening)
  claim result.balance == loss
  claim if stood_long(motion.rows, result.span) { result.place is not :on_the_road | :at_a_fill_up }

  var from = loss.opening, to = loss.closing, levels_passed = 0
  var previous = loss.opening, lost_so_far = 0
  for level in ledger.levels[
    ledger.levels.partition_point(level => level.time <= loss.opening.time)..
  ] {
    if loss.intake == no_intake {
      lost_so_far += drains.between(previous, level, ledger.engine, ledger.bias).unexplained
    } else {
      if ledger.is_during_fill_up(level) { continue }
      lost_so_far += ledger.balance(previous, level).unexplained
    }

    previous = level
    if 5 * lost_so_far >= 4 * loss.unexplained {
      to = level
      break
    }

    levels_passed += 1
    if 5 * lost_so_far <= loss.unexplained { (from, levels_passed) = (level, 0) }
  }

  // The levels don't show a night when the logger was off or the sensor covered, but the log does.
  span = Span { from: from.time, to: to.time }
  was_parked = motion.was_parked_during(span)
  place: Place = if not ledger.refuelings_between(from, to).is_empty() {
    if was_parked { :at_a_fill_up_or_parked } else { :at_a_fill_up }
  } else if from.stop == to.stop {
    :parked
  } else if levels_passed == 0 and not was_parked {
    :on_the_road
  } else {
    :on_the_road_or_parked
  }

  Loss { balance: loss, span, place }
}
