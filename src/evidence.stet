// Decides which full tanks to believe. A faulty sensor can read full too, so it takes a receipt.
//
// Matching starts here, and has three layers. Each of them runs the next, often several times.
//
// A. `match_fill_ups` chooses the full tanks.
//    1. It believes them all, and drops those that get no receipt (`drop_unpaid`).
//    2. It tries each dropped fill-up again, and keeps it if every full tank is then paid.
//
// B. `match_with` settles the fill-ups, for one choice of full tanks.
//    1. It finds them (`fill_ups.find`), and matches them without refills (`match_receipts`).
//    2. It cuts a joined one where that would hide a purchase or a loss (`parts_of`).
//    3. It finds each part's refills (`refills.find`), and matches afresh (`match_with_refills`).
//
// C. Those two functions of matching.stet give out the receipts, by the steps in draft.stet.
//    1. Each fill-up gets a run of receipts that fits within 15%, or else 50% (`match_unpaid`).
//    2. As many as possible are made exact (`make_exact`). It takes the first of these that helps,
//       until none does: neighbors share theirs out (`share_again`), a fill-up picks among the
//       unmatched ones (`choose_again`, and then step 1), or two pick together (`pick_together`).
//    3. In `match_with_refills` only, full tanks take the receipts that they're short of
//       (`pay_for_full_tanks`). If any does, step 2 runs again.
//    4. A full tank gives up receipts that an unpaid fill-up has the better right to
//       (`reserve_from_full_tanks`). If any does, step 1 starts afresh, with those reserved.
//
// Gains are taken in afterward, by gains.stet. That changes no fill-up's receipts.
import ./engine { Engine }
import ./fill_ups { FillUp, are_among }
import ./levels { FullTank, Level, Measurements, full_tanks_are_in_order }
import ./matching { Matching, Receipt, Refueling, fill_ups_of, times_used }
import ./refills

// Finds the fill-ups, and matches the receipts to them. A till's clock may be off by `reach`.
pub fn match_fill_ups(
  measured: Measurements,
  engine: Engine,
  receipts: [Receipt],
  reach: Duration,
) -> Matching {
  proved require engine.knows_all(measured.levels, measured.full_tanks)
  claim are_among(fill_ups_of(result.refuelings), measured.levels)
  claim every receipt: Receipt {
    times_used(receipt, result.refuelings, result.unmatched)
      == receipts.count(each => each == receipt)
  }

  claim every refueling in result.refuelings { not is_unpaid_full_tank(refueling) }

  (levels, full_tanks) = (measured.levels[..], measured.full_tanks[..])
  var belief = drop_unpaid(full_tanks, levels, engine, receipts, reach)
  if belief.full_tanks.size == full_tanks.size { return belief.matches }

  // A full tank may have been unpaid only because a faulty one was in the way, and have gone with
  // it. So each fill-up that was dropped is tried again, beside just those that are believed.
  near_a_receipt = fill_ups.find(levels, full_tanks, engine).filter(fill_up => {
    receipts.any(receipt => receipt.is_near(fill_up.span(), reach))
  })

  loop {
    invariant belief.is_sound(levels, engine, receipts)

    count = belief.full_tanks.size
    for fill_up in near_a_receipt {
      more = with_those_of(fill_up, belief.full_tanks, full_tanks) else continue
      matches = match_with(more, levels, engine, receipts, reach)
      if are_all_paid(matches) { belief = Belief { full_tanks: more, matches } }
    }

    if belief.full_tanks.size == count { return belief.matches }
  }
}

// The full tanks that are believed, and the matches that follow from them.
data Belief { full_tanks: List<FullTank>, matches: Matching }

spec fn Belief.is_sound(self, levels: [Level], engine: Engine, receipts: [Receipt]) -> Bool {
  engine.knows_all(levels, @full_tanks)
    and are_among(fill_ups_of(@matches.refuelings), levels)
    and (every refueling in @matches.refuelings { not is_unpaid_full_tank(refueling) })
    and every receipt: Receipt {
      times_used(receipt, @matches.refuelings, @matches.unmatched)
        == receipts.count(each => each == receipt)
    }
}

fn drop_unpaid(
  full_tanks: [FullTank],
  levels: [Level],
  engine: Engine,
  receipts: [Receipt],
  reach: Duration,
) -> Belief {
  proved require engine.knows_all(levels, full_tanks)
  claim result.is_sound(levels, engine, receipts)

  var candidates = copy full_tanks
  loop {
    with_all = match_with(candidates, levels, engine, receipts, reach)
    if are_all_paid(with_all) { return Belief { full_tanks: candidates, matches: with_all } }

    // An unpaid full tank may have hidden smaller fill-ups, so everything is matched afresh.
    paid = without_unpaid(candidates, with_all)
    matches = match_with(paid, levels, engine, receipts, reach)
    if are_all_paid(matches) { return Belief { full_tanks: paid, matches } }

    // Those took receipts back from other full tanks, which now go. The ones that they had left
    // unpaid get another try.
    candidates = without_unpaid(candidates, matches)
  }
}

// Adds a fill-up's full tanks to those that are believed. Returns none if it has no full tank, or
// one that's believed already.
fn with_those_of(fill_up: FillUp, believed: [FullTank], all: [FullTank]) -> List<FullTank>? {
  proved require full_tanks_are_in_order(believed), full_tanks_are_in_order(all)
  claim if result is some(more) {
    full_tanks_are_in_order(more)
      and every full_tank in more { believed.has(full_tank) or all.has(full_tank) }
  }

  own = fill_ups.full_tanks_between(all, fill_up.before, fill_up.after)
  at = believed.partition_point(full_tank => full_tank.time < fill_up.before.time)
  if own.is_empty() or believed.get(at) is some(next) and next.time < fill_up.after.time {
    return none
  }

  believed[..at] + own + believed[at..]
}

fn match_with(
  full_tanks: [FullTank],
  levels: [Level],
  engine: Engine,
  receipts: [Receipt],
  reach: Duration,
) -> Matching {
  proved require engine.knows_all(levels, full_tanks)
  claim are_among(fill_ups_of(result.refuelings), levels)

  joined = matching.match_receipts(fill_ups.find(levels, full_tanks, engine), receipts, reach)
  var parts = List<FillUp>()
  for i, refueling in joined.refuelings {
    invariant are_among(parts, levels)
    invariant every part in parts {
      i > 0 and part.after.time <= joined.refuelings[i - 1].fill_up.after.time
    }

    parts.append(parts_of(refueling, joined.unmatched, levels, full_tanks, engine, reach))
  }

  // Refills only count now, since one that can be a fill-up of its own is better off so.
  refilled = parts.map(part => refills.find(part, levels, full_tanks, engine))
  matching.match_with_refills(parts, refilled, receipts, reach)
}

fn without_unpaid(full_tanks: [FullTank], matches: Matching) -> List<FullTank> {
  claim every full_tank in result { full_tanks.has(full_tank) }
  claim if full_tanks_are_in_order(full_tanks) { full_tanks_are_in_order(result) }

  unpaid = matches.refuelings.filter(refueling => is_unpaid_full_tank(refueling))
  full_tanks.filter(full_tank => {
    next = unpaid.get(unpaid.partition_point(each => each.fill_up.after.time < full_tank.time))
    not (next is some(refueling) and refueling.fill_up.before.time < full_tank.time)
  })
}

fn are_all_paid(matches: Matching) -> Bool {
  not matches.refuelings.any(refueling => is_unpaid_full_tank(refueling))
}

fn is_unpaid_full_tank(refueling: Refueling) -> Bool {
  refueling.fill_up.has_full_tank() and refueling.receipts.is_empty()
}

// A full tank that's drained is soon filled again. Joined, the two fill-ups are no larger than the
// first, and the second would cancel the theft. So where that hides a purchase or a loss, this cuts
// the fill-up after each drain. Otherwise it returns it whole.
fn parts_of(
  refueling: Refueling,
  unmatched: [Receipt],
  levels: [Level],
  full_tanks: [FullTank],
  engine: Engine,
  reach: Duration,
) -> List<FillUp> {
  proved require engine.knows_all(levels, full_tanks), refueling.fill_up.is_among(levels)
  claim are_among(result, levels), refueling.fill_up.spans(result)

  whole = refueling.fill_up
  if not whole.has_full_tank() or refueling.receipts.is_empty() { return [whole] }

  parts = whole.cut_at_drains(levels, full_tanks, engine)
  if parts.size < 2 { return [whole] }

  shortfall = max(refueling.bought() - whole.gain(), 0)
  hides_loss = whole.largest_loss(levels, engine) > shortfall + whole.uncertainty
  apart = matching.match_receipts(parts, refueling.receipts + unmatched, reach)
  hides_purchase = apart.unmatched.size < unmatched.size
    and apart.refuelings.all(part => not part.receipts.is_empty())
  if hides_loss or hides_purchase { parts } else { [whole] }
}
