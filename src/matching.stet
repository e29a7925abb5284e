// Matches a truck's receipts to its fill-ups, although the tills' clocks differ from the truck's.
// The top of evidence.stet gives the order of the steps.
part draft, proofs/matching

import ./fill_ups { FillUp }
import ./refills { paid_part }
import ./units { Milliliters, Percent, basis_points, share_of }

// How far off a certified pump may be.
pub const pump_tolerance: Percent = 0.5

// `time` is by the till's clock, which may be slow, fast or in another time zone.
pub data Receipt { id: Text, place: Text, time: Moment, volume: Milliliters }

// A fill-up, and the receipts that paid for it. A card limit can split one purchase into several.
pub data Refueling { fill_up: FillUp, receipts: List<Receipt> }

pub data Matching { refuelings: List<Refueling>, unmatched: List<Receipt> }

pub fn volume_of(receipts: [Receipt]) -> Int { receipts.sum(receipt => Int(receipt.volume)) }
pub fn Refueling.bought(self) -> Int { volume_of(@receipts) }

// How far the receipt's time is ahead of the fill-up. It's zero during it, and negative before.
pub fn Receipt.clock_difference(self, fill_up: FillUp) -> Duration {
  if @time < fill_up.before.time { return @time - fill_up.before.time }
  if @time > fill_up.after.time { @time - fill_up.after.time } else { 0s }
}

pub fn Receipt.is_near(self, fill_up: FillUp, reach: Duration) -> Bool {
  @clock_difference(fill_up).abs() <= reach
}

// How far the volumes may disagree beyond their uncertainty, as a share of the larger.
pub table Fit | slack: Percent {
  exact       | 0
  near        | 15  // as with a sensor that reads high or low
  far         | 50  // as when some of the fuel went into cans
}

fn Fit.accepts(self, fill_up: FillUp, bought: Int) -> Bool {
  allowed = fill_up.uncertainty
    + share_of(bought, pump_tolerance)
    + share_of(max(bought, fill_up.added()), @slack)
  (bought - fill_up.added()).abs() <= allowed
}

// Whether receipts for this much are too small to fit exactly.
fn is_underpaid(fill_up: FillUp, bought: Int) -> Bool {
  bought < fill_up.added() and not Fit.exact.accepts(fill_up, bought)
}

// The fill-up with those of its refills that receipts for this much pay for.
fn as_paid(fill_up: FillUp, refills: [Int], bought: Int) -> FillUp {
  fill_up.with_refills(paid_part(refills, bought - fill_up.added()))
}

// Whether the receipts fit the gain that the two levels show by themselves.
pub fn Refueling.fits_its_levels(self, fit: Fit) -> Bool {
  fit.accepts(@fill_up.by_its_levels(), @bought())
}

// Whether the receipts are too large to fit exactly.
pub fn Refueling.is_overpaid(self) -> Bool {
  not @receipts.is_empty()
    and @bought() > @fill_up.added()
    and not Fit.exact.accepts(@fill_up, @bought())
}

// Matches receipts to the fill-ups' sizes as they're given. The fill-ups have to be in order, and
// the receipts needn't be. A till's clock may be off by `reach`.
pub fn match_receipts(fill_ups: [FillUp], receipts: [Receipt], reach: Duration) -> Matching {
  claim result.keeps(fill_ups), result.places_each_once(receipts)

  in_order = receipts.sorted_by(receipt => receipt.time)
  draft = choose(fill_ups, in_order, reach, (edit each) => each.make_exact(fill_ups))
  hand_out(in_order, draft.owners(), fill_ups)
}

// Matches them so that full tanks also take the receipts for all that surely went in, and count the
// refills that those pay for. `refills` has a list for each fill-up.
pub fn match_with_refills(
  fill_ups: [FillUp],
  refills: [List<Int>],
  receipts: [Receipt],
  reach: Duration,
) -> Matching {
  require refills.size == fill_ups.size
  claim result.keeps(fill_ups), result.places_each_once(receipts)

  in_order = receipts.sorted_by(receipt => receipt.time)
  draft = choose(fill_ups, in_order, reach, (edit each) => {
    each.make_exact(each.measure(fill_ups, refills))
    if each.pay_for_full_tanks(fill_ups, refills) {
      each.make_exact(each.measure(fill_ups, refills))
    }
  })

  hand_out(in_order, draft.owners(), draft.measure(fill_ups, refills))
}

// Makes a first draft, and lets the caller improve it. Starts again whenever a full tank then has
// to give up receipts, with those reserved for their owner.
fn choose(
  fill_ups: [FillUp],
  receipts: [Receipt],
  reach: Duration,
  improve: fn(edit Draft),
) -> Draft {
  var reserved = List.filled(fill_ups.size, List<Int>())
  loop {
    var draft = Draft(receipts, reserved, reach)
    draft.match_unpaid(fill_ups)
    improve(edit draft)
    if not reserve_from_full_tanks(edit reserved, draft.groups, fill_ups, receipts, reach) {
      return draft
    }
  }
}

// `owners` has the position of each receipt's fill-up, if it has one.
fn hand_out(receipts: [Receipt], owners: [Size?], fill_ups: [FillUp]) -> Matching {
  claim result.keeps(fill_ups), result.places_each_once(receipts)

  var refuelings = fill_ups.map(fill_up => Refueling { fill_up, receipts: [] })
  var unmatched = List<Receipt>()
  for i, receipt in receipts {
    invariant every any_receipt: Receipt {
      times_used(any_receipt, refuelings, unmatched)
        == receipts[..i].count(each => each == any_receipt)
    }

    if owners[i] is some(owner) {
      refuelings[owner].receipts.push(receipt)
    } else {
      unmatched.push(receipt)
    }
  }

  Matching { refuelings, unmatched }
}

// A faulty sensor can read full, so good levels have the better right to a receipt. This reserves
// the receipts of full tanks for unpaid fill-ups that have that right, and says if there were any.
fn reserve_from_full_tanks(
  edit reserved: List<List<Int>>,
  groups: [List<Int>],
  fill_ups: [FillUp],
  receipts: [Receipt],
  reach: Duration,
) -> Bool {
  var unpaid = List.filled_by(groups.size, i => i).filter(i => groups[i].is_empty())
  count = unpaid.size
  for i, group in groups {
    if group.is_empty() or not fill_ups[i].has_full_tank() { continue }
    full = Refueling { fill_up: fill_ups[i], receipts: group.map(n => receipts[n]) }
    pair = best_rival(full, unpaid, fill_ups, reach) else continue
    reserved[pair.fill_up] = copy group[pair.start..pair.end]
    unpaid.retain(each => each != pair.fill_up)
  }

  unpaid.size < count
}

// The best match of an unpaid fill-up's good levels with a run of a full tank's receipts. The full
// tank keeps any that fit its own good levels, as a run or all together.
fn best_rival(full: Refueling, unpaid: [Int], fill_ups: [FillUp], reach: Duration) -> Pair? {
  if full.fits_its_levels(:near) { return none }
  var rivals = List<(Pair, Int)>()
  for start in 0..full.receipts.size {
    for end in start + 1..=full.receipts.size {
      (first, last) = (full.receipts[start], full.receipts[end - 1])
      bought = volume_of(full.receipts[start..end])
      if Fit.near.accepts(full.fill_up.by_its_levels(), bought) { continue }
      for i in unpaid {
        if not first.is_near(fill_ups[i], reach) or not last.is_near(fill_ups[i], reach) {
          continue
        }

        // If it has a full tank of its own, that mustn't make it too large to match at all.
        by_levels = fill_ups[i].by_its_levels()
        if Fit.near.accepts(by_levels, bought) and Fit.far.accepts(fill_ups[i], bought) {
          rivals.push((Pair { fill_up: i, start, end }, cost(by_levels, bought, first, last)))
        }
      }
    }
  }

  rivals.min_by(rival => rival.1)?.0
}

// A fill-up, and the run of receipts from `start` up to `end`, by their positions.
data Pair { fill_up: Size, start: Size, end: Size }

// A series of pairs. Chains share their beginnings, so each is kept as the link that ends it.
data Chain { size: Int = 0, cost: Int = 0, last_link: Size? = none }
data Link { pair: Pair, previous: Size? }

fn Chain.beats(self, other: Chain) -> Bool { (@size, -@cost) > (other.size, -other.cost) }

// Returns, in order, the pairs that match the most fill-ups without crossing, at the least cost.
fn align(fill_ups: [FillUp], receipts: [Receipt], fit: Fit, reach: Duration) -> List<Pair> {
  // best[n] is the best chain so far that uses only the first n receipts.
  var best: List<Chain> = [Chain {}], links = List<Link>()
  for index, fill_up in fill_ups {
    first = receipts.partition_point(receipt => receipt.time < fill_up.before.time - reach)
    limit = receipts.partition_point(receipt => receipt.time <= fill_up.after.time + reach)
    best.grow_to(limit + 1, best[best.size - 1])

    // Going backward, best[start] can't have this fill-up in it yet.
    for start in reverse first..limit {
      var bought = 0
      for end in start + 1..=limit {
        bought += receipts[end - 1].volume
        if not fit.accepts(fill_up, bought) {
          if bought > fill_up.added() { break }
          continue
        }

        chain = Chain {
          size: best[start].size + 1,
          cost: best[start].cost + cost(fill_up, bought, receipts[start], receipts[end - 1]),
          last_link: links.size,
        }

        if not chain.beats(best[end]) { continue }
        links.push(Link {
          pair: Pair { fill_up: index, start, end },
          previous: best[start].last_link,
        })

        best[end] = chain
      }
    }

    // A tie goes to the earlier receipt, so it's the repeat of a purchase that's left over.
    for n in first + 1..best.size {
      if not best[n].beats(best[n - 1]) { best[n] = best[n - 1] }
    }
  }

  var pairs = List<Pair>(), next = best[best.size - 1].last_link
  while next is some(at) {
    pairs.push(links[at].pair)
    next = links[at].previous
  }

  pairs.reversed()
}

// How unlikely a match is. A hundredth of a percent in volume counts as much as a minute in time.
fn cost(fill_up: FillUp, bought: Int, first: Receipt, last: Receipt) -> Int {
  mismatch = basis_points((bought - fill_up.added()).abs(), max(bought, fill_up.added()))
  seconds = max(
    first.clock_difference(fill_up).seconds().abs(),
    last.clock_difference(fill_up).seconds().abs(),
  )
  mismatch + seconds / 60
}
