// Matches a truck's receipts to its fill-ups, although the tills' clocks differ from the truck's.
// The top of evidence.stet gives the order of the steps.
part draft, proofs/matching

import ./fill_ups { FillUp }
import ./refills { paid_part }
import ./units { Milliliters, Percent, Span, basis_points, share_of }

// How far off a certified pump may be.
pub const pump_tolerance: Percent = 0.5

// `time` is by the till's clock, which may be slow, fast or in another time zone.
pub data Receipt { id: Text, place: Text, time: Moment, volume: Milliliters }

// A fill-up, and the receipts that paid for it. A card limit can split one purchase into several.
// `refilled` is how much of the fill-up's refills those pay for.
pub data Refueling { fill_up: FillUp, receipts: List<Receipt>, refilled: Int = 0 }
  where refilled == 0 or not receipts.is_empty()

pub data Matching { refuelings: List<Refueling>, unmatched: List<Receipt> }

pub fn volume_of(receipts: [Receipt]) -> Int { receipts.sum(receipt => Int(receipt.volume)) }
pub fn Refueling.bought(self) -> Int { volume_of(@receipts) }

// All that the sensor saw go in, which the report shows as "Measured".
pub fn Refueling.measured(self) -> Int { @fill_up.added() + @refilled }

// How far the receipt's time is ahead of a fill-up's. It's zero during it, and negative before.
pub fn Receipt.clock_difference(self, span: Span) -> Duration {
  if @time < span.from { return @time - span.from }
  if @time > span.to { @time - span.to } else { 0s }
}

pub fn Receipt.is_near(self, span: Span, reach: Duration) -> Bool {
  @clock_difference(span).abs() <= reach
}

// What receipts are matched against: a fill-up's time, and a volume that went in then.
data Target { span: Span, volume: Int, uncertainty: Size }

// The fill-up's size, and this much of its refills.
fn Target.of(fill_up: FillUp, refilled: Int = 0) -> Target {
  Target {
    span: fill_up.span(),
    volume: fill_up.added() + refilled,
    uncertainty: fill_up.uncertainty,
  }
}

// The fill-up with those of its refills that receipts for this much pay for.
fn Target.as_paid(fill_up: FillUp, refills: [Int], bought: Int) -> Target {
  Target.of(fill_up, paid_part(refills, bought - fill_up.added()))
}

// Just the gain that the fill-up's two levels show by themselves.
fn Target.by_levels(fill_up: FillUp) -> Target { Target.of(fill_up.by_its_levels()) }

// How far the volumes may disagree beyond their uncertainty, as a share of the larger.
pub table Fit | slack: Percent {
  exact       | 0
  near        | 15  // as with a sensor that reads high or low
  far         | 50  // as when some of the fuel went into cans
}

fn Fit.accepts(self, target: Target, bought: Int) -> Bool {
  allowed = target.uncertainty
    + share_of(bought, pump_tolerance)
    + share_of(max(bought, target.volume), @slack)
  (bought - target.volume).abs() <= allowed
}

// Whether receipts for this much are too small to fit exactly.
fn is_underpaid(target: Target, bought: Int) -> Bool {
  bought < target.volume and not Fit.exact.accepts(target, bought)
}

// Whether the receipts fit the gain that the two levels show by themselves.
pub fn Refueling.fits_its_levels(self, fit: Fit) -> Bool {
  fit.accepts(Target.by_levels(@fill_up), @bought())
}

// Whether the receipts are too large to fit exactly.
pub fn Refueling.is_overpaid(self) -> Bool {
  not @receipts.is_empty()
    and @bought() > @measured()
    and not Fit.exact.accepts(Target.of(@fill_up, @refilled), @bought())
}

// Matches receipts to the fill-ups' sizes, without refills. The fill-ups have to be in order, and
// the receipts needn't be. A till's clock may be off by `reach`.
pub fn match_receipts(fill_ups: [FillUp], receipts: [Receipt], reach: Duration) -> Matching {
  claim result.keeps(fill_ups), result.places_each_once(receipts)

  in_order = receipts.sorted_by(receipt => receipt.time)
  draft = choose(fill_ups, in_order, reach, (edit each, sizes) => each.make_exact(sizes))
  hand_out(in_order, draft.owners(), fill_ups)
}

// Matches them so that full tanks also take the receipts for all that surely went in, and count the
// refills that those pay for. `refills` has a list for each fill-up.
pub fn match_with_refills(
  fill_ups: [FillUp],
  refills: [List<Int>],
  receipts: [Receipt],
  reach: Duration,
) -> Matching {
  require refills.size == fill_ups.size
  claim result.keeps(fill_ups), result.places_each_once(receipts)

  in_order = receipts.sorted_by(receipt => receipt.time)
  draft = choose(fill_ups, in_order, reach, (edit each, _) => {
    each.make_exact(each.measure(fill_ups, refills))
    if each.pay_for_full_tanks(fill_ups, refills) {
      each.make_exact(each.measure(fill_ups, refills))
    }
  })

  var matches = hand_out(in_order, draft.owners(), fill_ups)
  for i, edit refueling in matches.refuelings {
    if refueling.receipts.is_empty() { continue }
    refueling.refilled = paid_part(refills[i], refueling.bought() - refueling.fill_up.added())
  }

  matches
}

// Makes a first draft, and lets the caller improve it, given the fill-ups' sizes. Starts again
// whenever a full tank then has to give up receipts, with those reserved for their owner.
fn choose(
  fill_ups: [FillUp],
  receipts: [Receipt],
  reach: Duration,
  improve: fn(edit Draft, [Target]),
) -> Draft {
  sizes = fill_ups.map(fill_up => Target.of(fill_up))
  var reserved = List.filled(fill_ups.size, List<Int>())
  loop {
    var draft = Draft(receipts, reserved, reach)
    draft.match_unpaid(sizes)
    improve(edit draft, sizes)
    if not reserve_from_full_tanks(edit reserved, draft.groups, fill_ups, receipts, reach) {
      return draft
    }
  }
}

// `owners` has the position of each receipt's fill-up, if it has one.
fn hand_out(receipts: [Receipt], owners: [Size?], fill_ups: [FillUp]) -> Matching {
  claim result.keeps(fill_ups), result.places_each_once(receipts)

  var refuelings = fill_ups.map(fill_up => Refueling { fill_up, receipts: [] })
  var unmatched = List<Receipt>()
  for i, receipt in receipts {
    invariant every any_receipt: Receipt {
      times_used(any_receipt, refuelings, unmatched)
        == receipts[..i].count(each => each == any_receipt)
    }

    if owners[i] is some(owner) {
      refuelings[owner].receipts.push(receipt)
    } else {
      unmatched.push(receipt)
    }
  }

  Matching { refuelings, unmatched }
}

// A faulty sensor can read full, so good levels have the better right to a receipt. This reserves
// the receipts of full tanks for unpaid fill-ups that have that right, and says if there were any.
fn reserve_from_full_tanks(
  edit reserved: List<List<Int>>,
  groups: [List<Int>],
  fill_ups: [FillUp],
  receipts: [Receipt],
  reach: Duration,
) -> Bool {
  var unpaid = List.filled_by(groups.size, i => i).filter(i => groups[i].is_empty())
  count = unpaid.size
  for i, group in groups {
    if group.is_empty() or not fill_ups[i].has_full_tank() { continue }
    full = Refueling { fill_up: fill_ups[i], receipts: group.map(n => receipts[n]) }
    pair = best_rival(full, unpaid, fill_ups, reach) else continue
    reserved[pair.fill_up] = copy group[pair.start..pair.end]
    unpaid.retain(each => each != pair.fill_up)
  }

  unpaid.size < count
}

// The best match of an unpaid fill-up's good levels with a run of a full tank's receipts. The full
// tank keeps any that fit its own good levels, as a run or all together.
fn best_rival(full: Refueling, unpaid: [Int], fill_ups: [FillUp], reach: Duration) -> Pair? {
  if full.fits_its_levels(:near) { return none }
  var rivals = List<(Pair, Int)>()
  for start in 0..full.receipts.size {
    for end in start + 1..=full.receipts.size {
      (first, last) = (full.receipts[start], full.receipts[end - 1])
      bought = volume_of(full.receipts[start..end])
      if Fit.near.accepts(Target.by_levels(full.fill_up), bought) { continue }
      for i in unpaid {
        span = fill_ups[i].span()
        if not first.is_near(span, reach) or not last.is_near(span, reach) { continue }

        // If it has a full tank of its own, that mustn't make it too large to match at all.
        by_levels = Target.by_levels(fill_ups[i])
        if Fit.near.accepts(by_levels, bought) and Fit.far.accepts(Target.of(fill_ups[i]), bought) {
          rivals.push((Pair { fill_up: i, start, end }, cost(by_levels, bought, first, last)))
        }
      }
    }
  }

  rivals.min_by(rival => rival.1)?.0
}

// A fill-up, and the run of receipts from `start` up to `end`, by their positions.
data Pair { fill_up: Size, start: Size, end: Size }

// A series of pairs. Chains share their beginnings, so each is kept as the link that ends it.
data Chain { size: Int = 0, cost: Int = 0, last_link: Size? = none }
data Link { pair: Pair, previous: Size? }

fn Chain.beats(self, other: Chain) -> Bool { (@size, -@cost) > (other.size, -other.cost) }

// Returns, in order, the pairs that match the most fill-ups without crossing, at the least cost.
fn align(targets: [Target], receipts: [Receipt], fit: Fit, reach: Duration) -> List<Pair> {
  // best[n] is the best chain so far that uses only the first n receipts.
  var best: List<Chain> = [Chain {}], links = List<Link>()
  for index, target in targets {
    first = receipts.partition_point(receipt => receipt.time < target.span.from - reach)
    limit = receipts.partition_point(receipt => receipt.time <= target.span.to + reach)
    best.grow_to(limit + 1, best[best.size - 1])

    // Going backward, best[start] can't have this fill-up in it yet.
    for start in reverse first..limit {
      var bought = 0
      for end in start + 1..=limit {
        bought += receipts[end - 1].volume
        if not fit.accepts(target, bought) {
          if bought > target.volume { break }
          continue
        }

        chain = Chain {
          size: best[start].size + 1,
          cost: best[start].cost + cost(target, bought, receipts[start], receipts[end - 1]),
          last_link: links.size,
        }

        if not chain.beats(best[end]) { continue }
        links.push(Link {
          pair: Pair { fill_up: index, start, end },
          previous: best[start].last_link,
        })

        best[end] = chain
      }
    }

    // A tie goes to the earlier receipt, so it's the repeat of a purchase that's left over.
    for n in first + 1..best.size {
      if not best[n].beats(best[n - 1]) { best[n] = best[n - 1] }
    }
  }

  var pairs = List<Pair>(), next = best[best.size - 1].last_link
  while next is some(at) {
    pairs.push(links[at].pair)
    next = links[at].previous
  }

  pairs.reversed()
}

// How unlikely a match is. A hundredth of a percent in volume counts as much as a minute in time.
fn cost(target: Target, bought: Int, first: Receipt, last: Receipt) -> Int {
  mismatch = basis_points((bought - target.volume).abs(), max(bought, target.volume))
  seconds = max(
    first.clock_difference(target.span).seconds().abs(),
    last.clock_difference(target.span).seconds().abs(),
  )
  mismatch + seconds / 60
}
