// Which receipts each fill-up has so far, and the ways to improve on that. The top of
// evidence.stet gives their order.
part of matching

// Every choice is tried from up to this many receipts, and each one more doubles the work.
const max_in_question = 10

// The receipts are in order of time. `groups` has the positions of each fill-up's, and `open` those
// of the unmatched ones, all in order.
data Draft { receipts: [Receipt], reach: Duration, groups: List<List<Int>>, open: List<Int> }

fn Draft.new(receipts: [Receipt], groups: [List<Int>], reach: Duration) -> Draft {
  taken = Set.of(groups.flat_map(group => group))
  open = List.filled_by(receipts.size, n => n).filter(n => not taken.has(n))
  Draft { receipts, reach, groups, open }
}

fn Draft.bought(self, group: [Int]) -> Int { group.sum(n => Int(@receipts[n].volume)) }

// The position of each receipt's fill-up, if it has one.
fn Draft.owners(self) -> List<Size?> {
  var owners = List<Size?>.filled(@receipts.size, none)
  for owner, group in @groups {
    for n in group { owners[n] = owner }
  }

  owners
}

// The fill-ups, each with the refills that its receipts pay for.
fn Draft.measure(self, fill_ups: [FillUp], refills: [List<Int>]) -> List<Target> {
  List.filled_by(fill_ups.size, i => Target.as_paid(fill_ups[i], refills[i], @bought(@groups[i])))
}

fn Draft.is_exact(self, target: Target, group: [Int]) -> Bool {
  Fit.exact.accepts(target, @bought(group))
    and group.all(n => @receipts[n].is_near(target.span, @reach))
}

// The unmatched receipts that are within reach of a fill-up.
fn Draft.open_near(self, target: Target) -> [Int] {
  start = @open.partition_point(n => @receipts[n].time < target.span.from - @reach)
  end = @open.partition_point(n => @receipts[n].time <= target.span.to + @reach)
  @open[start..end]
}

// Gives the fill-ups that have no receipt a run of the unmatched ones, where one fits.
fn Draft.match_unpaid(edit self, targets: [Target]) {
  var unpaid = List.filled_by(targets.size, i => i).filter(i => @groups[i].is_empty())

  // Far fits come last, so that a doubtful match never takes a receipt from a sure one. Exact fits
  // don't come first, since a sensor that's off makes the wrong receipt fit exactly now and then.
  for fit in [Fit.near, :far] {
    // One alignment keeps both sides in order. But crossing into another time zone can swap two
    // receipts, so what's left is aligned again.
    loop {
      pairs = align(unpaid.map(i => targets[i]), @open.map(n => @receipts[n]), fit, @reach)
      if pairs.is_empty() { break }
      for pair in reverse pairs {
        @groups[unpaid.remove(pair.fill_up)] = copy @open[pair.start..pair.end]
        @open.remove_range(pair.start, pair.end)
      }
    }
  }
}

// A full tank shows only the least that went in. So one whose receipts are too small for that and
// its refills takes more of them, nearest first. Says if any did.
fn Draft.pay_for_full_tanks(edit self, fill_ups: [FillUp], refills: [List<Int>]) -> Bool {
  var has_changed = false
  for i, own in refills {
    fill_up = fill_ups[i]
    if not fill_up.has_full_tank() or @groups[i].is_empty() { continue }
    (least, had) = (Target.of(fill_up, own.sum()), @bought(@groups[i]))
    var more = List<Int>(), bought = had
    for n in @open_near(least).sorted_by(n => @receipts[n].clock_difference(least.span).abs()) {
      if not is_underpaid(least, bought) { break }
      more.push(n)
      bought += @receipts[n].volume
    }

    if more.is_empty() or not Fit.near.accepts(least, bought) { continue }

    // Receipts that pay for no refill are only strays beside an unpaid one.
    if not is_underpaid(Target.as_paid(fill_up, own, bought), had) { continue }
    @open = without(@open, more)
    @groups[i] = union(@groups[i], more)
    has_changed = true
  }

  has_changed
}

// Each change leaves more fill-ups exact than before. Those that give up no receipt come first, and
// two fill-ups only pick among the unmatched ones together if neither can by itself.
fn Draft.make_exact(edit self, targets: [Target]) {
  loop {
    if @share_again(targets) { continue }
    if @choose_again(targets) {
      @match_unpaid(targets)
    } else if not @pick_together(targets) {
      return
    }
  }
}

// A stray receipt may lie between the parts of a purchase. So this gives each fill-up that isn't
// exact a choice that is, from its own receipts and the unmatched ones, and says if there were any.
fn Draft.choose_again(edit self, targets: [Target]) -> Bool {
  var has_changed = false
  for i, target in targets {
    if @is_exact(target, @groups[i]) { continue }
    in_question = union(@groups[i], @open_near(target))
    if in_question.size > max_in_question { continue }
    choice = copy (@exact_choices(target, [], in_question).first() else continue)
    @open = without(union(@open, @groups[i]), choice)
    @groups[i] = choice
    has_changed = true
  }

  has_changed
}

// The groups that fit exactly, and have all of `kept` and any of `optional`: the closest in volume
// first, then the fewest, and then the earliest.
fn Draft.exact_choices(self, target: Target, kept: [Int], optional: [Int]) -> List<List<Int>> {
  // The bits of a sum's index say which of the optional receipts it has.
  var sums: List<Int> = [@bought(kept)], choices = List<List<Int>>()
  for n in optional { sums.append(sums.map(sum => sum + @receipts[n].volume)) }
  for bits, sum in sums {
    if not Fit.exact.accepts(target, sum) { continue }
    var choice = copy kept
    for at, n in optional {
      if ((bits >> at) & 1) == 1 { choice.push(n) }
    }

    if @is_exact(target, choice) { choices.push(choice.sorted()) }
  }

  choices.sorted_by(choice => ((@bought(choice) - target.volume).abs(), choice.size, choice[..]))
}

// Swapped receipts may have gone to each other's fill-ups, if they fit those nearly. So this shares
// two neighbors' receipts out again if that makes both exact, and says if there were any. The
// unmatched ones within reach may join in, but only all together.
fn Draft.share_again(edit self, targets: [Target]) -> Bool {
  var has_changed = false
  for i in 1..targets.size {
    (earlier, later) = (targets[i - 1], targets[i])
    if not @are_worth_sharing(targets, i) { continue }
    (own, nearby) = (union(@groups[i - 1], @groups[i]), @open_near_either(earlier, later))
    division = @share_quickly(earlier, later, own, nearby)
      else @share_in_any_order(earlier, later, own, [])
      else continue
    @give_to_neighbors(i, division)
    has_changed = true
  }

  has_changed
}

// Two neighbors may each lack a receipt that lies among stray ones. So this lets them pick any of
// the unmatched ones within reach as they share their own out, and says if any did.
fn Draft.pick_together(edit self, targets: [Target]) -> Bool {
  var has_changed = false
  for i in 1..targets.size {
    (earlier, later) = (targets[i - 1], targets[i])
    if not @are_worth_sharing(targets, i) { continue }
    nearby = @open_near_either(earlier, later)
    if nearby.is_empty() { continue }

    // The quick ways are tried again, since the pair before may just have changed these receipts.
    own = union(@groups[i - 1], @groups[i])
    division = @share_quickly(earlier, later, own, nearby)
      else @share_in_any_order(earlier, later, own, nearby)
      else continue
    @give_to_neighbors(i, division)
    has_changed = true
  }

  has_changed
}

// Whether the fill-up at `i` and the one before it have some receipt, and aren't both exact.
fn Draft.are_worth_sharing(self, targets: [Target], i: Int) -> Bool {
  not (@groups[i - 1].is_empty() and @groups[i].is_empty())
    and not (@is_exact(targets[i - 1], @groups[i - 1]) and @is_exact(targets[i], @groups[i]))
}

fn Draft.open_near_either(self, earlier: Target, later: Target) -> List<Int> {
  union(@open_near(earlier), @open_near(later))
}

// Gives these receipts to the fill-up before `i`, and to the one at `i`.
fn Draft.give_to_neighbors(edit self, i: Int, take division: (List<Int>, List<Int>)) {
  @open = without(@open, division.0 + division.1)
  (@groups[i - 1], @groups[i]) = division
}

// Divides `own` by runs, or else `own` together with all of `nearby`.
fn Draft.share_quickly(
  self,
  earlier: Target,
  later: Target,
  own: [Int],
  nearby: [Int],
) -> (List<Int>, List<Int>)? {
  @share_by_runs(earlier, later, own) else @share_by_runs(earlier, later, union(own, nearby))
}

// Divides all of `own` and any of `optional` between two fill-ups, so that both fit exactly. The
// earlier one chooses first.
fn Draft.share_in_any_order(
  self,
  earlier: Target,
  later: Target,
  own: [Int],
  optional: [Int],
) -> (List<Int>, List<Int>)? {
  if not 2 <= own.size + optional.size <= max_in_question { return none }
  for first in @exact_choices(earlier, [], own + optional) {
    seconds = @exact_choices(later, without(own, first), without(optional, first))
    if seconds.first() is some(second) { return (first, second) }
  }

  none
}

// Divides all the receipts at these positions between two fill-ups, so that both fit exactly. The
// earlier gets a run of them, and the later gets the rest. That's quick for any number of them.
fn Draft.share_by_runs(
  self,
  earlier: Target,
  later: Target,
  positions: [Int],
) -> (List<Int>, List<Int>)? {
  total = @bought(positions)
  for start in 0..positions.size {
    var bought = 0
    for end in start + 1..=positions.size {
      bought += @receipts[positions[end - 1]].volume
      if not Fit.exact.accepts(earlier, bought) or not Fit.exact.accepts(later, total - bought) {
        continue
      }

      (run, rest) = (positions[start..end], positions[..start] + positions[end..])
      if @is_exact(earlier, run) and @is_exact(later, rest) { return (run, rest) }
    }
  }

  none
}

// The positions that are in either, in order.
fn union(first: [Int], second: [Int]) -> List<Int> {
  var both = (first + second).sorted()
  both.dedup()
  both
}

fn without(positions: [Int], taken: [Int]) -> List<Int> { positions.filter(n => not taken.has(n)) }
