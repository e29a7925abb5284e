import ./helpers { level, receipts_of }

// A fill-up that takes ten minutes, and is uncertain by 6 liters.
fn fill_up_at(start: Int, liters: Int) -> FillUp {
  FillUp {
    before: level(start, 0, 50),
    after: level(start + 10, 0, 50 + liters),
    uncertainty: 6000,
  }
}

// Both sides are given as (minute, liters). Receipts are named a, b, c and so on.
fn matching_of(fill_ups: [(Int, Int)], receipts: [(Int, Int)]) -> Matching {
  match_receipts(fill_ups.map(((at, liters)) => fill_up_at(at, liters)), receipts_of(receipts), 4h)
}

// Each fill-up's receipts in brackets, and then the unmatched ones.
fn outcome(fill_ups: [(Int, Int)], receipts: [(Int, Int)]) -> Text {
  matching = matching_of(fill_ups, receipts)
  matching.refuelings.map(refueling => "[{ids(refueling.receipts)}]").join("")
    + ids(matching.unmatched)
}

fn ids(receipts: [Receipt]) -> Text { receipts.map(receipt => receipt.id).join("") }

test "there may be no fill-ups, or no receipts" {
  expect outcome([], []) == ""
  expect outcome([(0, 400)], []) == "[]"
  expect outcome([], [(0, 400)]) == "a"
}

test "the clocks may differ either way, up to the limit" {
  expect [-241, -240, 5, 250, 251].map(at => outcome([(0, 400)], [(at, 400)]))
    == ["[]a", "[a]", "[a]", "[a]", "[]a"]
}

test "the volumes may differ by about half" {
  expect [190, 200, 800, 830].map(liters => outcome([(0, 400)], [(5, liters)]))
    == ["[]a", "[a]", "[a]", "[]a"]
}

test "the right volume wins over the nearer time" {
  expect outcome([(0, 400)], [(5, 300), (125, 401)]) == "[b]a"
}

test "a purchase that was billed twice matches once" {
  expect outcome([(0, 400)], [(12, 400), (12, 400)]) == "[a]b"
}

test "one receipt doesn't pay for two fill-ups" {
  expect outcome([(0, 400), (100, 400)], [(105, 400)]) == "[][a]"
}

test "a purchase that the card split matches one fill-up" {
  expect outcome([(0, 400)], [(63, 150), (66, 150), (69, 100)]) == "[abc]"
}

test "a fast clock doesn't shift equal purchases along by one" {
  expect outcome([(0, 200), (180, 200)], [(185, 200), (365, 200)]) == "[a][b]"
}

test "receipts that a change of time zone swapped still match" {
  expect outcome([(0, 200), (40, 220)], [(125, 200), (105, 220)]) == "[a][b]"
  expect outcome([(0, 50), (40, 400)], [(125, 50), (105, 400)]) == "[a][b]"
}

test "swapped purchases still match if one of them was split" {
  expect outcome([(0, 227), (40, 276)], [(125, 227), (105, 193), (107, 83)]) == "[a][bc]"
}

test "two neighbors share their receipts out in any order, and leave a stray one alone" {
  fill_ups: List<(Int, Int)> = [(0, 300), (120, 155)]
  swapped: List<(Int, Int)> = [(130, 170), (131, 155), (140, 130)]
  expect outcome(fill_ups, swapped) == "[ac][b]"
  expect outcome(fill_ups, swapped + List.filled(9, (200, 990))) == "[ac][b]defghijkl"
}

test "two neighbors may pick among the unmatched receipts together" {
  // The first gets 200 and 120, and the second 100. Neither is exact with any unmatched one.
  receipts: List<(Int, Int)> = [(0, 200), (1, 120), (2, 990), (3, 100), (4, 990), (5, 40)]
  expect outcome([(0, 300), (120, 160)], receipts) == "[ad][bf]ce"
}

test "a receipt that completes one fill-up isn't then given to the next" {
  expect outcome([(0, 200), (40, 400), (80, 330)], [(90, 30), (95, 200), (100, 370), (105, 300)])
    == "[b][ac][d]"
}

test "with a low sensor, a receipt that happens to fit the next fill-up stays with its own" {
  expect outcome([(0, 366), (390, 378)], [(190, 378), (400, 390)]) == "[a][b]"
}

test "a doubtful match doesn't take a receipt from a sure one" {
  expect outcome([(0, 300), (200, 400)], [(5, 400), (400, 520)]) == "[][a]b"
}

// One fill-up of 450 liters, with receipts a minute apart.
fn chosen_from(liters: [Int]) -> Text {
  outcome([(0, 450)], List.filled_by(liters.size, i => (i, liters[i])))
}

test "the exact choice is the closest in volume, then the fewest, and then the earliest" {
  expect chosen_from([300, 990, 152, 990, 149]) == "[ae]bcd"
  expect chosen_from([300, 990, 75, 75, 990, 150]) == "[af]bcde"
  expect chosen_from([300, 990, 250, 990, 200, 990, 150]) == "[ag]bcdef"
}

test "receipts that fit exactly are kept, though another choice is closer" {
  expect chosen_from([300, 155, 990, 150]) == "[ab]cd"
}

test "a fill-up that no run fits gets an exact choice too, from up to ten receipts" {
  parts: List<Int> = [150, 990, 150, 990, 150]
  expect chosen_from(parts + List.filled(5, 990)) == "[ace]bdfghij"
  expect chosen_from(parts + List.filled(6, 990)) == "[]abcdefghijk"
}

test "an exact choice is made from the receipts within reach" {
  expect [250, 251].map(at => outcome([(0, 450)], [(0, 300), (2, 200), (at, 150)]))
    == ["[ac]b", "[ab]c"]
}

test "a receipt that one fill-up gives up may go to another" {
  expect outcome([(0, 450), (241, 330)], [(-40, 150), (-30, 990), (-20, 300), (1, 200)])
    == "[ac][d]b"
}

type Events = List<(u8, u8)> where it.size <= 12

// Spaces the fill-ups out so that they don't overlap, but many are within reach of one receipt.
fn any_fill_ups(events: Events) -> List<(Int, Int)> {
  var at = 0, fill_ups = List<(Int, Int)>()
  for (gap, liters) in events {
    fill_ups.push((at, 7 + Int(liters)))
    at += 10 + Int(gap)
  }

  fill_ups
}

fn is_plausible(fill_up: FillUp, receipts: [Receipt]) -> Bool {
  bought = receipts.sum(receipt => Int(receipt.volume))
  allowed = max(bought, fill_up.added()) / 2 + 6000 + bought / 200
  (bought - fill_up.added()).abs() <= allowed
    and receipts.all(receipt => fill_up.before.time - 4h <= receipt.time <= fill_up.after.time + 4h)
}

test "every match is plausible, and none that is gets left over" (fills: Events, buys: Events) {
  matching = matching_of(any_fill_ups(fills), buys.map(buy => (5 * Int(buy.0), 1 + Int(buy.1))))
  for refueling in matching.refuelings {
    if refueling.receipts.is_empty() {
      expect not matching.unmatched.any(receipt => is_plausible(refueling.fill_up, [receipt]))
    } else {
      expect is_plausible(refueling.fill_up, refueling.receipts)
    }
  }
}

test "true receipts are all found, whatever the clock's offset" (fills: Events, offset: i8) {
  fill_ups = any_fill_ups(fills)
  receipts = fill_ups.map(((at, liters)) => (at + Int(offset), liters))
  matching = matching_of(fill_ups, receipts)
  expect matching.refuelings.map(refueling => ids(refueling.receipts))
    == List.filled_by(fills.size, i => "{Char(u8(97 + i))}")
}

// What each of its receipts is for, the minutes between them, and its till's time zone.
data Purchase { first: u8, others: [u8?; 2], wait: Wait, zone: Zone }
type Wait = Int where 0 <= it <= 30
type Zone = Int where 0 <= it <= 3

test "two honest purchases are both paid in full, however they're split and whatever their zones" (
  purchases: [Purchase; 2],
  gap: u8,
) {
  var fill_ups = List<(Int, Int)>(), receipts = List<(Int, Int)>()
  for i, purchase in purchases {
    at = i * (30 + Int(gap))
    parts = ([purchase.first] + purchase.others.filter_map(part => part)).map(n => 20 + Int(n))
    fill_ups.push((at, parts.sum()))
    for n, liters in parts {
      receipts.push((at + 60 * purchase.zone + n * purchase.wait, liters))
    }
  }

  matching = matching_of(fill_ups, receipts)
  expect matching.unmatched.is_empty()
  for each in matching.refuelings {
    expect (each.bought() - each.fill_up.added()).abs() <= 6000 + each.bought() / 200
  }
}

// Whether it's within the uncertainty of these tests' fill-ups, and the pump's.
fn fits_exactly(fill_up: FillUp, receipts: [Receipt]) -> Bool {
  bought = receipts.sum(receipt => Int(receipt.volume))
  (bought - fill_up.added()).abs() <= 6000 + bought.ceil_div(200)
    and receipts.all(receipt => fill_up.before.time - 4h <= receipt.time <= fill_up.after.time + 4h)
}

// Every way to divide the receipts in two.
fn divisions(receipts: [Receipt]) -> List<(List<Receipt>, List<Receipt>)> {
  var all: List<(List<Receipt>, List<Receipt>)> = [([], [])]
  for receipt in receipts {
    all = all.flat_map(((some_of, rest)) => [
      (some_of + [receipt], rest),
      (some_of, rest + [receipt]),
    ])
  }

  all
}

type Buys = List<(u8, u8)> where it.size <= 10

// Up to four fill-ups of any size, and receipts at any time around them.
fn any_matching(fills: [(u8, u8)], buys: Buys) -> Matching {
  fill_ups = any_fill_ups(fills.first_items(4)).map(((at, liters)) => (at, 2 * liters))
  matching_of(fill_ups, buys.map(buy => (2 * Int(buy.0), 1 + Int(buy.1))))
}

test "no fill-up is left inexact if its own and the unmatched receipts have a choice that isn't" (
  fills: Events,
  buys: Buys,
) {
  matching = any_matching(fills, buys)
  for each in matching.refuelings {
    expect fits_exactly(each.fill_up, each.receipts)
      or not divisions(each.receipts + matching.unmatched)
        .any(((choice, _)) => fits_exactly(each.fill_up, choice))
  }
}

// A receipt for one of three fill-ups, or with an owner of 3, a stray one.
data Sale { owner: Owner, at: u8, liters: u8 }
type Owner = Int where 0 <= it <= 3

test "no two neighbors are left inexact if some division of their receipts makes both exact" (
  gap: u8,
  sales: [Sale; 7],
) {
  // Each fill-up's size is that of the receipts that were drawn for it, whatever their times.
  fill_ups = List.filled_by(3, i => {
    own = sales.filter(sale => sale.owner == i)
    (i * (10 + Int(gap)), max(own.sum(sale => 20 + Int(sale.liters)), 20))
  })

  matching = matching_of(fill_ups, sales.map(sale => (Int(sale.at), 20 + Int(sale.liters))))

  for i in 1..fill_ups.size {
    (earlier, later) = (matching.refuelings[i - 1], matching.refuelings[i])
    are_exact = fits_exactly(earlier.fill_up, earlier.receipts)
      and fits_exactly(later.fill_up, later.receipts)
    for (joining, _) in divisions(matching.unmatched) {
      expect are_exact
        or not divisions(earlier.receipts + later.receipts + joining).any(
          ((first, second)) => fits_exactly(earlier.fill_up, first)
            and fits_exactly(later.fill_up, second)
        )
    }
  }
}
