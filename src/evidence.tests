import ./helpers { engine_burning, full_tank, level, receipts_of }

// The receipts are given as (minute, liters).
fn matches_of(levels: [Level], full_tanks: [FullTank], receipts: [(Int, Int)]) -> Matching {
  bought = receipts_of(receipts)
  match_fill_ups(Measurements { levels, full_tanks }, engine_burning([]), bought, 4h)
}

// Returns each fill-up's size and what was bought.
fn outcome(levels: [Level], full_tanks: [FullTank], receipts: [(Int, Int)]) -> List<(Int, Int)> {
  matches = matches_of(levels, full_tanks, receipts)
  matches.refuelings.map(each => (each.measured() / 1000, each.bought() / 1000))
}

test "a full tank that holds a receipt at first, and then loses it, changes nothing" {
  // The second full tank fits the receipt better than the first, but worse than the plain rise.
  levels = [level(0, 0, 50), level(20, 0, 320), level(60, 0, 320), level(80, 0, 320)]
  expect outcome(levels, [full_tank(10, 600)], [(10, 270)]) == [(550, 270)]
  expect outcome(levels, [full_tank(10, 600), full_tank(70, 600)], [(10, 270)]) == [(550, 270)]
}

// A tank has 200 liters, reads full at 600, has `lowest` by `at_minute`, and then rises to 590.
fn refilled(at_minute: Int, lowest: Int, receipts: [(Int, Int)]) -> List<(Int, Int)> {
  levels = [level(0, 0, 200), level(at_minute, 0, lowest), level(at_minute + 10, 0, 590)]
  outcome(levels, [full_tank(10, 600)], receipts)
}

test "a drained tank and its refill are two fill-ups if each has a receipt" {
  expect refilled(600, 360, [(5, 410), (605, 230)]) == [(400, 410), (230, 230)]
  expect refilled(600, 110, [(5, 410), (605, 480)]) == [(400, 410), (480, 480)]
}

test "a refill with no receipt doesn't cancel a loss that two levels show" {
  expect refilled(600, 110, [(5, 400)]) == [(400, 400), (480, 0)]

  // The refill may be to the brim too, or the loss may be in a pause between the two.
  levels = [level(0, 0, 200), level(600, 0, 110), level(610, 0, 590)]
  expect outcome(levels, [full_tank(10, 600), full_tank(605, 600)], [(5, 400)])
    == [(400, 400), (480, 0)]
  paused = [levels[0], level(590, 0, 598), level(595, 0, 350)] + levels[1..]
  expect outcome(paused, [full_tank(10, 600)], [(5, 400)]) == [(400, 400), (480, 0)]
}

test "a loss only cuts a joined fill-up if it exceeds the uncertainty and the whole's shortfall" {
  expect refilled(600, 184, [(5, 400)]) == [(400, 400)]
  expect refilled(600, 183, [(5, 400)]) == [(400, 400), (407, 0)]
}

test "a drained tank and its refill stay joined if that hides neither a purchase nor a loss" {
  expect refilled(20, 300, [(25, 390)]) == [(400, 390)]
  expect refilled(20, 400, [(15, 200), (25, 190)]) == [(400, 390)]
  expect refilled(20, 110, [(25, 480)]) == [(400, 480)]
}

// A parked truck's levels, given as (minute, liters).
fn parked(levels: [(Int, Int)]) -> List<Level> {
  levels.map(((at, liters)) => level(at, 0, liters))
}

test "a faulty full tank doesn't take a real one with it" {
  // While the first is believed, the rise behind it can't have the receipt for 600. That one then
  // separates the two receipts of the real full tank.
  levels = parked([(200, 450), (240, 50), (260, 450), (280, 450), (500, 650)])
  receipts = [(200, 50), (240, 600), (500, 100)]
  (faulty, real) = (full_tank(220, 700), full_tank(300, 700))
  expect outcome(levels, [real], receipts) == [(400, 600), (250, 150)]
  expect outcome(levels, [faulty, real], receipts) == [(400, 600), (250, 150)]
}

// A real rise of 396 liters, and an hour before it a full reading that would be one of 400.
fn rivals(after_full: Int, receipts: [(Int, Int)]) -> List<(Int, Int)> {
  levels = parked([(0, 200), (10, after_full), (60, 200), (70, 596)])
  outcome(levels, [full_tank(5, 600)], receipts)
}

test "a full tank keeps receipts that fit its own good levels, or that are out of the rise's reach" {
  expect rivals(200, [(5, 400)]) == [(396, 400)]
  expect rivals(532, [(5, 400)]) == [(400, 400), (396, 0)]
  expect rivals(531, [(5, 400)]) == [(331, 0), (396, 400)]
  expect rivals(200, [(-180, 400)]) == [(396, 400)]
  expect rivals(200, [(-181, 400)]) == [(400, 400), (396, 0)]
}

test "a full tank gives up a split purchase whole, and may still have another receipt" {
  expect rivals(200, [(5, 360), (6, 40)]) == [(396, 400)]
  expect rivals(200, [(5, 400), (-200, 450)]) == [(400, 450), (396, 400)]
}

test "a full tank gives up the part of its receipts that a rise shows, but only within 15%" {
  (rise, expected) = each((300, "[(300, 300)]"), (240, "[(400, 400), (240, 0)]"))
  levels = parked([(0, 200), (10, 200), (260, 200), (270, 200 + rise)])
  expect "{outcome(levels, [full_tank(5, 600)], [(4, 100), (30, 300)])}" == expected
}

test "a top-up to the brim before a long drive gets its receipt back from a false full tank" {
  levels = [level(0, 0, 572), level(10, 0, 572), level(60, 0, 572), level(300, 1, 455)]
  measured = Measurements { levels, full_tanks: [full_tank(5, 600), full_tank(65, 600)] }
  receipts = receipts_of([(5, 30)])
  matches = match_fill_ups(measured, engine_burning([(70, 0), (300, 150)]), receipts, 4h)
  expect matches.refuelings.map(each => (each.fill_up.after, each.bought()))
    == [(levels[3], 30_000)]
}

// README.md lists both as limits, since they blame an honest driver.
test "a full tank keeps receipts that a real fill-up only fits with a second rise or receipt" {
  paused = parked([(0, 150), (10, 150), (60, 150), (70, 400), (90, 400), (100, 600)])
  expect outcome(paused, [full_tank(5, 600)], [(100, 450)]) == [(450, 450), (250, 0), (200, 0)]
  split = parked([(0, 400), (10, 400), (30, 200), (60, 200), (70, 590)])
  expect outcome(split, [full_tank(5, 600)], [(10, 200), (12, 200)]) == [(200, 200), (390, 200)]
}

// The next three tests show where rule 9 doesn't hold of a full tank alone. See README.md.
test "two full tanks that are joined go together, though one alone would match" {
  levels = parked([(20, 650), (45, 400), (85, 50)])
  expect outcome(levels, [full_tank(65, 700)], [(45, 300)]) == [(300, 300)]
  expect outcome(levels, [full_tank(40, 700), full_tank(65, 700)], [(45, 300)]) == []
}

test "an unmatched full tank can decide which of two others gets a receipt" {
  levels =
    parked([(200, 250), (420, 550), (440, 100), (460, 100), (665, 400), (685, 350), (725, 500)])
  (rivals, receipts) = ([full_tank(400, 700), full_tank(465, 700)], [(465, 500), (725, 150)])
  expect outcome(levels, rivals, receipts) == [(450, 500), (300, 0), (150, 150)]
  expect outcome(levels, rivals + [full_tank(705, 700)], receipts)
    == [(300, 0), (600, 500), (150, 150)]
}

test "an unmatched full tank can keep out two others that only match together" {
  levels =
    parked([(20, 100), (220, 500), (420, 200), (620, 550), (820, 50), (1020, 50), (1040, 200)])
  receipts = [(20, 150), (220, 150), (420, 100), (620, 150), (820, 150)]
  pair = [full_tank(219, 700), full_tank(619, 700)]
  expect outcome(levels, pair, receipts) == [(600, 300), (500, 250), (150, 150)]
  expect outcome(levels, pair + [full_tank(1039, 700)], receipts)
    == [(400, 400), (350, 0), (150, 150)]
}

// A level, perhaps with a full tank and a receipt just before it. Volumes are in fifties of liters.
data Event { pause: Pause, is_full: Bool, bought: Fifties?, in_tank: Fifties }
type Fifties = Int where 1 <= it <= 13

table Pause | minutes: Int {
  short     | 5
  long      | 20
  hours     | 200
}

fn believes(matches: Matching, full: FullTank) -> Bool {
  matches.refuelings.any(
    each => each.fill_up.has_full_tank()
      and each.fill_up.before.time < full.time < each.fill_up.after.time
  )
}

// The levels, the full tanks and the receipts.
fn logs_of(events: [Event]) -> (List<Level>, List<FullTank>, List<(Int, Int)>) {
  var levels = List<Level>(), full_tanks = List<FullTank>(), receipts = List<(Int, Int)>(), now = 0
  for event in events {
    now += event.pause.minutes
    levels.push(level(now, 0, 50 * event.in_tank))
    if event.bought is some(fifties) { receipts.push((now, 50 * fifties)) }
    if event.is_full { full_tanks.push(full_tank(now - 1, 700)) }
  }

  (levels, full_tanks, receipts)
}

test "each unmatched full tank changes nothing by itself" (events: [Event; 7]) {
  (levels, all_full_tanks, receipts) = logs_of(events)
  var full_tanks = all_full_tanks

  // This leaves out the first case above.
  while joined_full_tank(levels, full_tanks) is some(joined) {
    full_tanks.retain(each => each != joined)
  }

  with_all = matches_of(levels, full_tanks, receipts)
  for unmatched in full_tanks.filter(each => not believes(with_all, each)) {
    without = matches_of(levels, full_tanks.filter(each => each != unmatched), receipts)

    // No dropped full tank would be paid if it were put back, so two outcomes can only differ if
    // they do on at least two others, as in the last two cases above.
    disputed = full_tanks.count(each => believes(with_all, each) != believes(without, each))
    expect without == with_all or disputed >= 2
  }
}

fn joined_full_tank(levels: [Level], full_tanks: [FullTank]) -> FullTank? {
  for fill_up in fill_ups.find(levels, full_tanks, engine_burning([])) {
    own = fill_ups.full_tanks_between(full_tanks, fill_up.before, fill_up.after)
    if own.size > 1 { return own[1] }
  }

  none
}

// Whether the receipts are within 15% of what its good levels show, beyond the uncertainty.
fn levels_show(fill_up: FillUp, receipts: [Receipt]) -> Bool {
  (bought, rise) = (receipts.sum(receipt => Int(receipt.volume)), fill_up.rise())
  (bought - rise).abs() <= 6000 + bought / 200 + max(bought, rise) * 15 / 100
}

test "no full tank keeps receipts that only an unpaid fill-up's levels show" (events: [Event; 9]) {
  (levels, full_tanks, receipts) = logs_of(events)
  refuelings = matches_of(levels, full_tanks, receipts).refuelings
  unpaid = refuelings.filter(each => each.receipts.is_empty()).map(each => each.fill_up)
  for full in refuelings.filter(each => each.fill_up.has_full_tank()) {
    if levels_show(full.fill_up, full.receipts) { continue }
    for start in 0..full.receipts.size {
      for end in start + 1..=full.receipts.size {
        kept = full.receipts[start..end]
        expect levels_show(full.fill_up, kept) or not unpaid.any(other => {
          levels_show(other, kept)
            and kept.all(each => other.before.time - 4h <= each.time <= other.after.time + 4h)
        })
      }
    }
  }
}

// While one twin tank stays at the brim, the other loses some fuel, and the truck burns some. The
// driver then buys all of that again, and pays at a till that's up to three hours ahead. Each
// receipt is for more than the uncertainty, since a fill-up that fits exactly takes no more.
data Night { stolen: Stolen?, burned: u8, zone: Zone, is_split: Bool }
type Stolen = Int where 30 <= it <= 340
type Zone = Int where 0 <= it <= 3
type Nights = List<Night> where it.size <= 6

test "every paid refill between full tanks is matched and measured" (nights: Nights) {
  var full_tanks: List<FullTank> = [full_tank(10, 1200)], burns = List<(Int, Int)>()
  var bought: List<(Int, Int)> = [(10, 800)]
  for i, night in nights {
    (start, stolen, burned) = (600 * (i + 1), night.stolen else 0, 70 + Int(night.burned))
    burns.extend([(start - 100, 0), (start, burned), (start + 10, 0)])
    full_tanks.extend([full_tank(start, 1200 - stolen - burned), full_tank(start + 10, 1200)])
    (paid_at, first) = (start + 60 * night.zone, if night.is_split { 35 } else { 0 })
    if first > 0 { bought.push((paid_at, first)) }
    bought.push((paid_at + 1, stolen + burned - first))
  }

  end = 600 * (nights.size + 1)
  measured = Measurements { levels: [level(0, 0, 400), level(end, 1, 1100)], full_tanks }
  engine = engine_burning([(0, 0)] + burns + [(end - 100, 0), (end, 100)])
  receipts = receipts_of(bought)
  matches = match_fill_ups(measured, engine, receipts, 4h)
  expect matches.refuelings.map(each => (each.measured(), each.receipts))
    == [(receipts.sum(receipt => Int(receipt.volume)), receipts)]
}

// Twin tanks with 400 liters read full at each of these amounts, an hour apart, and end with
// `last`. A receipt for 800 is at the first of them.
fn twins(amounts: [Int], receipts: [(Int, Int)], last: Int = 1190) -> List<(Int, Int)> {
  full_tanks = List.filled_by(amounts.size, i => full_tank(10 + 60 * i, amounts[i]))
  outcome([level(0, 0, 400), level(1000, 0, last)], full_tanks, [(10, 800)] + receipts)
}

test "a refill counts only if it's paid for, even beside one that is" {
  expect twins([1200, 1100, 1200], []) == [(800, 800)]
  expect twins([1200, 1100, 1200], [(130, 20)]) == [(800, 800)]
  expect twins([1200, 1100, 1200, 900, 1200], [(250, 300)]) == [(1100, 1100)]
  expect twins([1200, 1100, 1200, 1140, 1200], [(250, 60)]) == [(860, 860)]
}

test "a refill may end above the last peak, below it, or at the last level" {
  expect twins([1200, 900, 1300], [(130, 400)]) == [(1200, 1200)]
  expect twins([1200, 900, 1100], [(130, 200)], last: 1000) == [(1000, 1000)]
  expect twins([1200, 900], [(130, 290)]) == [(1090, 1090)]
}

test "the fall before a refill may show at a good level between the full tanks" {
  levels = parked([(0, 200), (300, 550), (600, 300)])
  expect outcome(levels, [full_tank(10, 570), full_tank(310, 570)], [(10, 380), (310, 60)])
    == [(390, 440)]
}

test "a twin whose readings waver within the uncertainty has no refills" {
  expect twins([1200, 1194, 1200, 1194, 1200, 1194, 1200], [(130, 18)]) == [(800, 800)]
  expect twins([1200, 1193, 1200, 1193, 1200, 1193, 1200], [(130, 21)]) == [(821, 821)]
}

test "a full tank takes the nearest receipts within reach, and only until it has enough" {
  refilled = [1200, 900, 1200]
  expect twins(refilled, [(1100, 350), (1050, 340)]) == [(1100, 1140)]
  expect twins(refilled, [(1100, 350), (1050, 170), (130, 170)]) == [(1100, 1140)]
  expect [1240, 1241].map(at => twins(refilled, [(at, 300)])) == [[(1100, 1100)], [(800, 800)]]
}

test "a full tank takes no more receipts unless they then fit within 15%" {
  expect twins([1200, 900, 1200], [(130, 250)]) == [(1100, 1050)]
  expect [508, 509].map(liters => twins([1200, 900, 1200], [(130, liters)])[0].1) == [1308, 800]
  expect twins([1200, 700, 1200], [(130, 280)]) == [(800, 800)]
}

test "an exact choice wins over a nearer stray receipt" {
  expect twins([1200, 900, 1200], [(130, 350), (1050, 300)]) == [(1100, 1100)]
}
