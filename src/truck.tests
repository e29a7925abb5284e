import ./balance { Verdict }
import ./engine { EngineLog }
import ./fill_ups { FillUp }
import ./helpers { box_tank, corrected_survey, engine_of, level, minute, survey_of }
import ./levels { Tank }
import ./places { Place }
import ./plain { LevelLog }
import ./simulator { Simulator }
import ./units { Scale, Span, true_scale }
import ./visits

const limits = Limits {
  max_clock_difference: 4h,
  max_slosh: 30,
  engine_tolerance: 2,
  max_engine_gap: 5m,
  thermometer_accuracy: 20,
}

// With `is_corrected`, the levels are corrected by the truck's temperature log.
fn findings_of(
  truck: Simulator,
  stated: Scale = true_scale,
  given: Limits = limits,
  is_corrected: Bool = false,
) -> Findings {
  tanks = [Tank { ..box_tank(), scale: stated }]
  survey = survey_of(truck.level_log, tanks, given.max_slosh, keeps_breakdowns: is_corrected)
  measured = if is_corrected {
    corrected_survey(survey, [truck.temperature_log], given.thermometer_accuracy)
  } else {
    survey.measured
  }

  drives = survey.motion.drives()
  engine =
    engine_of(truck.engine_log, measured, drives, given.engine_tolerance, given.max_engine_gap)
  reconcile(measured, survey.motion, engine, truck.receipts, given)
}

fn losses(findings: Findings) -> List<Trip> {
  findings.trips.filter(trip => trip.loss() is not none)
}

// A drive and the stop after it. The driver fills up whenever the tank is low.
data Leg { drive: u8, rest: u8, is_idling: Bool, pumps_at_once: Bool, leaves_at_once: Bool }
type Legs = List<Leg> where it.size <= 10

fn travel(edit truck: Simulator, leg: Leg) {
  truck.drive(1 + Int(leg.drive) % 200)
  if truck.fuel < 250_000 {
    liters = 600 - truck.fuel / 1000
    truck.park(if leg.pumps_at_once { 0 } else { 5 })
    truck.pump(liters)
    truck.pay(liters)
    if leg.leaves_at_once { truck.drive(30) }
    truck.park(5)
  }

  truck.park(Int(leg.rest) % 40, leg.is_idling)
}

// Burns enough for a fill-up on every other leg.
const long_leg = Leg {
  drive: 190,
  rest: 10,
  is_idling: false,
  pumps_at_once: false,
  leaves_at_once: false,
}

// It has stood just long enough for a level. Its sensor shows `scale` of the true height.
fn parked_truck(seed: Int, scale: Scale = true_scale) -> Simulator {
  var truck = Simulator { ..Simulator(seed), sensor_excess: 10 * (scale - true_scale) }
  truck.park(5)
  truck
}

test "an honest driver is never blamed" (seed: u32, meter_excess: i8, legs: Legs) {
  var truck = Simulator { ..parked_truck(seed), meter_excess }
  for leg in [long_leg] + legs { travel(edit truck, leg) }

  findings = findings_of(truck)
  expect findings.trips.all(trip => trip.balance.verdict() == :within_uncertainty)
  expect findings.total?.balance.verdict() == :within_uncertainty
  expect losses(findings).is_empty() and findings.leaks.is_empty()
  for refueling in findings.refuelings {
    // A rise that's only seen after a drive may be the second tank of the fill-up before it, so
    // the two are joined, and may then have two receipts.
    spans_a_drive = refueling.fill_up.before.stop != refueling.fill_up.after.stop
    expect refueling.receipts.size == 1 or (spans_a_drive and refueling.receipts.size > 1)
  }

  expect findings.refuelings.flat_map(refueling => refueling.receipts) == truck.receipts
  expect findings.bias is none
}

// One purchase that goes in at two goes. The driver may move to another pump between them, and may
// not let the fuel settle before the first or after the second.
data TwoGoes {
  larger: u8,
  smaller: u8,
  is_larger_first: Bool,
  pause: u8,
  moves_pump: Bool,
  pumps_at_once: Bool,
  leaves_at_once: Bool,
  drive: u8,
}

test "a driver who pumps at two goes, up to an hour apart, isn't blamed" (
  seed: u32,
  goes: TwoGoes,
) {
  (larger, smaller) = (130 + Int(goes.larger) % 170, 30 + Int(goes.smaller) % 100)
  var truck = Simulator { ..Simulator(seed), fuel: 250_000 }
  truck.park(5)
  truck.drive(10 + Int(goes.drive) % 190)
  if not goes.pumps_at_once { truck.park(5) }
  truck.pump(if goes.is_larger_first { larger } else { smaller })
  truck.park(5 + Int(goes.pause) % 45)
  if goes.moves_pump {
    truck.drive(3)
    truck.park(5)
  }

  truck.pump(if goes.is_larger_first { smaller } else { larger })
  truck.pay(larger + smaller)
  if not goes.leaves_at_once { truck.park(5) }
  truck.drive(10 + Int(goes.drive) % 190)
  truck.park(10)

  // The receipt has to reach the larger go, so the pause adds to the clocks' difference.
  given = Limits { ..limits, max_clock_difference: 5h }
  findings = findings_of(truck, given: given)
  expect losses(findings).is_empty() and findings.leaks.is_empty()
  expect findings.refuelings.map(refueling => refueling.receipts) == [truck.receipts]
  expect findings.trips.all(trip => trip.balance.verdict() == :within_uncertainty)
}

// A purchase that's spread over a stop. Each splash is a few liters, and too small for a fill-up.
// There may be a second go, and then a second card that pays for more or less than that go.
data Spread { before: Splash?, after: [Splash?; 3], second_go: SecondGo?, leaves_at_once: Bool }
data Splash { liters: FewLiters, wait: u8 }
data SecondGo { liters: u8, pause: u8, paid_otherwise: i8 }
type FewLiters = Int where 2 <= it <= 5

test "however a purchase is spread over its visit, just what goes into cans is a loss" (
  seed: u32,
  spread: Spread,
  has_cans: Bool,
) {
  var truck = Simulator { ..Simulator(seed), fuel: 250_000 }
  truck.park(5)
  truck.drive(100)
  truck.park(5)
  arrived_with = truck.fuel
  if spread.before is some(splash) { add_splash(edit truck, splash) }
  truck.pump(250)
  truck.park(5)
  for splash in spread.after.filter_map(splash => splash) { add_splash(edit truck, splash) }
  var on_second_card = 0
  if spread.second_go is some(go) {
    liters = 150 + Int(go.liters) % 100
    truck.park(15 + Int(go.pause) % 10)
    truck.pump(liters)
    truck.park(5)
    on_second_card = liters + Int(go.paid_otherwise) / 4
  }

  in_cans = if has_cans { 40 } else { 0 }
  truck.pay((truck.fuel - arrived_with) / 1000 + in_cans - on_second_card)
  if on_second_card > 0 { truck.pay(on_second_card) }
  if not spread.leaves_at_once { truck.park(120) }
  truck.drive(60)
  truck.park(10)

  // The receipts are from after the second go, so the pause adds to the clocks' difference.
  given = Limits { ..limits, max_clock_difference: 5h }
  findings = findings_of(truck, given: given)
  expect findings.unmatched.is_empty() and findings.leaks.is_empty()
  expect losses(findings).size == Int(has_cans)
  for loss in findings.trips.filter_map(trip => trip.loss()?.balance) {
    expect (loss.unexplained - 1000 * in_cans).abs() <= loss.uncertainty
  }
}

fn add_splash(edit truck: Simulator, splash: Splash) {
  truck.pump(splash.liters)
  truck.park(5 + Int(splash.wait) % 4)
}

test "a theft is found, measured and placed" (seed: u32, extra: u8, legs: Legs) {
  stolen = 30 + Int(extra) % 100
  var truck = parked_truck(seed)
  for leg in legs { travel(edit truck, leg) }
  truck.park(5)
  truck.drive(20)
  truck.park(30)
  began = truck.now()
  truck.siphon(stolen)
  ended = truck.now()
  truck.park(30)

  [trip] = losses(findings_of(truck)) else panic("there should be one loss")
  expect (trip.balance.unexplained - stolen * 1000).abs() <= trip.balance.uncertainty < 10_000
  expect trip.loss() is some(loss) and loss.span.from < ended and began < loss.span.to
}

test "fuel that has no receipt doesn't cancel a theft that night" {
  var truck = parked_truck(1)
  truck.drive(200)
  truck.park(5)
  truck.pump(400)
  truck.pay(300)
  truck.park(300)
  truck.siphon(100)
  truck.park(100)
  expect losses(findings_of(truck)).map(trip => trip.loss()?.place) == [:parked]
}

test "the uncertainty of a long drive doesn't hide a theft after it" {
  var truck = Simulator { ..parked_truck(1), meter_excess: 150 }
  truck.drive(300)
  truck.tilt = 0
  truck.park(60)
  truck.siphon(12)
  truck.park(60)
  expect losses(findings_of(truck)).map(trip => trip.loss()?.place) == [:parked]
}

// A drive, and a stop at which the driver may pump twice, with a theft after each time. `paid` is
// the share of the fuel, out of 255, that has a receipt.
data Call { drive: u8, pumped: [u8?; 2], stolen: [u8?; 2], paid: u8, pumps_at_once: Bool }
type Calls = List<Call> where it.size <= 6

fn after_calls(seed: Int, sensor_excess: Int, calls: [Call]) -> Simulator {
  var truck = Simulator { ..Simulator(seed), sensor_excess }
  truck.park(5)
  for call in calls {
    truck.drive(min(Int(call.drive), truck.fuel / 2000))
    if not call.pumps_at_once { truck.park(5) }
    for i in 0..2 {
      liters = min(Int(call.pumped[i] else 0), 720 - truck.fuel / 1000)
      truck.pump(liters)
      if liters * call.paid >= 255 { truck.pay(liters * call.paid / 255) }
      truck.park(5)
      truck.siphon(min(Int(call.stolen[i] else 0), truck.fuel / 2000))
      truck.park(5)
    }
  }

  truck
}

// For every two good levels, the fuel that went between them beyond all that could explain it.
fn sure_losses(truck: Simulator, bias: Bias?) -> List<(Span, Int)> {
  good = plain.settled(plain.measurements(truck.level_log, [box_tank()], limits.max_slosh).levels)
  burned_by = good.map(each => plain.volume_burned(truck.engine_log, minute(-1), each.time))
  largest_row = Int(truck.engine_log.used.max() else 0)
  var found = List<(Span, Int)>()
  for j, later in good {
    for i, earlier in good[..j] {
      (fall, burned) = (earlier.volume - later.volume, burned_by[j] - burned_by[i])
      sensor_error = if bias is some(known) { known.error_in(fall) } else { 0 }
      engine_error = burned.ceil_div(50) + 2 * largest_row
      sure = fall - burned - earlier.uncertainty - later.uncertainty - sensor_error - engine_error
      if sure > 0 {
        found.push((Span { from: earlier.time, to: later.time }, sure))
      }
    }
  }

  found
}

test "whatever is surely missing between two levels of a trip is listed" (
  seed: u32,
  sensor_excess: i8,
  calls: Calls,
) {
  truck = after_calls(seed, 10 * Int(sensor_excess), calls)
  findings = findings_of(truck)
  for (span, sure) in sure_losses(truck, findings.bias) {
    [trip] = findings.trips.filter(each => each.balance.span().overlaps(span)) else continue

    expect trip.loss() is some(loss) and loss.balance.unexplained >= sure
  }
}

// What a trip may have besides a purchase. Each of them makes a surplus, or adds uncertainty.
type Cover = stuck_float | long_drive | underpaid_fill_up | unpaid_fill_up | unlogged_drive

test "what goes into cans is listed, whatever else happens in the trip" (
  seed: u32,
  covers: [Cover?; 2],
  extra: u8,
  is_to_the_brim: Bool,
) {
  var truck = Simulator { ..Simulator(seed), fuel: 350_000, meter_excess: 150 }
  truck.park(5)
  truck.is_engine_logged = not covers.has(:unlogged_drive)
  truck.drive(if covers.has(:long_drive) { 300 } else { 200 })
  if covers.has(:stuck_float) { truck.fuel += 45_000 }
  truck.park(600)
  if covers.has(:underpaid_fill_up) or covers.has(:unpaid_fill_up) {
    truck.pump(150)
    if covers.has(:underpaid_fill_up) { truck.pay(100) }
    truck.park(600)
  }

  in_cans = 20 + Int(extra) % 60
  liters = (if is_to_the_brim { 710 } else { 650 }) - truck.fuel / 1000
  truck.pump(liters)
  truck.pay(liters + in_cans)
  truck.park(5)
  if is_to_the_brim { truck.fuel -= 30_000 }
  truck.park(5)

  trip = findings_of(truck).trips.last() else panic("there are levels")
  if covers.has(:unlogged_drive) {
    expect trip.balance.verdict() == :engine_log_gap
  } else {
    expect trip.loss() is some(loss) and loss.balance.unexplained >= 1000 * (in_cans - 15)
  }
}

// Fuel goes before, during or after a purchase that's pumped at two goes. The engine log may miss
// the drive before it or the one after.
data Thefts { before: Theft?, in_pause: Theft?, at_night: Theft?, unlogged_drive: Drive? }
type Theft = Int where 30 <= it <= 80
type Drive = arriving | leaving

test "taking in a gain hides no theft that the levels show" (
  seed: u32,
  thefts: Thefts,
  leaves_at_once: Bool,
) {
  (before, in_pause, at_night) =
    (thefts.before else 0, thefts.in_pause else 0, thefts.at_night else 0)
  var truck = Simulator {
    ..parked_truck(seed),
    is_engine_logged: thefts.unlogged_drive != :arriving,
  }

  truck.drive(10)
  truck.park(10)
  truck.siphon(before)
  truck.park(5)
  truck.pump(250)
  truck.park(5)
  truck.siphon(in_pause)
  truck.park(20)
  truck.pump(40 + in_pause)
  truck.pay(290)
  if not leaves_at_once { truck.park(5) }
  truck.is_engine_logged = thefts.unlogged_drive != :leaving
  truck.drive(if truck.is_engine_logged { 200 } else { 6 })
  truck.park(10)
  truck.siphon(at_night)
  truck.park(10)

  // A theft can be judged if the log has the drive to its stop. Each is measured to 10 liters.
  shown: List<Int> = match thefts.unlogged_drive {
    some(:arriving) => [at_night]
    some(:leaving) => [before, in_pause]
    none => [before, in_pause, at_night]
  }

  expect losses(findings_of(truck)).sum(trip => trip.loss()?.balance.unexplained else 0)
    >= shown.sum(liters => 1000 * max(liters - 10, 0))
}

// A short drive, and a stop at which a few liters may go.
data Errand { drive: u8, skimmed: u8, incident: Incident? }
type Incident = theft | engine_gap | unpaid_top_up

test "whatever surely leaks away over trips with no finding of their own is listed" (
  seed: u32,
  errands: [Errand; 12],
) {
  var truck = parked_truck(seed)
  for errand in errands {
    truck.is_engine_logged = errand.incident != :engine_gap
    truck.drive(1 + Int(errand.drive) % 8)
    if errand.incident == :unpaid_top_up { truck.fuel += 12_000 }
    truck.park(5)
    truck.siphon(if errand.incident == :theft { 20 } else { Int(errand.skimmed) % 7 })
    truck.park(5)
  }

  findings = findings_of(truck)
  for (span, _) in sure_losses(truck, findings.bias else bias.unnoticed) {
    trips = findings.trips.filter(trip => trip.balance.span().overlaps(span))
    if trips.any(trip => trip.loss() is not none or not trip.balance.burn.is_complete) { continue }
    shared = Span {
      from: trips[0].balance.opening.time,
      to: trips[trips.size - 1].balance.closing.time,
    }

    expect findings.leaks.any(leak => leak.span().overlaps(shared))
  }

  // No fuel is listed twice.
  for trip in findings.trips {
    span = trip.balance.span()
    expect findings.leaks.count(leak => leak.span().overlaps(span)) + Int(trip.loss() is not none)
      <= 1
  }
}

test "with no theft there's no drain, however the fuel went in and was paid for" (
  seed: u32,
  calls: Calls,
) {
  truck = after_calls(seed, 0, calls.map(call => Call { ..call, stolen: [none; 2] }))
  levels = survey_of(truck.level_log, [box_tank()]).measured.levels
  findings = findings_of(truck)
  paid = findings.refuelings.filter(each => each.bought() > 0)
  for trip in findings.trips {
    loss = trip.loss()?.balance else continue
    own = paid.filter(each => loss.span().overlaps(each.fill_up.span()))
    is_fill_up_or_visit = own.any(each => {
      (before, after) = (each.fill_up.before, each.fill_up.after)
      visit = visits.find(each.fill_up, trip.balance.span(), levels, findings.refuelings)
      [(before, after), (visit.first, visit.last)].has((loss.opening, loss.closing))
    })

    expect loss == trip.balance
      or (is_fill_up_or_visit and own.sum(each => each.bought()) == loss.intake.bought)
  }
}

test "the last of the slosh makes no drain, even if its readings all fall on one side" {
  // With this seed, the last stop's first level is 7.3 liters low, and uncertain by 5.2.
  calls = [(11, false), (9, true), (11, false)].map(((drive, pumps_at_once)) => {
    Call { drive: u8(drive), pumped: [none; 2], stolen: [none; 2], paid: 0, pumps_at_once }
  })

  expect losses(findings_of(after_calls(2, 0, calls))).is_empty()
}

// The times between two rows. Their sums often fall on half an hour, or just beside it.
table Wait         | length: Duration {
  second           | 1s
  minute           | 1m
  quarter_hour     | 15m
  nearly_half_hour | 28m
  half_hour        | 30m
  night            | 10h
}

data BlankRow { wait: Wait, is_moving: Bool }
type BlankRows = List<BlankRow> where it.size <= 8

test "a loss may be a parked one just if the truck stood for over 30 minutes of its time" (
  blank_rows: BlankRows,
  fills_up: Bool,
) {
  // 60 liters go missing, across rows that have no reading of the tank.
  rows = List.filled(5, (1m, false, 4000))
    + blank_rows.map(row => (row.wait.length, row.is_moving, 0))
    + List.filled(9, (1m, false, if fills_up { 5400 } else { 3400 }))
  var log = LevelLog { times: [], is_moving: [], heights: [[]] }, now = minute(0)
  for (wait, is_moving, height) in rows {
    now += wait
    log.times.push(now)
    log.is_moving.push(is_moving)
    log.heights[0].push(u16(height))
  }

  receipt = Receipt { id: "R1", place: "", time: now, volume: 200_000 }
  truck = Simulator {
    ..Simulator(0),
    level_log: log,
    engine_log: EngineLog { times: log.times, used: List.filled(rows.size, 0) },
    receipts: List.filled(Int(fills_up), receipt),
  }

  findings = findings_of(truck, given: Limits { ..limits, max_engine_gap: 10h })
  [trip] = losses(findings) else panic("there should be one loss")
  loss = trip.loss() else panic("a loss has a place")
  expect trip.balance.unexplained == 60_000
  expect (loss.span.from, loss.span.to) == (trip.balance.opening.time, trip.balance.closing.time)

  // A level's time is a row's, so the wait before each row is all inside the span or all outside.
  var stretch = 0s, longest = 0s
  for i in 1..rows.size {
    is_inside = loss.span.from < log.times[i] <= loss.span.to
    is_still = not log.is_moving[i - 1] and not log.is_moving[i]
    stretch = if is_inside and is_still { stretch + rows[i].0 } else { 0s }
    longest = max(longest, stretch)
  }

  expect loss.place == expected_place(fills_up, log.is_moving.has(true), longest > 30m)
}

table expected_place(fills_up: Bool, moves: Bool, stands_long: Bool) -> Place {
  true  | _     | false => :at_a_fill_up
  true  | _     | true  => :at_a_fill_up_or_parked
  false | true  | false => :on_the_road
  false | true  | true  => :on_the_road_or_parked
  false | false | _     => :parked
}

test "a sensor that's 3% to 12% off is found, and nobody is blamed" (
  seed: u32,
  n: u8,
  is_low: Bool,
) {
  sensor_excess = (300 + Int(n) * 900 / 255) * if is_low { -1 } else { 1 }
  var truck = Simulator { ..Simulator(seed), sensor_excess }
  truck.park(5)
  for _ in 0..10 { travel(edit truck, long_leg) }

  findings = findings_of(truck)
  expect findings.bias is some(found) and (found.excess - sensor_excess).abs() <= 100
  expect losses(findings).is_empty() and findings.leaks.is_empty() and findings.unmatched.is_empty()
}

test "a low sensor is found even if its fill-ups take in the drives beside them" {
  var truck = Simulator { ..Simulator(1), sensor_excess: -800 }
  truck.park(5)
  for _ in 0..5 {
    truck.drive(200)
    truck.park(5)
    truck.pump(200)
    truck.pay(200)
    truck.park(5)
  }

  findings = findings_of(truck)
  expect findings.refuelings.count(each => each.fill_up.burned > 0) >= 3
  expect findings.bias is some(found) and (found.excess + 800).abs() <= 100
  expect losses(findings).is_empty() and findings.leaks.is_empty()
}

test "large thefts from full tanks don't hide a sensor that reads high" (seed: u32, extra: u8) {
  var truck = Simulator { ..Simulator(seed), sensor_excess: 600 }
  truck.park(5)
  for day in 0..5 {
    truck.drive(truck.fuel / 1000 - 100)
    truck.park(20)
    is_robbed = day >= 3
    liters = (if is_robbed { 680 } else { 600 }) - truck.fuel / 1000
    truck.fuel += liters * 1000
    truck.pay(liters)
    truck.park(300)
    if is_robbed { truck.fuel -= (350 + Int(extra) % 100) * 1000 }
    truck.park(20)
  }

  findings = findings_of(truck)
  expect findings.bias is some(found) and (found.excess - 600).abs() <= 100
  expect findings.bias?.fill_up_count == 3
  expect losses(findings).size == 2 and findings.unmatched.is_empty()
}

test "fuel that goes into cans at every fill-up is a loss each time" (seed: u32) {
  var truck = parked_truck(seed)
  for _ in 0..5 {
    truck.drive(300)
    truck.park(5)
    truck.pump(300)
    truck.pay(330)
    truck.park(5)
  }

  findings = findings_of(truck)
  expect findings.bias is none
  expect losses(findings).size == 5
}

test "however full the tank gets, just what went into cans is a loss" (
  seed: u32,
  fullness: u8,
  has_cans: Bool,
) {
  in_cans = if has_cans { 60 } else { 0 }
  var truck = parked_truck(seed)
  liters = 290 + Int(fullness) % 50  // The sensor is covered from 300 on.
  truck.pump(liters)
  truck.pay(liters + in_cans)
  truck.park(10)
  truck.drive(90)
  truck.park(10)

  findings = findings_of(truck)
  expect findings.unmatched.is_empty()
  expect findings.trips.all(trip => trip.balance.verdict() != :surplus)
  expect losses(findings).size == Int(has_cans)
  for trip in losses(findings) {
    expect (trip.balance.unexplained - in_cans * 1000).abs() <= trip.balance.uncertainty
  }
}

test "a theft of any size from a brimming tank is a loss, unless the engine log has a gap" (
  seed: u32,
  extra: u8,
  drives_off: Bool,
  is_engine_logged: Bool,
) {
  stolen = 40 + 2 * Int(extra)
  var truck = Simulator { ..parked_truck(seed), is_engine_logged }
  truck.fuel += 320_000
  truck.pay(320)
  truck.park(60)
  truck.fuel -= stolen * 1000
  if drives_off { truck.drive(90) }
  truck.park(10)

  findings = findings_of(truck)
  expect findings.refuelings.map(refueling => refueling.receipts) == [truck.receipts]
  trip = findings.trips.last() else panic("there are levels on both sides of the theft")
  if drives_off and not is_engine_logged {
    expect trip.balance.verdict() == :engine_log_gap and losses(findings).is_empty()
  } else {
    expect losses(findings) == [trip] and trip.loss()?.place == :at_a_fill_up_or_parked
    expect (trip.balance.unexplained - stolen * 1000).abs() <= 10_000
  }
}

test "no surplus within its visit hides a theft from a paid full tank" (
  seed: u32,
  extra: u8,
  unpaid: u8,
  splashes: [Splash?; 4],
) {
  stolen = 25 + Int(extra) % 100
  var truck = Simulator { ..Simulator(seed), fuel: 200_000 }
  truck.park(5)
  truck.pump(150)
  truck.pay(150 - Int(unpaid) % 60)
  truck.park(30)
  truck.fuel += 360_000
  truck.pay(360)
  truck.park(300)
  truck.fuel -= stolen * 1000
  truck.park(5)
  for splash in splashes.filter_map(splash => splash) { add_splash(edit truck, splash) }

  // The last 10 liters were above the table, and the rest is measured to 10.
  [trip] = losses(findings_of(truck)) else panic("there should be one loss")
  expect trip.loss() is some(loss) and loss.balance.unexplained >= 1000 * (stolen - 20)
}

test "filling up again at once doesn't hide a theft from a full tank" (
  seed: u32,
  extra: u8,
  drives_to_pump: Bool,
) {
  stolen = 40 + 2 * Int(extra)
  var truck = parked_truck(seed)
  truck.fuel += 320_000
  truck.pay(320)
  truck.park(600)
  truck.fuel -= stolen * 1000
  truck.park(5)
  if drives_to_pump { truck.drive(30) }
  liters = 720 - truck.fuel / 1000
  truck.fuel += liters * 1000
  truck.pay(liters)
  truck.park(5)
  truck.drive(60)
  truck.park(10)

  findings = findings_of(truck)
  expect findings.unmatched.is_empty()
  [trip] = losses(findings) else panic("there should be one loss")
  expect (trip.balance.unexplained - stolen * 1000).abs() <= trip.balance.uncertainty < 15_000
}

// A drive, a fill-up to the brim and a wait. Fuel may then be stolen, before or
// after the truck drives on to its next level.
data BrimDay { wait: u8, theft: u8?, drives_first: Bool, is_engine_logged: Bool, is_split: Bool }
type BrimDays = List<BrimDay> where it.size <= 4

test "every theft from a paid full tank is listed in full, and nothing else is" (
  seed: u32,
  days: BrimDays,
) {
  var truck = parked_truck(seed), expected = List<(Moment, Int, Bool)>()
  for day in days {
    truck.drive(40)
    truck.park(20)
    liters = 720 - truck.fuel / 1000
    truck.fuel += liters * 1000
    for part in if day.is_split { [liters / 2, liters - liters / 2] } else { [liters, 0] } {
      if part > 0 { truck.pay(part) }
    }

    paid_at = truck.now()
    truck.park(5 + Int(day.wait))
    stolen = if day.theft is some(size) { 40_000 + 2000 * Int(size) } else { 0 }
    if not day.drives_first { truck.fuel -= stolen }
    truck.is_engine_logged = day.is_engine_logged
    truck.drive(60)
    truck.is_engine_logged = true
    if day.drives_first { truck.fuel -= stolen }
    truck.park(480)
    expected.push((paid_at, stolen, day.is_engine_logged))
  }

  findings = findings_of(truck)
  expect findings.unmatched.is_empty() and findings.refuelings.size == days.size
  expect losses(findings)
    .all(loss => expected.any(day => loss.balance.opening.time < day.0 < loss.balance.closing.time))
  for (paid_at, stolen, is_engine_logged) in expected {
    trip = findings.trips.first_where(each => each.balance.closing.time > paid_at)?.balance
      else panic("each day ends with levels")
    if is_engine_logged {
      // Small thefts and short drives can make the sensor seem low, which adds to the uncertainty.
      expect trip.uncertainty < 15_000 or findings.bias is not none
      expect (trip.unexplained - stolen).abs() <= min(trip.uncertainty, 15_000)
      expect trip.verdict()
        == if trip.unexplained > trip.uncertainty { :loss } else { :within_uncertainty }
    } else {
      expect trip.verdict() == :engine_log_gap and trip.unexplained > stolen
    }
  }
}

test "an honest top-up to the brim matches its receipt, however long the next drive" (
  seed: u32,
  extra: u8,
  drive: u8,
) {
  liters = 30 + Int(extra) % 100
  var truck = Simulator { ..Simulator(seed), fuel: (705 - liters) * 1000 }
  truck.park(5)
  truck.pump(liters)
  truck.pay(liters)
  truck.park(5)
  truck.drive(20 + 2 * Int(drive))
  truck.park(10)

  findings = findings_of(truck)
  expect findings.refuelings.map(refueling => refueling.receipts) == [truck.receipts]
  expect findings.trips.all(trip => trip.balance.verdict() == :within_uncertainty)
}

// Five readings of a parked truck, and perhaps a receipt. The volumes are in fifties of liters, and
// with none in the tank, its sensor reads full.
data Group { wait: Wait, in_tank: Fifties?, bought: Fifties? }
type Fifties = Int where 1 <= it <= 13

test "the full tanks that no receipt matches might as well not be logged" (groups: [Group; 12]) {
  var truck = Simulator(0), now = minute(0)
  for i, group in groups {
    now += group.wait.length
    for _ in 0..5 {
      now += 1m
      truck.level_log.times.push(now)
      truck.level_log.is_moving.push(false)
      truck.level_log.heights[0].push(u16(500 * (group.in_tank else 14)))
    }

    if group.bought is some(fifties) {
      truck.receipts.push(Receipt {
        id: "{i}",
        place: "",
        time: now,
        volume: u32(50_000 * fifties),
      })
    }
  }

  findings = findings_of(truck)
  paid = findings.refuelings.filter(each => each.fill_up.has_full_tank() and each.bought() > 0)
  fulls = List.filled_by(groups.size, i => i).filter(i => groups[i].in_tank is none)
  within_paid = fulls.filter(i => paid.any(each => {
    each.fill_up.before.time < truck.level_log.times[5 * i] < each.fill_up.after.time
  }))

  // The findings don't say which of a paid fill-up's full tanks were believed, so this looks for
  // them. Nearly always it's all, which is the first choice.
  expect List.filled_by(1 << within_paid.size, n => n).any(choice => {
    var bare = copy truck
    for i in fulls {
      if within_paid.find(i) is some(bit) and ((choice >> bit) & 1) == 0 { continue }
      for row in 5 * i..5 * i + 5 { bare.level_log.heights[0][row] = 0 }
    }

    findings_of(bare) == findings
  })
}

// Consecutive readings that say that a parked truck moves. They're ten seconds apart.
data Strays { count: StrayCount, wait: u8 }
type StrayCount = Int where 1 <= it <= 12
type Night = List<Strays> where it.size <= 4

test "stray speeds hide no theft, unless they last over two minutes" (seed: u32, night: Night) {
  var truck = parked_truck(seed)
  for strays in night {
    truck.park(5 + Int(strays.wait))
    last = truck.level_log.times.size - 1
    for row in last - strays.count..last { truck.level_log.is_moving[row] = true }
    truck.park(5)
    truck.siphon(50)
    truck.park(5)
  }

  // Each run of them divides the stop, and reaches to the readings at rest on either side.
  expect findings_of(truck).trips[1..].map(trip => trip.balance.verdict())
    == night.map(strays => if 10s * (strays.count + 1) <= 2m {
      Verdict.loss
    } else {
      :engine_log_gap
    })
}

test "a drive that the engine log missed is no loss" {
  var truck = parked_truck(1)
  truck.is_engine_logged = false
  travel(edit truck, Leg { ..long_leg, drive: 60 })
  truck.is_engine_logged = true
  travel(edit truck, Leg { ..long_leg, drive: 60 })

  expect findings_of(truck).trips.map(trip => trip.balance.verdict())
    == [:within_uncertainty, :engine_log_gap, :within_uncertainty]
}

test "fuel that's burned unlogged during fill-ups isn't put down to a low sensor" {
  var truck = parked_truck(1)
  for _ in 0..4 {
    // The slopes make each logged drive look a few liters short, which is within the accuracy.
    truck.drive(60)
    truck.tilt = 20
    truck.park(20)
    truck.pump(160)
    truck.pay(160)
    truck.is_engine_logged = false
    truck.drive(40)
    truck.is_engine_logged = true
    truck.tilt = -20
    truck.park(480)
  }

  findings = findings_of(truck)
  expect findings.unmatched.is_empty()
  expect findings.bias is none
}

test "a float that sticks for a drive isn't a fill-up, and cancels out overall" {
  var truck = parked_truck(1)
  truck.drive(60)
  truck.tilt = 600
  truck.park(10)
  travel(edit truck, Leg { ..long_leg, drive: 10 })

  findings = findings_of(truck)
  expect findings.refuelings.is_empty()
  expect findings.trips[1].balance.verdict() == :surplus
  expect findings.total?.balance.verdict() == :within_uncertainty
}

test "with no receipt, a fill-up has to raise the level by more than both uncertainties" {
  for (liters, counts) in [(106, false), (107, true)] {
    fill_up = FillUp {
      before: level(0, 0, 100),
      after: level(60, 1, liters),
      burned: 50_000,
      uncertainty: 7000,
    }

    expect is_confirmed(Refueling { fill_up, receipts: [] }) == counts
  }
}

test "a truck that never stops has no trips, and its receipts are unmatched" {
  var truck = Simulator(1)
  truck.drive(60)
  truck.pay(100)
  expect findings_of(truck) == Findings {
    trips: [],
    leaks: [],
    total: none,
    unmeasured: Unmeasured {},
    refuelings: [],
    unmatched: truck.receipts,
    bias: none,
  }
}

// A meter that has no value sends the largest amount that a row can have. This logs as many
// such rows as there are seconds in those days.
fn log_no_value(edit truck: Simulator, days: Int) {
  for i in 0..days * 24 * 3600 {
    truck.engine_log.times.push(truck.now() - 5s + 1us * i)
    truck.engine_log.used.push(u32.max_value())
  }
}

test "a meter that has no value for days shows as a surplus" {
  var truck = parked_truck(1)
  truck.drive(60)
  log_no_value(edit truck, 5)
  truck.park(10)
  expect findings_of(truck).total?.balance.verdict() == :surplus
}

test "a month of the largest amounts is accounted for, wherever it falls" {
  (is_at_pump, is_paid) = (each(false, true), each(false, true))
  var truck = Simulator { ..Simulator(1), sensor_excess: 1200 }
  truck.park(5)
  for _ in 0..10 { travel(edit truck, long_leg) }
  truck.drive(100)
  if not is_at_pump { log_no_value(edit truck, 31) }
  truck.park(20)
  truck.pump(100)
  if is_at_pump { log_no_value(edit truck, 31) }
  if is_paid { truck.pay(100) }
  truck.park(20)

  given = Limits { ..limits, engine_tolerance: each(2, 60) }
  findings = findings_of(truck, given: given)
  whole = findings.total?.balance else panic("there are levels")
  expect whole.burn.volume == truck.engine_log.used.sum(used => Int(used))
  expect findings.trips.sum(trip => trip.balance.unexplained) == whole.unexplained
  expect findings.bias is some(found) and (found.excess - 1200).abs() <= 100
}

// With the change in the 15 minutes that a lone reading may be away, this is within its accuracy.
type ThermometerError = Int where -12 <= it <= 12
type Weather = Int where -250 <= it <= 550

// A leg, and a rest of up to ten hours after it. The thermometer may be silent for either.
data Shift { leg: Leg, rest: u8, air: Weather, is_silent: [Bool; 2] }
type Shifts = List<Shift> where it.size <= 4

test "fuel that warms or cools is no loss, with or without readings" (
  seed: u32,
  temperature: Weather,
  thermometer_error: ThermometerError,
  shifts: Shifts,
) {
  var truck = Simulator { ..Simulator(seed), temperature, thermometer_error }
  truck.park(5)
  for shift in shifts {
    (truck.heading_for, truck.is_temperature_logged) = (550, not shift.is_silent[0])
    travel(edit truck, shift.leg)
    (truck.heading_for, truck.is_temperature_logged) = (shift.air, not shift.is_silent[1])
    truck.park(600 - 2 * Int(shift.rest))
  }

  findings = findings_of(truck, is_corrected: true)
  expect findings.trips.all(trip => trip.balance.verdict() == :within_uncertainty)
  expect losses(findings).is_empty() and findings.leaks.is_empty()
  expect findings.refuelings.flat_map(refueling => refueling.receipts) == truck.receipts
  expect findings.bias is none
}

// It stands for ten hours with 600 liters, which go from one temperature to the other.
fn after_a_night(seed: Int, from: Int, to: Int) -> Simulator {
  var truck = Simulator {
    ..Simulator(seed),
    fuel: 600_000,
    temperature: from,
    heading_for: to,
    is_temperature_logged: true,
  }

  truck.park(600)
  truck
}

test "a cold night is a loss only without the temperature log" (seed: u32) {
  truck = after_a_night(seed, 350, 50)
  expect losses(findings_of(truck)).size == 1
  expect losses(findings_of(truck, is_corrected: true)).is_empty()
}

test "a theft is measured as at 15 degrees, whether the fuel warms or cools" (
  seed: u32,
  is_warming: Bool,
  extra: u8,
) {
  stolen = 15 + Int(extra) % 50
  var truck = if is_warming { after_a_night(seed, 50, 350) } else { after_a_night(seed, 350, 50) }
  truck.siphon(stolen)
  truck.park(10)
  [trip] = losses(findings_of(truck, is_corrected: true)) else panic("there should be one loss")
  expect (trip.balance.unexplained - 1000 * stolen).abs() <= 2000
  expect trip.loss()?.place == :parked
}

test "with its error rightly stated, a sensor blames nobody and isn't listed" (
  seed: u32,
  scale: Scale,
  legs: Legs,
) {
  var truck = parked_truck(seed, scale)
  for leg in [long_leg] + legs { travel(edit truck, leg) }

  // A high sensor may be covered after a fill-up, and gives no level until some fuel is burned.
  truck.drive(60)
  truck.park(10)

  findings = findings_of(truck, scale)
  expect findings.trips.all(trip => trip.balance.verdict() == :within_uncertainty)
  expect findings.total?.balance.verdict() == :within_uncertainty
  expect losses(findings).is_empty() and findings.leaks.is_empty()
  expect findings.refuelings.flat_map(refueling => refueling.receipts) == truck.receipts
  expect findings.bias is none
}

test "a theft is measured in true liters, if the sensor's error is stated" (
  seed: u32,
  scale: Scale,
  extra: u8,
) {
  stolen = 30 + Int(extra)
  var truck = parked_truck(seed, scale)
  truck.drive(20)
  truck.park(30)
  truck.siphon(stolen)
  truck.park(30)

  [trip] = losses(findings_of(truck, scale)) else panic("there should be one loss")
  expect (trip.balance.unexplained - stolen * 1000).abs() <= trip.balance.uncertainty < 12_000
}

test "a wrongly stated error can make a loss at the pump, or hide one" (seed: u32) {
  (in_cans, wrong) = each((0, 1060), (18, 940))
  var truck = parked_truck(seed)
  truck.pump(250)
  truck.pay(250 + in_cans)
  truck.park(10)
  expect losses(findings_of(truck)).size == Int(in_cans > 0)
  expect losses(findings_of(truck, wrong)).size == Int(in_cans == 0)
}

test "a sensor is judged by what's left of its error" (seed: u32) {
  var truck = parked_truck(seed, 900)
  for _ in 0..10 { travel(edit truck, long_leg) }
  expect findings_of(truck, 900).bias is none
  expect findings_of(truck, 950).bias is some(found) and (found.excess + 526).abs() <= 100
}
