// Writes the report.
import parallel
import printf
import ./balance { Balance }
import ./cells { Column, date_and_time, liters, numbers, section, words }
import ./fleet { Fleet, Truck }
import ./leaks { trips_sharing }
import ./matching { Receipt, Refueling, volume_of }
import ./outcomes { Outcome, TotalOutcome }
import ./places { Place }
import ./truck { Findings }
import ./unmeasured { Stretch }

const preamble = "Amounts are in liters, and times in UTC by the truck's clock.\n"
  + "Opening + Bought + No receipt - Burned - Unexplained = Closing\n"

// The findings come last, so that they're what is left on the screen.
pub fn write(fleet: Fleet, is_summary: Bool) -> Text {
  var sections: List<Text> = [preamble]
  if not is_summary {
    sections.append(parallel.map(fleet.trucks, truck => "{trips(truck)}\n{refuelings(truck)}"))
  }

  sections.extend([
    losses(fleet),
    unmatched_purchases(fleet),
    unreceipted_fill_ups(fleet),
    doubtful_trips(fleet),
    sensors(fleet),
  ])
  if fleet.trucks.any(truck => truck.temperatures is not none) { sections.push(corrections(fleet)) }
  sections.push(totals(fleet))
  sections.join("\n")
}

table trip_verdict(outcome: Outcome) -> Str {
  :ok or :no_temperature                  => "ok"
  :surplus                                => "surplus"
  :engine_log_gap                         => "engine log gap"
  :unfinished                             => "unfinished fill-up"
  :loss(_)                                => "LOSS"
  :loss_in_part(_) or :loss_in_surplus(_) => "LOSS in part"
}

// Why a trip is among the "Other trips to check", if it is.
table why_doubtful(outcome: Outcome) -> Str? {
  :no_temperature                     => "no temperature"
  :surplus or :loss_in_surplus(_)     => "surplus"
  :engine_log_gap                     => "engine log gap"
  :unfinished                         => "unfinished fill-up"
  :ok or :loss(_) or :loss_in_part(_) => none
}

table total_verdict(outcome: TotalOutcome) -> Str {
  :ok             => "ok"
  :ok_in_part     => "ok in part"
  :surplus        => "surplus"
  :engine_log_gap => "engine log gap"
  :unfinished     => "unfinished fill-up"
  :loss           => "LOSS"
}

fn balance_columns() -> List<Column> {
  [
    numbers("Opening"),
    numbers("Bought"),
    numbers("No receipt"),
    numbers("Burned"),
    numbers("Unexplained"),
    numbers("Closing"),
    numbers("Uncertainty"),
    words("Verdict"),
  ]
}

fn balance_cells(balance: Balance, verdict: Str) -> List<Text> {
  [
    liters(balance.opening.volume),
    liters(balance.intake.bought),
    liters(balance.intake.unreceipted),
    liters(balance.burn.volume),
    liters(balance.unexplained),
    liters(balance.closing.volume),
    liters(balance.uncertainty),
    verdict,
  ]
}

fn trips(truck: Truck) -> Text {
  var rows = List<List<Text>>()
  for i, trip in truck.findings.trips {
    times = [trip.balance.opening.time, trip.balance.closing.time].map(time => date_and_time(time))
    rows.push(["{i + 1}"] + times + balance_cells(trip.balance, trip_verdict(trip.outcome)))
  }

  section(
    "Trips of {printf.replace_control_chars(truck.name)}",
    [numbers("Trip"), words("From"), words("To")] + balance_columns(),
    rows,
  )
}

fn refuelings(truck: Truck) -> Text {
  section(
    "Fill-ups of {printf.replace_control_chars(truck.name)}",
    [
      words("From"),
      words("To"),
      numbers("Measured"),
      words("Receipt"),
      numbers("Bought"),
      numbers("Till's clock"),
      words("Place"),
    ],
    truck.findings.refuelings.flat_map(refueling => refueling_rows(refueling)),
  )
}

fn fill_up_cells(refueling: Refueling) -> List<Text> {
  span = refueling.fill_up.span()
  [date_and_time(span.from), date_and_time(span.to), liters(refueling.measured())]
}

// A row for each receipt. Only the first shows the fill-up.
fn refueling_rows(refueling: Refueling) -> List<List<Text>> {
  measured = fill_up_cells(refueling)
  if refueling.receipts.is_empty() { return [measured + ["none"]] }

  var rows = List<List<Text>>()
  for receipt in refueling.receipts {
    start: List<Text> = if rows.is_empty() { measured } else { ["", "", ""] }
    clock = cells.clock_difference(receipt.clock_difference(refueling.fill_up.span()))
    rows.push(start + [receipt.id, liters(receipt.volume), clock, receipt.place])
  }

  rows
}

table place_text(place: Place) -> Str {
  :on_the_road            => "on the road"
  :parked                 => "parked"
  :at_a_fill_up           => "at a fill-up"
  :on_the_road_or_parked  => "on the road or parked"
  :at_a_fill_up_or_parked => "at a fill-up or parked"
}

fn losses(fleet: Fleet) -> Text {
  section(
    "Unexplained losses",
    [
      words("Truck"),
      numbers("Trip"),
      numbers("Missing"),
      numbers("Uncertainty"),
      words("Mostly from"),
      words("To"),
      words("Where"),
    ],
    fleet.trucks.flat_map(truck => loss_rows(truck)),
  )
}

// Whether some row is about this trip, and has the balance's unexplained amount in that column.
spec fn lists(rows: [List<Text>], truck: Truck, trip: Int, balance: Balance, column: Int) -> Bool {
  any row in rows {
    row.get(0) == truck.name
      and row.get(1) == "{trip + 1}"
      and row.get(column) == liters(balance.unexplained)
  }
}

fn loss_rows(truck: Truck) -> List<List<Text>> {
  // Each loss and leak is listed, and nothing else is.
  claim every i, trip in truck.findings.trips {
    if trip.loss() is some(loss) { lists(result, truck, i, loss.balance, 2) }
  }

  // The leaks come last, each with a row of its own.
  claim every i, leak in truck.findings.leaks {
    result.get(result.size - truck.findings.leaks.size + i) is some(row)
      and row.get(0) == truck.name
      and row.get(2) == liters(leak.unexplained)
  }

  claim result.size
    == truck.findings.trips.count(trip => trip.loss() is not none) + truck.findings.leaks.size

  var rows = List<List<Text>>()
  for i, trip in truck.findings.trips {
    if trip.loss() is some(loss) {
      rows.push([
        truck.name,
        "{i + 1}",
        liters(loss.balance.unexplained),
        liters(loss.balance.uncertainty),
        date_and_time(loss.span.from),
        date_and_time(loss.span.to),
        place_text(loss.place),
      ])
    }
  }

  balances = truck.findings.trips.map(trip => trip.balance)
  for leak in truck.findings.leaks {
    (start, end) = trips_sharing(balances, leak)
    rows.push([
      truck.name,
      if end - start == balances.size { "all" } else { "{start + 1}-{end}" },
      liters(leak.unexplained),
      liters(leak.uncertainty),
      date_and_time(leak.opening.time),
      date_and_time(leak.closing.time),
      "a little at a time",
    ])
  }

  rows
}

fn unmatched_purchases(fleet: Fleet) -> Text {
  var rows = List<List<Text>>()
  for truck in fleet.trucks {
    for receipt in truck.findings.unmatched {
      rows.push(unmatched_row(truck.name, receipt, why_unmatched(receipt, truck.findings)))
    }
  }

  for name, receipts in fleet.strays {
    for receipt in receipts { rows.push(unmatched_row(name, receipt, "unknown truck")) }
  }

  section(
    "Unmatched purchases",
    [
      words("Truck"),
      words("Receipt"),
      words("Till's time"),
      numbers("Bought"),
      words("Place"),
      words("Why"),
    ],
    rows,
  )
}

fn why_unmatched(receipt: Receipt, findings: Findings) -> Text {
  if findings.total is some(total) and total.balance.span().has(receipt.time) {
    return "no fill-up fits"
  }

  if findings.unmeasured.stretches().any(stretch => stretch.span.has(receipt.time)) {
    return "no level"
  }

  "outside the logged time"
}

fn unmatched_row(truck_name: Str, receipt: Receipt, reason: Str) -> List<Text> {
  [
    truck_name,
    receipt.id,
    date_and_time(receipt.time),
    liters(receipt.volume),
    receipt.place,
    reason,
  ]
}

fn unreceipted_fill_ups(fleet: Fleet) -> Text {
  var rows = List<List<Text>>()
  for truck in fleet.trucks {
    for refueling in truck.findings.refuelings {
      if refueling.receipts.is_empty() { rows.push([truck.name] + fill_up_cells(refueling)) }
    }
  }

  section(
    "Fill-ups with no receipt",
    [words("Truck"), words("From"), words("To"), numbers("Measured")],
    rows,
  )
}

fn doubtful_rows(truck: Truck) -> List<List<Text>> {
  // A trip that can't be judged is listed too.
  claim every i, trip in truck.findings.trips {
    if trip.outcome is :unfinished or not trip.balance.burn.is_complete {
      lists(result, truck, i, trip.balance, 4)
    }
  }

  // So is one that opens or closes without a temperature, unless it's among the losses.
  claim every i, trip in truck.findings.trips {
    if trip.balance.opening.lacks_temperature or trip.balance.closing.lacks_temperature {
      trip.loss() is not none or lists(result, truck, i, trip.balance, 4)
    }
  }

  var rows = List<List<Text>>()
  for i, trip in truck.findings.trips {
    if why_doubtful(trip.outcome) is some(why) {
      rows.push([
        truck.name,
        "{i + 1}",
        date_and_time(trip.balance.opening.time),
        date_and_time(trip.balance.closing.time),
        liters(trip.balance.unexplained),
        why,
      ])
    }
  }

  rows
}

// In order of time.
fn rows_to_check(truck: Truck) -> List<List<Text>> {
  spec ends = truck.findings.unmeasured
  claim every row in doubtful_rows(truck) { result.has(row) }
  claim if ends.before is some(stretch) { result.first() == unmeasured_row(truck, stretch) }
  claim if ends.after is some(stretch) { result.last() == unmeasured_row(truck, stretch) }

  var rows = doubtful_rows(truck)
  if truck.findings.unmeasured.before is some(stretch) {
    rows.insert(0, unmeasured_row(truck, stretch))
  }

  if truck.findings.unmeasured.after is some(stretch) { rows.push(unmeasured_row(truck, stretch)) }
  rows
}

fn unmeasured_row(truck: Truck, stretch: Stretch) -> List<Text> {
  [
    truck.name,
    "",
    date_and_time(stretch.span.from),
    date_and_time(stretch.span.to),
    "",
    "no level, {liters(stretch.burned)} burned",
  ]
}

fn doubtful_trips(fleet: Fleet) -> Text {
  section(
    "Other trips to check",
    [
      words("Truck"),
      numbers("Trip"),
      words("From"),
      words("To"),
      numbers("Unexplained"),
      words("Why"),
    ],
    fleet.trucks.flat_map(truck => rows_to_check(truck)),
  )
}

fn sensors(fleet: Fleet) -> Text {
  var rows = List<List<Text>>()
  for truck in fleet.trucks {
    if truck.findings.bias is some(bias) {
      rows.push([
        truck.name,
        if bias.excess > 0 { "high" } else { "low" },
        cells.signed_percent(bias.by_receipts),
        cells.signed_percent(bias.by_engine),
        "{bias.fill_up_count}",
      ])
    }
  }

  section(
    "Sensors that seem to read high or low",
    [
      words("Truck"),
      words("Reads"),
      numbers("Against receipts"),
      numbers("Against engine"),
      numbers("Fill-ups"),
    ],
    rows,
  )
}

fn corrections(fleet: Fleet) -> Text {
  var rows = List<List<Text>>()
  for truck in fleet.trucks {
    summary = truck.temperatures else continue
    (extremes, as_read) = (summary.extremes, summary.as_read)
    rows.push([
      truck.name,
      extremes.map(range => cells.degrees(range.coldest)) else "",
      extremes.map(range => cells.degrees(range.warmest)) else "",
      as_read.map(((opening, _)) => liters(opening)) else "",
      as_read.map(((_, closing)) => liters(closing)) else "",
    ])
  }

  section(
    "Corrected to 15 degrees",
    [
      words("Truck"),
      numbers("Coldest"),
      numbers("Warmest"),
      numbers("Opening as read"),
      numbers("Closing as read"),
    ],
    rows,
  )
}

// A truck's receipts add up to its Unmatched and Bought.
fn totals(fleet: Fleet) -> Text {
  var rows = List<List<Text>>()
  for truck in fleet.trucks {
    var row: List<Text> = [truck.name, liters(volume_of(truck.findings.unmatched))]
    if truck.findings.total is some(total) {
      row.append(balance_cells(total.balance, total_verdict(total.outcome)))
    } else {
      row.append(blank_balance_cells("too few steady levels"))
    }

    rows.push(row)
  }

  for name, receipts in fleet.strays {
    rows.push([name, liters(volume_of(receipts))] + blank_balance_cells("unknown truck"))
  }

  if not rows.is_empty() { rows.push(fleet_row(fleet)) }
  section("Totals", [words("Truck"), numbers("Unmatched")] + balance_columns(), rows)
}

// It has no verdict, since one truck's surplus doesn't explain another's loss.
fn fleet_row(fleet: Fleet) -> List<Text> {
  balances = fleet.trucks.filter_map(truck => truck.findings.total?.balance)
  unmatched = fleet.trucks.sum(truck => volume_of(truck.findings.unmatched))
    + fleet.strays.values().sum(receipts => volume_of(receipts))
  [
    "All",
    liters(unmatched),
    liters(balances.sum(balance => balance.opening.volume)),
    liters(balances.sum(balance => balance.intake.bought)),
    liters(balances.sum(balance => balance.intake.unreceipted)),
    liters(balances.sum(balance => balance.burn.volume)),
    liters(balances.sum(balance => balance.unexplained)),
    liters(balances.sum(balance => balance.closing.volume)),
  ]
}

fn blank_balance_cells(verdict: Str) -> List<Text> {
  List<Text>.filled(balance_columns().size - 1, "") + ["{verdict}"]
}
