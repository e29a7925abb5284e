// Writes the report.
import printf
import ./balance { Balance, Verdict }
import ./cells { Column, date_and_time, liters, numbers, section, words }
import ./fleet { Fleet, Truck }
import ./matching { Refueling }

const preamble = "Amounts are in liters, and times in UTC by the truck's clock.\n"
  + "Opening + Bought + No receipt - Burned - Unexplained = Closing\n"

pub fn write(fleet: Fleet) -> Text {
  var sections: List<Text> = [preamble]
  for truck in fleet.trucks { sections.extend([trips(truck), fill_ups(truck)]) }
  sections.join("\n")
}

table verdict_text(verdict: Verdict) -> Str {
  :within_uncertainty => "ok"
  :loss               => "LOSS"
  :surplus            => "surplus"
  :engine_log_gap     => "engine log gap"
}

fn balance_columns() -> List<Column> {
  [
    numbers("Opening"),
    numbers("Bought"),
    numbers("No receipt"),
    numbers("Burned"),
    numbers("Unexplained"),
    numbers("Closing"),
    numbers("Uncertainty"),
    words("Verdict"),
  ]
}

fn balance_cells(balance: Balance) -> List<Text> {
  [
    liters(balance.opening.volume),
    liters(balance.intake.bought),
    liters(balance.intake.unreceipted),
    liters(balance.burn.volume),
    liters(balance.unexplained),
    liters(balance.closing.volume),
    liters(balance.uncertainty),
    verdict_text(balance.verdict()),
  ]
}

fn trips(truck: Truck) -> Text {
  var rows = List<List<Text>>()
  for i, trip in truck.findings.trips {
    times = [trip.balance.opening.time, trip.balance.closing.time].map(time => date_and_time(time))
    rows.push(["{i + 1}"] + times + balance_cells(trip.balance))
  }

  section(
    "Trips of {printf.replace_control_chars(truck.name)}",
    [numbers("Trip"), words("From"), words("To")] + balance_columns(),
    rows,
  )
}

fn fill_ups(truck: Truck) -> Text {
  section(
    "Fill-ups of {printf.replace_control_chars(truck.name)}",
    [
      words("From"),
      words("To"),
      numbers("Measured"),
      words("Receipt"),
      numbers("Bought"),
      numbers("Till's clock"),
      words("Place"),
    ],
    truck.findings.refuelings.flat_map(refueling => refueling_rows(refueling)),
  )
}

// A row for each receipt. Only the first shows the fill-up.
fn refueling_rows(refueling: Refueling) -> List<List<Text>> {
  fill_up = refueling.fill_up
  measured: List<Text> = [
    date_and_time(fill_up.before.time),
    date_and_time(fill_up.after.time),
    liters(fill_up.added),
  ]
  if refueling.receipts.is_empty() { return [measured + ["none"]] }

  var rows = List<List<Text>>()
  for receipt in refueling.receipts {
    start: List<Text> = if rows.is_empty() { measured } else { ["", "", ""] }
    clock = cells.clock_difference(receipt.clock_difference(fill_up))
    rows.push(start + [receipt.id, liters(receipt.volume), clock, receipt.place])
  }

  rows
}
