// Fill-ups that take in a gain beside them, unless that would hide a drain.
import server/scenarios
import ./fleets { TestFleet, golden_report, one_truck }
import ./log_rows { LogRows, driving, parked, steady, unmetered }

test "one receipt pays for the fuel on both sides of a pause" with scenarios {
  trucks = [
    parked([(0, 100), (10, 350), (30, 350), (40, 550)]),
    parked([(0, 100), (10, 300), (70, 300), (80, 548)]),
  ]
  receipts = "R1,WA1,2027-01-04 00:45,450,Kutno\nR2,WA2,2027-01-04 01:25,450,Kutno\n"
  expect TestFleet { trucks, receipts }.run() == golden_report("pause-at-the-pump.txt")
}

// It takes on 400 liters, burns 150, and then reads `height`.
fn filled_and_driven(height: Str) -> List<LogRows> {
  [steady(0, "100"), steady(10, "500"), driving(15, 255, 3125, first_row: 0), steady(255, height)]
}

test "one receipt pays for a fill-up and a last top-up that only shows after a long drive"
    with scenarios {
  receipts = "R1,WA1,2027-01-04 00:15,435,Kutno\n"
  fleet = TestFleet { trucks: [filled_and_driven("385")], receipts }
  expect fleet.run() == golden_report("last-top-up.txt")
}

test "a gain is left out after over an hour, or if it wouldn't fit, or if nothing was gained"
    with scenarios {
  trucks = [
    parked([(0, 100), (10, 350), (71, 350), (81, 550)]),
    parked([(0, 100), (10, 350), (30, 350), (40, 550)]),
    filled_and_driven("350"),
  ]
  receipts = """
    R1,WA1,2027-01-04 01:25,450,Kutno
    R2,WA2,2027-01-04 00:15,300,Kutno
    R3,WA3,2027-01-04 00:15,410,Kutno
    """
  expect TestFleet { trucks, receipts }.run("--summary") == golden_report("gains-left-out.txt")
}

test "a theft during the pause is listed, unless a larger one would take its row" with scenarios {
  robbed = parked([(0, 100), (10, 400), (20, 350), (30, 350), (40, 450)])
  summary = one_truck(robbed, [(15, 350)]).summary()
  expect summary.contains("WA1 1 50.000 6.400") and summary.contains("no receipt: none")
  expect one_truck(robbed + [steady(300, "370")], [(15, 350)])
    .summary()
    .contains("WA1 1 180.000 14.550")
}

test "a gain across an engine log gap is taken in, unless that hides a drain" with scenarios {
  unlogged = parked([(20, 500), (40, 500)]) + [unmetered(45, 50), steady(51, "535")]
  expect one_truck([steady(10, "100")] + unlogged, [(15, 435)]).summary().contains("losses: none")
  expect one_truck(parked([(0, 150), (10, 100)]) + unlogged, [(15, 435)])
    .summary()
    .contains("WA1 1 85.000")
}

test "no gain is taken in if a leak would then be lost in a gap" with scenarios {
  logs = [steady(0, "100"), unmetered(5, 10)]
    + parked([(11, 100), (20, 500)])
    + [driving(25, 265, 3125, first_row: 0), steady(265, "385"), steady(275, "380")]
    + [driving(280, 285, 0), steady(285, "380"), steady(295, "375")]
  expect one_truck(logs, [(15, 435)]).summary().contains("WA1 2-3 10.000")
}

// In the next two tests, a surplus cancels two drains of 25 liters, and a fill-up could take in 40
// more.
test "a visit doesn't let a fill-up take in a gain that it otherwise wouldn't" with scenarios {
  logs = [steady(0, "250"), driving(5, 404, 500, interval: 1)]
    + parked([(405, 90), (415, 290), (445, 290), (455, 590), (800, 565)])
    + parked([(1200, 565), (1210, 665), (1600, 640)])
  report = one_truck(logs, [(415, 240), (455, 250), (1210, 100)]).report()
  expect report.contains("06:47 2027-01-04 06:57 200.000")
  expect report.contains("WA1 1 25.000 6.400")
}

test "no gain is taken in if a visit would then leave a drain hidden" with scenarios {
  logs = parked([(0, 50), (10, 200), (40, 200), (50, 240), (400, 215)]) + parked([
    (800, 215),
    (810, 265),
    (840, 265),
    (850, 465),
    (1200, 440),
    (1600, 440),
    (1610, 640),
  ])
  report = one_truck(logs, [(10, 190), (810, 90), (850, 160), (1610, 150)]).report()
  expect report.contains("00:02 2027-01-04 00:12 150.000")
  expect report.contains("WA1 1 40.000 15.750")
}

test "a gain is left out if it would hide a drain, either without visits or with them"
    with scenarios {
  trucks = [
    [steady(0, "170"), driving(5, 405, first_row: 0)]
      + parked([(406, 10), (416, 210), (446, 210), (456, 510), (800, 485)])
      + parked([(1200, 485), (1210, 585), (1600, 560)]),
    parked([(0, 50), (10, 200), (40, 200), (50, 240), (400, 215), (800, 215), (810, 265)])
      + parked([(840, 265), (850, 465), (1200, 440), (1600, 440), (1610, 590)]),
  ]
  receipts = """
    R1,WA1,2027-01-04 06:56,240,Kutno
    R2,WA1,2027-01-04 07:36,250,Kutno
    R3,WA1,2027-01-04 20:10,100,Kutno
    R4,WA2,2027-01-04 00:10,190,Kutno
    R5,WA2,2027-01-04 13:30,90,Kutno
    R6,WA2,2027-01-04 14:10,160,Kutno
    R7,WA2,2027-01-05 02:50,100,Kutno
    """
  expect TestFleet { trucks, receipts }.run() == golden_report("gains-beside-visits.txt")
}
