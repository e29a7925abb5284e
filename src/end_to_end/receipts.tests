// Matching receipts despite stray ones, time zones and the tills' clocks.
import server/scenarios
import ./fleets { TestFleet, golden_report }
import ./log_rows { driving, parked, standing, steady }

test "a stray receipt between the parts of a split purchase is the unmatched one" with scenarios {
  filled = parked([(0, 100), (20, 550)])
  receipts = """
    R1,WA1,2027-01-04 00:10,300,Kutno
    R2,WA1,2027-01-04 00:12,200,Kutno
    R3,WA1,2027-01-04 00:14,150,Kutno
    R4,WA2,2027-01-04 00:10,300,Kutno
    R5,WA2,2027-01-04 00:10,200,Kutno
    R6,WA2,2027-01-04 00:10,150,Kutno
    """
  fleet = TestFleet { trucks: [filled, filled], receipts }
  expect fleet.run() == golden_report("stray-receipt.txt")
}

test "a till's time zone makes no loss, even if it puts a receipt among another fill-up's"
    with scenarios {
  trucks = [
    parked([(0, 100), (10, 400)])
      + [driving(15, 114, 500, interval: 1)]
      + parked([(115, 350), (130, 505)]),
    parked([(0, 170), (10, 600)])
      + [driving(15, 514, 500, interval: 1), steady(515, "350"), standing(525, "470 ".repeat(30))]
      + [driving(555, 594, 500, interval: 1), steady(595, "450"), steady(605, "595")],
  ]
  receipts = """
    R1,WA1,2027-01-04 02:10,170,Kutno
    R2,WA1,2027-01-04 02:20,130,Kutno
    R3,WA1,2027-01-04 02:11,155,Kutno
    R4,WA2,2027-01-04 00:10,430,Kutno
    R5,WA2,2027-01-04 10:45,120,Kutno
    R6,WA2,2027-01-04 10:05,145,Kutno
    """
  expect TestFleet { trucks, receipts }.run() == golden_report("time-zones.txt")
}

test "a receipt matches up to the given clock difference, with the engine's options set too"
    with scenarios {
  logs = [steady(0, "400"), driving(5, 205, 10_000, interval: 20, first_row: 0)]
    + parked([(206, 290), (216, 490), (300, 490)])
  receipts = "R1,WA1,2027-01-04 04:08,200,Kutno\nR2,WA2,2027-01-04 04:09,200,Kutno\n"
  fleet = TestFleet { trucks: [logs, logs], receipts }
  expect fleet.run("--clock-difference 30m --engine-tolerance 5 --engine-gap 20m")
    == golden_report("options.txt")
}
